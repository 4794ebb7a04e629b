// Why the radix sort works. Each pass deals the indexes into a pile for each digit, and lays the
// piles end to end.
part of order

spec fn key_of(keys: [u32], i: Int) -> u32 { keys.get(i) else 0 }

spec fn digit_of(keys: [u32], i: Int, pass: Pass) -> Int {
  opaque

  claim 0 <= result < digit_count

  digit(key_of(keys, i), pass)
}

// The part of a key that's in order after this many passes.
spec fn low_digits(keys: [u32], i: Int, passes: Int) -> Int {
  opaque

  key = Int(key_of(keys, i))
  match passes {
    0 => 0
    1 => key % digit_count
    2 => key % (digit_count * digit_count)
    else => key
  }
}

spec fn is_sorted(order: [Size], keys: [u32], passes: Int) -> Bool {
  every b in 0..order.size {
    every a in 0..b {
      low_digits(keys, order[a], passes) <= low_digits(keys, order[b], passes)
    }
  }
}

spec fn pile(order: [Size], keys: [u32], pass: Pass, d: Int) -> [Size] {
  order.filter(i => digit_of(keys, i, pass) == d)
}

// The piles for the digits below `end`.
spec fn piles(order: [Size], keys: [u32], pass: Pass, end: Int) -> [Size] {
  claim result.size == order.count(i => digit_of(keys, i, pass) < end)

  if end <= 0 { return [] }
  piles(order, keys, pass, end - 1) + pile(order, keys, pass, end - 1)
}

spec fn are_counts(counts: [Int; digit_count], order: [Size], keys: [u32], pass: Pass) -> Bool {
  every d in 0..digit_count { counts[d] == order.count(i => digit_of(keys, i, pass) == d) }
}

// Where digit d's next index goes, once `at` indexes have been dealt.
spec fn next_place(order: [Size], keys: [u32], pass: Pass, d: Int, at: Int) -> Int {
  require 0 <= at <= order.size

  piles(order, keys, pass, d).size + pile(order[..at], keys, pass, d).size
}

spec fn has_dealt(dealt: [Size], order: [Size], keys: [u32], pass: Pass, d: Int, at: Int) -> Bool {
  require 0 <= at <= order.size

  start = piles(order, keys, pass, d).size
  end = next_place(order, keys, pass, d, at)
  end <= dealt.size and dealt[start..end] == pile(order[..at], keys, pass, d)
}

proof fn pile_has_room(order: [Size], keys: [u32], pass: Pass, d: Int, at: Int, later: Int) {
  require 0 <= at <= order.size, 0 <= d < later
  claim next_place(order, keys, pass, d, at) <= piles(order, keys, pass, later).size <= order.size
}

proof fn place_is_free(order: [Size], keys: [u32], pass: Pass, at: Int) {
  require 0 <= at < order.size

  spec own = digit_of(keys, order[at], pass)
  claim next_place(order, keys, pass, own, at) < order.size
  claim every d in 0..digit_count {
    next_place(order, keys, pass, d, at + 1) == next_place(order, keys, pass, d, at) + Int(d == own)
  }

  pile_has_room(order, keys, pass, own, at + 1, digit_count)
}

proof fn dealing_one(dealt: [Size], order: [Size], keys: [u32], pass: Pass, d: Int, at: Int) {
  require 0 <= at < order.size == dealt.size, 0 <= d, has_dealt(dealt, order, keys, pass, d, at)

  spec own = digit_of(keys, order[at], pass)
  spec place = next_place(order, keys, pass, own, at)
  claim place < dealt.size
    and has_dealt(dealt.with_item_at(place, order[at]), order, keys, pass, d, at + 1)

  place_is_free(order, keys, pass, at)
  if d < own { pile_has_room(order, keys, pass, d, at, own) }
  if own < d { pile_has_room(order, keys, pass, own, at + 1, d) }
}

proof fn all_dealt(dealt: [Size], order: [Size], keys: [u32], pass: Pass, end: Int) {
  require dealt.size == order.size, 0 <= end
  require every d in 0..end { has_dealt(dealt, order, keys, pass, d, order.size) }
  claim dealt[..piles(order, keys, pass, end).size] == piles(order, keys, pass, end)

  if end > 0 { all_dealt(dealt, order, keys, pass, end - 1) }
}

proof fn next_digit_decides(keys: [u32], i: Int, j: Int, pass: Pass) {
  claim if digit_of(keys, i, pass) < digit_of(keys, j, pass)
      or (digit_of(keys, i, pass) == digit_of(keys, j, pass)
        and low_digits(keys, i, pass) <= low_digits(keys, j, pass)) {
    low_digits(keys, i, pass + 1) <= low_digits(keys, j, pass + 1)
  }
}

proof fn dealing_sorts(order: [Size], keys: [u32], pass: Pass, end: Int) {
  require is_sorted(order, keys, pass), 0 <= end

  spec all = piles(order, keys, pass, end)
  claim is_permutation(all, order.filter(i => digit_of(keys, i, pass) < end))
  claim every i in all { digit_of(keys, i, pass) < end }
  claim is_sorted(all, keys, pass + 1)

  if end > 0 {
    dealing_sorts(order, keys, pass, end - 1)
    prove is_sorted(pile(order, keys, pass, end - 1), keys, pass)
    prove every b in 0..all.size {
      every a in 0..b {
        low_digits(keys, all[a], pass + 1) <= low_digits(keys, all[b], pass + 1)
      }
    } by {
      next_digit_decides(keys, all[a], all[b], pass)
    }
  }
}
