// Puts puffs in order of depth without moving them.
part proofs/order

import ./input { Puff, least_opacity }

// A depth has 31 bits, which are sorted in three passes.
const digit_bits = 11
const digit_count = 1 << digit_bits

type Pass = Int where 0 <= it < 3

// Below this many puffs, counting every digit costs more than it saves.
const few = 400

// Returns the indexes of the drawable puffs, nearest first. Ties keep their order.
pub fn nearest_first(puffs: [Puff]) -> List<Size> {
  proved require every puff in puffs { puff.is_acceptable() }
  claim every i in result { i < puffs.size and puffs[i].is_drawable() }
  claim every i, puff in puffs {
    if puff.is_drawable() { result.has(i) }
  }

  claim every b in 0..result.size {
    every a in 0..b { puffs[result[a]].depth <= puffs[result[b]].depth }
  }

  var order = List<Size>()
  order.reserve(puffs.size)
  for i, puff in puffs {
    if puff.radius > 0.0 and puff.opacity >= least_opacity { order.push(i) }
  }

  // The bits of a float that isn't negative sort as its value does. abs turns -0 into 0.
  keys = puffs.map(puff => puff.depth.abs().bits())
  if order.size < few { order.sort_by_int(i => Int(keys[i])) } else { radix_sort(edit order, keys) }

  order
}

fn radix_sort(edit order: List<Size>, keys: [u32]) {
  proved require every i in order { i < keys.size }
  claim is_permutation(order, old order)
  claim is_sorted(order, keys, 3)

  var counts = [[0; digit_count]; 3]
  for at, i in order {
    invariant every pass in 0..3 { are_counts(counts[pass], order[..at], keys, pass) }

    for pass in 0..3 { counts[pass][digit(keys[i], pass)] += 1 }
  }

  var spare = List<Size>.filled(order.size, 0)
  for pass in 0..3 {
    invariant is_permutation(order, old order) and spare.size == order.size
    invariant is_sorted(order, keys, pass)
    invariant every later in pass..3 { are_counts(counts[later], old order, keys, later) }

    deal(order, keys, pass, edit counts[pass], edit spare)
    proof dealing_sorts(order, keys, pass, digit_count)
    swap(edit order, edit spare)
  }
}

// Copies the indexes in order of one digit of their keys. `starts` comes with each digit's count,
// and is used up.
inline fn deal(
  order: [Size],
  keys: [u32],
  pass: Pass,
  edit starts: [Int; digit_count],
  edit dealt: [Size],
) {
  proved require dealt.size == order.size and every i in order { i < keys.size }
  proved require are_counts(starts, order, keys, pass)
  claim dealt == piles(order, keys, pass, digit_count)

  var total = 0
  for d in 0..digit_count {
    invariant total == piles(order, keys, pass, d).size
    invariant every e in 0..d { starts[e] == piles(order, keys, pass, e).size }

    // The later digits still have their counts.
    invariant every e in d..digit_count { starts[e] == pile(order, keys, pass, e).size }

    (starts[d], total) = (total, total + starts[d])
  }

  for at, i in order {
    invariant every d in 0..digit_count {
      has_dealt(dealt, order, keys, pass, d, at)
        and starts[d] == next_place(order, keys, pass, d, at)
    }

    spec before = dealt
    edit next = starts[digit(keys[i], pass)]
    proof place_is_free(order, keys, pass, at)
    dealt[next] = i
    next += 1
    prove every d in 0..digit_count { has_dealt(dealt, order, keys, pass, d, at + 1) } by {
      dealing_one(before, order, keys, pass, d, at)
    }
  }

  proof all_dealt(dealt, order, keys, pass, digit_count)
}

inline fn digit(key: u32, pass: Pass) -> Int { Int(key >> (digit_bits * pass)) % digit_count }
