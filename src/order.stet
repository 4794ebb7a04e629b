// Puts puffs in order of depth without moving them.
import ./input { Puff }

// A depth has 31 bits, which are sorted in three passes.
const digit_bits = 11
const digit_count = 1 << digit_bits

// Below this many puffs, counting every digit costs more than it saves.
const few = 400

// Returns the indexes of the puffs that can be seen, nearest first. Ties keep their order.
pub fn nearest_first(puffs: [Puff]) -> List<Size> {
  var order = List<Size>()
  order.reserve(puffs.size)
  for i, puff in puffs {
    if puff.radius > 0.0 and puff.opacity > 0.0 { order.push(i) }
  }

  // The bits of a float that isn't negative sort as its value does. abs turns -0 into 0.
  keys = puffs.map(puff => puff.depth.abs().bits())
  if order.size < few {
    order.sort_by_int(i => Int(keys[i]))
    return order
  }

  var starts = [[0; digit_count]; 3]
  for i in order {
    for pass in 0..3 { starts[pass][digit(keys[i], pass)] += 1 }
  }

  var spare = List<Size>.filled(order.size, 0)
  for pass in 0..3 {
    var total = 0
    for edit start in starts[pass] { (start, total) = (total, total + start) }
    for i in order {
      edit next = starts[pass][digit(keys[i], pass)]
      spare[next] = i
      next += 1
    }

    swap(edit order, edit spare)
  }

  order
}

inline fn digit(key: u32, pass: Int) -> Int { Int(key >> (digit_bits * pass)) % digit_count }
