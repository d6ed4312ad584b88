part of judged

// A key's high bits put it in order of number, and its low bits say which result it came from.
proof fn sorted_keys_give_the_order(
  candidates: [Candidate],
  lowest: Int,
  bits: Int,
  unsorted: [Int],
  keys: [Int],
  order: [u32],
) {
  require 0 <= bits <= 62, unsorted.size == candidates.size, order.size == keys.size
  require every at, key in unsorted {
    key >= 0 and key >> bits == candidates[at].number - lowest and key & ((1 << bits) - 1) == at
  }

  require is_permutation(keys, unsorted), every at in 1..keys.size { keys[at - 1] <= keys[at] }
  require every at, key in keys { key >= 0 and order[at] == key & ((1 << bits) - 1) }
  claim has_each_index(order, candidates.size)
  claim order.sorted((a, b) => candidates[a].number < candidates[b].number)

  prove order.all_distinct(index => index)
  prove every at in 0..keys.size {
    every earlier in 0..at { keys[earlier] <= keys[at] }
  }

  prove every at in 0..keys.size {
    every earlier in 0..at { keys[earlier] >> bits <= keys[at] >> bits }
  }
}
