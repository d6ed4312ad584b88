test "the lanes' quotients are the integer ones" (drawn: u32, gain: u32) {
  ideal = 1 + drawn % ideal_gain(List.filled(10, u8(255)))
  var gains = [u32(0); lane_count]
  for lane in 0..lane_count {
    gains[lane] = u32((Int(gain) * lane + ideal - lane / 8) % (ideal + 1))
  }

  var totals = [0; lane_count]
  add_ndcgs(edit totals, gains, ideal)
  for lane, total in totals { expect total == Int(gains[lane]) * perfect.units / ideal }
}

test "a quotient is exact even if it's short of a whole number by less than an F64 can show" {
  // 1,000,000,000 times this gain is one less than a multiple of the ideal.
  var totals = [0; lane_count]
  add_ndcgs(edit totals, [142_857_144; lane_count], 1_000_000_007)
  expect totals[0] == 142_857_142
}
