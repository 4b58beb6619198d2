expect interval(100, 1) == 10
expect interval(101, 1) == 11
expect interval(100, 100) == 1
expect interval(100, 99) == 2

fn check_ramp(tick_energy: Int, first_energy: Int, slope: Int, size: Size) {
  var out = List.filled(size, u32(0))
  fill_ramp(tick_energy, first_energy, slope, edit out)
  expect out == List.filled_by(size, at => interval(tick_energy, first_energy + slope * at))
}

// An estimate that always gave up would meet its claim, and only be slow.
test "ordinary ramps are estimated, with no fallback" {
  frequency = each(1_000_000, 16_000_000, 72_000_000, 135_000_000)
  rate = each(1000, 20_000, 1_000_000)
  tick_energy = 2 * frequency * frequency
  var out = [u32(0); block_size]
  expect estimate(tick_energy, rate, 4 * rate, edit out)
  expect estimate(tick_energy, rate * (4 * block_size - 3), -4 * rate, edit out)
}

test "a time that's too close to a whole tick for a float to tell is still rounded up" {
  tick_energy = 1_000_000_000 * 1_000_000_000 + 1
  var out = [u32(0); 32]
  expect not estimate(tick_energy, 10_000, 1, edit out)
  fill_ramp(tick_energy, 10_000, 1, edit out)
  expect out[0] == 10_000_001
  check_ramp(tick_energy, 10_000, 1, 32)
}

test "a ramp whose check would overflow is still exact" {
  var out = [u32(0); 32]
  expect not estimate(Int.max_value(), 1, 4, edit out)
  check_ramp(Int.max_value(), 1, 4, 32)
}

test "ramps of the sizes at which blocks change" {
  size = each(1, min_block_size - 1, min_block_size, block_size, block_size + 1, 3 * block_size - 1)
  check_ramp(2_000_000_000_000, 8000, 32_000, size)
  check_ramp(2_000_000_000_000, 32_000 * size - 24_000, -32_000, size)
}
