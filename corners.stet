// Times a *corner*, which is a step in which a ramp ends. The motor enters it below its top speed,
// or leaves it below, or both. So the step takes as long as a somewhat longer one would at the top
// speed. A `length` is that longer step's, in 64ths of a step and times the timer frequency.

must not panic

import ./stepper { max_timer_frequency }

// The longest length whose interval always fits in a u32.
const max_length = 64 * Int(u32.max_value())

// In getting from speed u to the top speed p, a motor falls (p - u)² / 2rate steps behind one that
// was at p all along. This has (p² - u²)² / (p² + 3u²) for (p - u)², to do without square roots.
// That's never less, and is exact from rest and at the top speed.
pub spec fn lost_length(frequency: Int, top_energy: Int, energy: Int, rate: Int) -> Int {
  gap = max(top_energy - energy, 0)
  (16 * frequency * gap * gap).ceil_div(max(rate * (top_energy + 3 * energy), 1))
}

// Returns the length that's lost to a ramp between `energy` and the top, within one step.
pub fn loss(frequency: u32, top_energy: Int, energy: i128, rate: u32) -> Int {
  proved require 1 <= frequency <= max_timer_frequency, rate >= 1, energy >= 0
  proved require 1 <= top_energy <= energy + 4 * rate
  claim result == lost_length(frequency, top_energy, energy, rate)
  claim 0 <= result <= 64 * frequency

  if energy >= top_energy { return 0 }
  gap = top_energy - energy
  prove 1 <= gap * gap <= 1 << 68 by { product_grows(gap, gap, 1 << 34, 1 << 34) }
  proof product_grows(frequency, gap * gap, 1 << 31, 1 << 68)
  lost = (16 * i128(frequency) * (gap * gap) - 1) / (rate * (top_energy + 3 * energy)) + 1
  prove (lost - 1) * rate < 16 * frequency * gap by {
    mul_monotonic(gap, top_energy + 3 * energy, 16 * frequency * gap)
  }

  prove 1 <= lost <= 64 * frequency
  Int(lost)
}

// Whether `ticks` at the top speed are enough to cover `length`.
pub spec fn covers(ticks: Int, top_energy: Int, length: Int) -> Bool {
  length * length <= 2048 * ticks * ticks * top_energy
}

// Whether `ticks` are the fewest that cover `length`.
pub spec fn is_interval(ticks: Int, top_energy: Int, length: Int) -> Bool {
  ticks >= 1 and covers(ticks, top_energy, length) and not covers(ticks - 1, top_energy, length)
}

pub fn interval(top_energy: Int, length: Int) -> u32 {
  proved require top_energy >= 2, 1 <= length <= max_length
  claim is_interval(result, top_energy, length)

  u32(u64((i128(length) * length - 1) / (2048 * i128(top_energy))).isqrt() + 1)
}
