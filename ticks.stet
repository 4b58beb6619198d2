// Turns a step's energy, which is twice the square of its speed, into its interval in timer ticks.
// `tick_energy` is the energy of a step that takes one tick.

must not panic

import cpu/simd512

// A ramp is estimated in blocks of this size. The wider the range of speeds in a block, the sooner
// its check would overflow. At this size, even a block from rest fits on a timer of up to 135 MHz.
const block_size = 64

// Below this size, setting up the vector code costs more than it saves.
const min_block_size = 16

// The most that an energy times the square of an interval can be, for `is_wrong` not to overflow.
const max_product = Int.max_value()

// Whether `ticks` is the step's exact time, rounded up. Rounding up never makes the motor faster.
pub spec fn is_interval(ticks: Int, tick_energy: Int, energy: Int) -> Bool {
  ticks >= 1 and (ticks - 1) * (ticks - 1) * energy < tick_energy <= ticks * ticks * energy
}

pub fn interval(tick_energy: Int, energy: Int) -> u32 {
  proved require tick_energy >= 1, energy >= 1
  claim is_interval(result, tick_energy, energy)

  u32(((tick_energy - 1) / energy).isqrt() + 1)
}

// Writes the intervals of a run of steps, each of which has `slope` more energy than the one
// before.
pub fn fill_ramp(tick_energy: Int, first_energy: Int, slope: Int, edit out: [u32]) {
  proved require is_ramp(tick_energy, first_energy, slope, out.size)
  claim every at, ticks in out { is_interval(ticks, tick_energy, first_energy + slope * at) }

  var start: Size = 0
  while start < out.size {
    end = min(start + block_size, out.size)
    fill_block(tick_energy, first_energy + slope * start, slope, edit out[start..end])
    start = end
  }
}

fn fill_block(tick_energy: Int, first_energy: Int, slope: Int, edit out: [u32]) {
  proved require is_ramp(tick_energy, first_energy, slope, out.size)
  claim every at, ticks in out { is_interval(ticks, tick_energy, first_energy + slope * at) }

  if out.size >= min_block_size and estimate(tick_energy, first_energy, slope, edit out) { return }
  for at in 0..out.size { out[at] = interval(tick_energy, first_energy + slope * at) }
}

// Estimates a block's intervals in floating point, and returns whether they're all exactly right.
// That's checked in integers, so nothing depends on how the floats round.
simd fn estimate(tick_energy: Int, first_energy: Int, slope: Int, edit out: [u32]) -> Bool {
  proved require is_ramp(tick_energy, first_energy, slope, out.size)
  claim if result {
    every at, ticks in out { is_interval(ticks, tick_energy, first_energy + slope * at) }
  }

  simd512.enable()

  // The check would overflow on a longer interval. An estimate that's cut down to this fails it.
  highest_energy = max(first_energy, first_energy + slope * (out.size - 1))
  longest = u32((max_product / highest_energy).isqrt())

  // Nothing here wraps. The operators only keep overflow guards from stopping the vectorizer.
  var mistakes = 0
  for at in 0..out.size {
    energy = first_energy +% slope *% at
    time = (F64(tick_energy) / F64(energy)).sqrt().ceil()
    ticks = min(u32(time.to_int_clamped(1, i32.max_value())), longest)
    prove energy == first_energy + slope * at and 1 <= energy <= highest_energy
    prove ticks >= 1 and ticks * ticks * energy <= max_product
    mistakes |= Int(is_wrong(ticks, tick_energy, energy))
    out[at] = ticks
  }

  mistakes == 0
}

inline fn is_wrong(ticks: u32, tick_energy: Int, energy: Int) -> Bool {
  proved require ticks >= 1, energy >= 1, ticks * ticks * energy <= max_product
  claim result == not is_interval(ticks, tick_energy, energy)

  product = Int(ticks) *% energy
  at_ticks = Int(ticks) *% product
  at_one_less = at_ticks -% product -% product +% energy
  (at_ticks < tick_energy) | (at_one_less >= tick_energy)
}

pub spec fn is_ramp(tick_energy: Int, first_energy: Int, slope: Int, size: Int) -> Bool {
  size >= 1
    and 1 <= first_energy <= tick_energy
    and 1 <= first_energy + slope * (size - 1) <= tick_energy
}
