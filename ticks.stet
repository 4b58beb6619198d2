// Turns a step's energy, which is twice the square of its speed, into its interval in timer ticks.
// `tick_energy` is the energy of a step that takes one tick.

must not panic

// Whether `ticks` is the step's exact time, rounded up. Rounding up never makes the motor faster.
pub spec fn is_interval(ticks: Int, tick_energy: Int, energy: Int) -> Bool {
  ticks >= 1 and (ticks - 1) * (ticks - 1) * energy < tick_energy <= ticks * ticks * energy
}

pub fn interval(tick_energy: Int, energy: Int) -> u32 {
  proved require tick_energy >= 1, energy >= 1
  claim is_interval(result, tick_energy, energy)

  u32(((tick_energy - 1) / energy).isqrt() + 1)
}

// Writes the intervals of a run of steps, each of which has `slope` more energy than the one
// before.
pub fn fill_ramp(tick_energy: Int, first_energy: Int, slope: Int, edit out: [u32]) {
  proved require is_ramp(tick_energy, first_energy, slope, out.size)
  claim every at, ticks in out { is_interval(ticks, tick_energy, first_energy + slope * at) }

  for at in 0..out.size { out[at] = interval(tick_energy, first_energy + slope * at) }
}

pub spec fn is_ramp(tick_energy: Int, first_energy: Int, slope: Int, size: Int) -> Bool {
  size >= 1
    and 1 <= first_energy <= tick_energy
    and 1 <= first_energy + slope * (size - 1) <= tick_energy
}

pub proof fn slower_is_longer(
  tick_energy: Int,
  slow: Int,
  slow_energy: Int,
  fast: Int,
  fast_energy: Int,
) {
  require is_interval(slow, tick_energy, slow_energy), is_interval(fast, tick_energy, fast_energy)
  require 1 <= slow_energy <= fast_energy
  claim slow >= fast
}
