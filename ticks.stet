// Turns a step's energy, which is twice the square of its speed, into its interval in timer ticks.
// `tick_energy` is the energy of a step that takes one tick.

must not panic

// Whether `ticks` is the step's exact time, rounded up. Rounding up never makes the motor faster.
pub spec fn is_interval(ticks: Int, tick_energy: Int, energy: Int) -> Bool {
  ticks >= 1 and (ticks - 1) * (ticks - 1) * energy < tick_energy <= ticks * ticks * energy
}

pub fn interval(tick_energy: Int, energy: Int) -> u32 {
  proved require tick_energy >= 1, energy >= 1
  claim is_interval(result, tick_energy, energy)

  u32(((tick_energy - 1) / energy).isqrt() + 1)
}

pub proof fn slower_is_longer(
  tick_energy: Int,
  slow: Int,
  slow_energy: Int,
  fast: Int,
  fast_energy: Int,
) {
  require is_interval(slow, tick_energy, slow_energy), is_interval(fast, tick_energy, fast_energy)
  require 1 <= slow_energy <= fast_energy
  claim slow >= fast
}
