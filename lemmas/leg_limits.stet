// Shows that a leg's intervals keep to its limits.
import ../legs { Leg }
import ../promises/limits { leg_rates }

pub proof fn first_has_time(leg: Leg, interval: Int, speed: Int) {
  require leg.is_possible(), leg.steps >= 1, leg.has_interval(0, interval)
  require speed >= 0, leg.start_squared <= speed * speed
  claim limits.has_time_for_ramp(leg.timer_frequency, interval, speed, leg.acceleration)

  rounding_keeps_bounds(leg, 0, interval, 0, 2 * speed * speed + leg.acceleration)
}

pub proof fn last_has_time(leg: Leg, interval: Int, speed: Int) {
  require leg.is_possible(), leg.steps >= 1, leg.has_interval(leg.steps - 1, interval)
  require speed >= 0, leg.end_squared <= speed * speed
  claim limits.has_time_for_ramp(leg.timer_frequency, interval, speed, leg.deceleration)

  rounding_keeps_bounds(leg, leg.steps - 1, interval, 0, 2 * speed * speed + leg.deceleration)
}

pub proof fn one_step(leg: Leg, step: Int, interval: Int) {
  require leg.is_possible(), 0 <= step < leg.steps, leg.has_interval(step, interval)
  claim interval * leg.cruise_speed >= leg.timer_frequency
  claim limits.follows_start(leg_rates(leg), leg.start_squared, interval, step + 1)

  // The ramps stay within what the start speed allows, and the rest is rounding.
  start_energy = 2 * leg.start_squared
  highest = start_energy + 4 * leg.acceleration * (step + 1)
  lowest = start_energy - 4 * leg.deceleration * (step + 1)
  rounding_keeps_bounds(leg, step, interval, lowest, highest)
  rounding_keeps_bounds(leg, step, interval, 0, leg.cruise_energy())
}

pub proof fn cruising_step(leg: Leg, step: Int, interval: Int) {
  require leg.is_possible(), leg.cruises_at(step), leg.has_interval(step, interval)
  claim limits.is_cruise_interval(leg.timer_frequency, interval, leg.cruise_speed)
}

pub proof fn rounding_keeps_bounds(leg: Leg, step: Int, interval: Int, low: Int, high: Int) {
  require leg.is_possible(), 0 <= step < leg.steps, leg.has_interval(step, interval)
  require low <= leg.least_energy(step), leg.energy(step) <= high
  claim leg.keeps_to(high, interval) and not leg.keeps_to(low, interval - 1)

  legs.is_bounded(leg, step, interval)
}

pub proof fn two_steps(leg: Leg, early: Int, earlier: Int, late: Int, later: Int) {
  require leg.is_possible(), 0 <= early < late < leg.steps
  require leg.has_interval(early, earlier), leg.has_interval(late, later)
  claim limits.follows(leg_rates(leg), earlier, later, late - early)

  rounding_gains_nothing(leg, early, earlier, late, later, 2 * leg.acceleration * (late - early))
  rounding_gains_nothing(leg, late, later, early, earlier, 2 * leg.deceleration * (late - early))
}

pub proof fn neighbors(leg: Leg, step: Int, earlier: Int, later: Int) {
  require leg.is_possible(), 1 <= step < leg.steps
  require leg.has_interval(step - 1, earlier), leg.has_interval(step, later)
  claim limits.follows_in_time(leg_rates(leg), earlier, later)

  two_steps(leg, step - 1, earlier, step, later)
  distance_is_stricter(leg.timer_frequency, earlier - 1, later, leg.acceleration)

  // Slowing down is the same, run backward.
  distance_is_stricter(leg.timer_frequency, later - 1, earlier, leg.deceleration)
}

pub proof fn distance_is_stricter(frequency: Int, slow: Int, fast: Int, rate: Int) {
  require slow >= 0, fast >= 1, rate >= 0, limits.gains_at_most(frequency, slow, fast, 2 * rate)
  claim limits.gains_in_time(frequency, slow, fast, rate)

  prove 2 * frequency * frequency * (slow - fast) * (slow + fast)
    <= rate * slow * fast * (slow + fast) * (slow + fast)
}

proof fn rounding_gains_nothing(
  leg: Leg,
  slow_step: Int,
  slow: Int,
  fast_step: Int,
  fast: Int,
  gain: Int,
) {
  require leg.is_possible(), 0 <= slow_step < leg.steps, 0 <= fast_step < leg.steps
  require leg.has_interval(slow_step, slow), leg.has_interval(fast_step, fast)
  require leg.energy(fast_step) <= leg.least_energy(slow_step) + 2 * gain
  claim limits.gains_at_most(leg.timer_frequency, slow - 1, fast, gain)

  slow_energy = leg.least_energy(slow_step)
  rounding_keeps_bounds(leg, slow_step, slow, slow_energy, leg.energy(slow_step))
  energies_bound_gain(leg.timer_frequency, slow - 1, slow_energy, fast, gain)
}

pub proof fn energies_bound_gain(
  frequency: Int,
  slow: Int,
  slow_energy: Int,
  fast: Int,
  gain: Int,
) {
  require slow * slow * slow_energy <= 2 * frequency * frequency
  require 2 * frequency * frequency <= fast * fast * (slow_energy + 2 * gain)
  claim limits.gains_at_most(frequency, slow, fast, gain)

  mul_monotonic(slow * slow * slow_energy, 2 * frequency * frequency, fast * fast)
}
