// The package's promises about a whole move, stated in ticks and speeds and not in the terms that
// the code uses. This file is only here for its proofs, and the package's users can't import it.
import ./lemmas/bends
import ./lemmas/total_time
import ./legs { Leg }
import ./stepper { Move, Path, Phases, Profile }
import ./promises/textbook { Ends }
import ./ticks

part promises/paths, promises/joints, promises/rates, promises/cuts, promises/changes

// Runs a move as a caller would, until it gives no more intervals.
pub fn run(move: Move) -> List<u32> {
  claim terminates
  claim succeeds == move.is_possible()
  claim if succeeds { result.size == move.steps }
  claim if succeeds {
    every step, interval in result { move.has_interval(step, interval) }
  }

  // No step is faster than the cruise speed.
  claim if succeeds {
    every interval in result { interval * move.cruise_speed >= move.timer_frequency }
  }

  // The last step takes at least as long as braking to the end speed over one step.
  claim if succeeds and result.last() is some(last) {
    has_time_for_ramp(move.timer_frequency, last, move.end_speed, move.deceleration)
  }

  // The first likewise takes at least as long as accelerating from the start speed over one.
  claim if succeeds and result.first() is some(first) {
    has_time_for_ramp(move.timer_frequency, first, move.start_speed, move.acceleration)
  }

  claim if succeeds {
    every step, interval in result { follows_start(move.leg(), interval, step + 1) }
  }

  // This covers every two steps, and not just neighbors, so the tick of slack can't add up.
  claim if succeeds {
    every late in 0..result.size {
      every early in 0..late {
        follows(move.leg(), result[early], result[late], late - early)
      }
    }
  }

  // The limits also hold when a change of speed is measured over time, and not distance.
  claim if succeeds {
    every step in 1..result.size { follows_in_time(move.leg(), result[step - 1], result[step]) }
  }

  var profile = stepper.plan(move), intervals = List<u32>()
  while profile.next() is some(interval) {
    invariant profile.move == move and intervals.size == profile.position
    decreases move.steps - profile.position

    intervals.push(interval)
  }

  prove every step, interval in intervals {
    interval * move.cruise_speed >= move.timer_frequency
      and follows_start(move.leg(), interval, step + 1)
  } by {
    one_step(move.leg(), step, interval)
  }

  if not intervals.is_empty() {
    proof first_has_time(move.leg(), intervals[0], move.start_speed)
    proof last_has_time(move.leg(), intervals[move.steps - 1], move.end_speed)
  }

  prove every late in 0..intervals.size {
    every early in 0..late {
      follows(move.leg(), intervals[early], intervals[late], late - early)
    }
  } by {
    two_steps(move.leg(), early, intervals[early], late, intervals[late])
  }

  prove every step in 1..intervals.size {
    follows_in_time(move.leg(), intervals[step - 1], intervals[step])
  } by {
    neighbors(move.leg(), step, intervals[step - 1], intervals[step])
  }

  intervals
}

// Returns a move's phases, along with the intervals that they describe.
pub fn run_in_phases(move: Move) -> (Phases, List<u32>) {
  claim succeeds == move.is_possible()
  claim if succeeds { describes(move, result.0, result.1) }

  // However short a move to rest is, it ends by braking.
  claim if succeeds and move.steps >= 1 and move.end_speed == 0 { result.0.decelerating >= 1 }

  (phases, intervals) = (stepper.plan(move).phases(), run(move))
  spec cruise_from = phases.accelerating
  spec brake_from = phases.accelerating + phases.cruising

  prove move.steps == 0 or move.end_speed > 0 or move.leg().decelerates_at(move.steps - 1)
  prove every step in 1..cruise_from { intervals[step] <= intervals[step - 1] } by {
    legs.slower_is_longer(move.leg(), step - 1, intervals[step - 1], step, intervals[step])
  }

  prove every step in cruise_from..brake_from {
    is_cruise_interval(move.leg(), intervals[step])
  } by {
    cruising_step(move.leg(), step, intervals[step])
  }

  prove every step in brake_from + 1..intervals.size { intervals[step] >= intervals[step - 1] } by {
    legs.slower_is_longer(move.leg(), step, intervals[step], step - 1, intervals[step - 1])
  }

  (phases, intervals)
}

spec fn describes(move: Move, phases: Phases, intervals: [u32]) -> Bool {
  cruise_from = phases.accelerating
  brake_from = phases.accelerating + phases.cruising

  intervals.size == brake_from + phases.decelerating
    and (every step in 1..cruise_from { intervals[step] <= intervals[step - 1] })
    and (every step in cruise_from..brake_from { is_cruise_interval(move.leg(), intervals[step]) })
    and (every step in brake_from + 1..intervals.size { intervals[step] >= intervals[step - 1] })
}

// Whether this is the shortest interval that keeps to the cruise speed.
spec fn is_cruise_interval(leg: Leg, interval: Int) -> Bool {
  (interval - 1) * leg.cruise_speed < leg.timer_frequency <= interval * leg.cruise_speed
}

// Returns the longest interval that a profile announces, along with the intervals that it gives.
pub fn run_with_longest(move: Move) -> (u32?, List<u32>) {
  claim succeeds == move.is_possible()
  claim if succeeds { result.0 == result.1.max() }

  (announced, intervals) = (stepper.plan(move).longest_interval(), run(move))
  if announced is some(longest) {
    spec slowest = if move.has_interval(0, longest) { 0 } else { move.steps - 1 }
    proof legs.interval_is_unique(move.leg(), slowest, intervals[slowest], longest)
  }

  (announced, intervals)
}

// Runs a move, and compares its total time with the least that its limits allow a smooth motor.
pub fn run_against_textbook(move: Move) -> List<u32> {
  claim succeeds == move.is_possible()

  // No move asks the motor to get there, and stop, sooner than its limits allow.
  claim if succeeds {
    textbook.takes_at_most(
      move.leg(),
      textbook.exact_ends(move),
      result.sum(),
      move.timer_frequency,
    )
  }

  // The textbook's time is more than the total, less a tick for each step and a third of the first
  // and last intervals.
  claim if succeeds and result.first() is some(first) and result.last() is some(last) {
    not textbook.takes_at_most(
      move.leg(),
      textbook.exact_ends(move),
      3 * (result.sum() - move.steps) - first - last,
      3 * move.timer_frequency,
    )
  }

  (phases, intervals) = (stepper.plan(move).phases(), run(move))
  proof total_time.is_no_quicker(move.leg(), textbook.exact_ends(move), intervals)
  if not intervals.is_empty() {
    spec brake_from = phases.accelerating + phases.cruising
    proof total_time.is_not_much_slower(
      move.leg(),
      textbook.exact_ends(move),
      intervals,
      phases.accelerating,
      brake_from,
    )
  }

  intervals
}

// Plans a move again with another start or end speed, as a caller would after a refusal. Returns
// whether that's accepted at the speed that was reported, and at none above it. Below it, it has to
// be accepted at least down to the speed at the move's other end.
pub fn retry_goes_as_reported(move: Move, speed: u32) -> Bool {
  claim result

  _ = stepper.plan(move) catch reason {
    if reason is :cannot_stop(highest) {
      return highest >= move.end_speed
        and (speed < move.end_speed
          or is_accepted(Move { ..move, start_speed: speed }) == (speed <= highest))
    }

    if reason is :cannot_reach(highest) {
      return highest >= move.start_speed
        and (speed < move.start_speed
          or is_accepted(Move { ..move, end_speed: speed }) == (speed <= highest))
    }
  }

  true
}

fn is_accepted(move: Move) -> Bool {
  _ = stepper.plan(move) catch _ { return false }
  true
}

// Whether the motor can get from one interval to another in `distance` steps, given that the slower
// of the two may have been rounded up by a tick.
spec fn follows(leg: Leg, earlier: Int, later: Int, distance: Int) -> Bool {
  gains_at_most(leg.timer_frequency, earlier - 1, later, 2 * leg.acceleration * distance)
    and gains_at_most(leg.timer_frequency, later - 1, earlier, 2 * leg.deceleration * distance)
}

// (frequency / fast)² - (frequency / slow)² <= gain, multiplied out.
spec fn gains_at_most(frequency: Int, slow: Int, fast: Int, gain: Int) -> Bool {
  frequency * frequency * (slow * slow - fast * fast) <= gain * slow * slow * fast * fast
}

// Whether the motor can get from one interval to the next, in the time between their middles.
spec fn follows_in_time(leg: Leg, earlier: Int, later: Int) -> Bool {
  gains_in_time(leg.timer_frequency, earlier - 1, later, leg.acceleration)
    and gains_in_time(leg.timer_frequency, later - 1, earlier, leg.deceleration)
}

// frequency / fast - frequency / slow <= rate * (slow + fast) / (2 * frequency), multiplied out.
spec fn gains_in_time(frequency: Int, slow: Int, fast: Int, rate: Int) -> Bool {
  2 * frequency * frequency * (slow - fast) <= rate * slow * fast * (slow + fast)
}

// Whether the motor can get from the start speed to an interval in `distance` steps.
spec fn follows_start(leg: Leg, interval: Int, distance: Int) -> Bool {
  highest_speed_squared = leg.start_squared + 2 * leg.acceleration * distance
  lowest_speed_squared = leg.start_squared - 2 * leg.deceleration * distance
  frequency_squared = leg.timer_frequency * leg.timer_frequency

  frequency_squared <= interval * interval * highest_speed_squared
    and frequency_squared >= (interval - 1) * (interval - 1) * lowest_speed_squared
}

// Whether a smooth ramp from `speed` covers a step in this interval, by x = ut + at² / 2. Braking
// to that speed is the same, run backward.
spec fn has_time_for_ramp(frequency: Int, interval: Int, speed: Int, rate: Int) -> Bool {
  2 * speed * interval * frequency + rate * interval * interval >= 2 * frequency * frequency
}

proof fn first_has_time(leg: Leg, interval: Int, speed: Int) {
  require leg.is_possible(), leg.steps >= 1, leg.has_interval(0, interval)
  require speed >= 0, leg.start_squared <= speed * speed
  claim has_time_for_ramp(leg.timer_frequency, interval, speed, leg.acceleration)

  rounding_keeps_bounds(leg, 0, interval, 0, 2 * speed * speed + leg.acceleration)
}

proof fn last_has_time(leg: Leg, interval: Int, speed: Int) {
  require leg.is_possible(), leg.steps >= 1, leg.has_interval(leg.steps - 1, interval)
  require speed >= 0, leg.end_squared <= speed * speed
  claim has_time_for_ramp(leg.timer_frequency, interval, speed, leg.deceleration)

  rounding_keeps_bounds(leg, leg.steps - 1, interval, 0, 2 * speed * speed + leg.deceleration)
}

proof fn one_step(leg: Leg, step: Int, interval: Int) {
  require leg.is_possible(), 0 <= step < leg.steps, leg.has_interval(step, interval)
  claim interval * leg.cruise_speed >= leg.timer_frequency
  claim follows_start(leg, interval, step + 1)

  // The ramps stay within what the start speed allows, and the rest is rounding.
  start_energy = 2 * leg.start_squared
  highest = start_energy + 4 * leg.acceleration * (step + 1)
  lowest = start_energy - 4 * leg.deceleration * (step + 1)
  rounding_keeps_bounds(leg, step, interval, lowest, highest)
  rounding_keeps_bounds(leg, step, interval, 0, leg.cruise_energy())
}

proof fn cruising_step(leg: Leg, step: Int, interval: Int) {
  require leg.is_possible(), leg.cruises_at(step), leg.has_interval(step, interval)
  claim is_cruise_interval(leg, interval)
}

proof fn rounding_keeps_bounds(leg: Leg, step: Int, interval: Int, low: Int, high: Int) {
  require leg.is_possible(), 0 <= step < leg.steps, leg.has_interval(step, interval)
  require low <= leg.least_energy(step), leg.energy(step) <= high
  claim leg.keeps_to(high, interval) and not leg.keeps_to(low, interval - 1)

  legs.is_bounded(leg, step, interval)
}

proof fn two_steps(leg: Leg, early: Int, earlier: Int, late: Int, later: Int) {
  require leg.is_possible(), 0 <= early < late < leg.steps
  require leg.has_interval(early, earlier), leg.has_interval(late, later)
  claim follows(leg, earlier, later, late - early)

  rounding_gains_nothing(leg, early, earlier, late, later, 2 * leg.acceleration * (late - early))
  rounding_gains_nothing(leg, late, later, early, earlier, 2 * leg.deceleration * (late - early))
}

proof fn neighbors(leg: Leg, step: Int, earlier: Int, later: Int) {
  require leg.is_possible(), 1 <= step < leg.steps
  require leg.has_interval(step - 1, earlier), leg.has_interval(step, later)
  claim follows_in_time(leg, earlier, later)

  two_steps(leg, step - 1, earlier, step, later)
  distance_is_stricter(leg.timer_frequency, earlier - 1, later, leg.acceleration)

  // Slowing down is the same, run backward.
  distance_is_stricter(leg.timer_frequency, later - 1, earlier, leg.deceleration)
}

proof fn distance_is_stricter(frequency: Int, slow: Int, fast: Int, rate: Int) {
  require slow >= 0, fast >= 1, rate >= 0, gains_at_most(frequency, slow, fast, 2 * rate)
  claim gains_in_time(frequency, slow, fast, rate)

  prove 2 * frequency * frequency * (slow - fast) * (slow + fast)
    <= rate * slow * fast * (slow + fast) * (slow + fast)
}

proof fn rounding_gains_nothing(
  leg: Leg,
  slow_step: Int,
  slow: Int,
  fast_step: Int,
  fast: Int,
  gain: Int,
) {
  require leg.is_possible(), 0 <= slow_step < leg.steps, 0 <= fast_step < leg.steps
  require leg.has_interval(slow_step, slow), leg.has_interval(fast_step, fast)
  require leg.energy(fast_step) <= leg.least_energy(slow_step) + 2 * gain
  claim gains_at_most(leg.timer_frequency, slow - 1, fast, gain)

  slow_energy = leg.least_energy(slow_step)
  rounding_keeps_bounds(leg, slow_step, slow, slow_energy, leg.energy(slow_step))
  energies_bound_gain(leg.timer_frequency, slow - 1, slow_energy, fast, gain)
}

proof fn energies_bound_gain(frequency: Int, slow: Int, slow_energy: Int, fast: Int, gain: Int) {
  require slow * slow * slow_energy <= 2 * frequency * frequency
  require 2 * frequency * frequency <= fast * fast * (slow_energy + 2 * gain)
  claim gains_at_most(frequency, slow, fast, gain)

  mul_monotonic(slow * slow * slow_energy, 2 * frequency * frequency, fast * fast)
}
