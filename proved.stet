// The package's promises about a whole move, stated in ticks and speeds and not in the terms that
// the code uses. This file is only here for its proofs, and the package's users can't import it.
import ./stepper { Move, Phases }
import ./textbook
import ./ticks

// Runs a move as a caller would, until it gives no more intervals.
pub fn run(move: Move) -> List<u32> {
  claim terminates
  claim succeeds == move.is_possible()
  claim if succeeds { result.size == move.steps }
  claim if succeeds {
    every step, interval in result { move.has_interval(step, interval) }
  }

  // No step is faster than the cruise speed.
  claim if succeeds {
    every interval in result { interval * move.cruise_speed >= move.timer_frequency }
  }

  // The last step takes at least sqrt(2 / deceleration) seconds, as it does when braking to a stop.
  claim if succeeds and result.last() is some(last) {
    last * last * move.deceleration >= 2 * move.timer_frequency * move.timer_frequency
  }

  // From rest, the first step likewise takes at least sqrt(2 / acceleration) seconds.
  claim if succeeds and move.start_speed == 0 and result.first() is some(first) {
    first * first * move.acceleration >= 2 * move.timer_frequency * move.timer_frequency
  }

  claim if succeeds {
    every step, interval in result { follows_start(move, interval, step + 1) }
  }

  // This covers every two steps, and not just neighbors, so the tick of slack can't add up.
  claim if succeeds {
    every late in 0..result.size {
      every early in 0..late { follows(move, result[early], result[late], late - early) }
    }
  }

  // The limits also hold when a change of speed is measured over time, and not distance.
  claim if succeeds {
    every step in 1..result.size { follows_in_time(move, result[step - 1], result[step]) }
  }

  var profile = stepper.plan(move), intervals = List<u32>()
  while profile.next() is some(interval) {
    invariant profile.move == move and intervals.size == profile.position
    invariant every step, given in intervals { move.has_interval(step, given) }
    decreases move.steps - profile.position

    intervals.push(interval)
  }

  prove every step, interval in intervals {
    interval * move.cruise_speed >= move.timer_frequency and follows_start(move, interval, step + 1)
  } by {
    one_step(move, step, interval)
  }

  if not intervals.is_empty() {
    proof rounding_keeps_bounds(move, 0, intervals[0], 0, move.rising_energy(0))
    proof rounding_keeps_bounds(
      move,
      move.steps - 1,
      intervals[move.steps - 1],
      0,
      move.deceleration,
    )
  }

  prove every late in 0..intervals.size {
    every early in 0..late {
      follows(move, intervals[early], intervals[late], late - early)
    }
  } by {
    two_steps(move, early, intervals[early], late, intervals[late])
  }

  prove every step in 1..intervals.size {
    follows_in_time(move, intervals[step - 1], intervals[step])
  } by {
    neighbors(move, step, intervals[step - 1], intervals[step])
  }

  intervals
}

// Returns a move's phases, along with the intervals that they describe.
pub fn run_in_phases(move: Move) -> (Phases, List<u32>) {
  claim succeeds == move.is_possible()
  claim if succeeds { describes(move, result.0, result.1) }

  // However short a move is, it ends by braking.
  claim if succeeds and move.steps >= 1 { result.0.decelerating >= 1 }

  (phases, intervals) = (stepper.plan(move).phases(), run(move))
  spec cruise_from = phases.accelerating
  spec brake_from = phases.accelerating + phases.cruising

  prove move.steps == 0 or move.decelerates_at(move.steps - 1)
  prove every step in 1..cruise_from { intervals[step] <= intervals[step - 1] } by {
    stepper.slower_is_longer(move, step - 1, intervals[step - 1], step, intervals[step])
  }

  prove every step in cruise_from..brake_from { is_cruise_interval(move, intervals[step]) } by {
    cruising_step(move, step, intervals[step])
  }

  prove every step in brake_from + 1..intervals.size { intervals[step] >= intervals[step - 1] } by {
    stepper.slower_is_longer(move, step, intervals[step], step - 1, intervals[step - 1])
  }

  (phases, intervals)
}

spec fn describes(move: Move, phases: Phases, intervals: [u32]) -> Bool {
  cruise_from = phases.accelerating
  brake_from = phases.accelerating + phases.cruising

  intervals.size == brake_from + phases.decelerating
    and (every step in 1..cruise_from { intervals[step] <= intervals[step - 1] })
    and (every step in cruise_from..brake_from { is_cruise_interval(move, intervals[step]) })
    and (every step in brake_from + 1..intervals.size { intervals[step] >= intervals[step - 1] })
}

// Whether this is the shortest interval that keeps to the cruise speed.
spec fn is_cruise_interval(move: Move, interval: Int) -> Bool {
  (interval - 1) * move.cruise_speed < move.timer_frequency <= interval * move.cruise_speed
}

// Returns the longest interval that a profile announces, along with the intervals that it gives.
pub fn run_with_longest(move: Move) -> (u32?, List<u32>) {
  claim succeeds == move.is_possible()
  claim if succeeds { result.0 == result.1.max() }

  (announced, intervals) = (stepper.plan(move).longest_interval(), run(move))
  if announced is some(longest) {
    spec slowest = if move.has_interval(0, longest) { 0 } else { move.steps - 1 }
    proof stepper.interval_is_unique(move, slowest, intervals[slowest], longest)
  }

  (announced, intervals)
}

// Runs a move, and compares its total time with the least that its limits allow a smooth motor.
pub fn run_against_textbook(move: Move) -> List<u32> {
  claim succeeds == move.is_possible()

  // No move asks the motor to get there, and stop, sooner than its limits allow.
  claim if succeeds {
    textbook.takes_at_most(move, result.sum(), move.timer_frequency)
  }

  // The textbook's time is more than the total, less a tick for each step and a third of the first
  // and last intervals.
  claim if succeeds and result.first() is some(first) and result.last() is some(last) {
    not textbook.takes_at_most(
      move,
      3 * (result.sum() - move.steps) - first - last,
      3 * move.timer_frequency,
    )
  }

  (phases, intervals) = (stepper.plan(move).phases(), run(move))
  proof textbook.is_no_quicker(move, intervals)
  if not intervals.is_empty() {
    spec brake_from = phases.accelerating + phases.cruising
    proof textbook.is_not_much_slower(move, intervals, phases.accelerating, brake_from)
  }

  intervals
}

// Plans a move again with another start speed, as a caller would after `:cannot_stop`. Returns
// whether that's accepted at every speed up to the one that was reported, and at none above it.
pub fn retry_goes_as_reported(move: Move, start_speed: u32) -> Bool {
  claim result

  _ = stepper.plan(move) catch reason {
    if reason is :cannot_stop(highest) {
      return is_accepted(Move { ..move, start_speed }) == (start_speed <= highest)
    }
  }

  true
}

fn is_accepted(move: Move) -> Bool {
  _ = stepper.plan(move) catch _ { return false }
  true
}

// Whether the motor can get from one interval to another in `distance` steps, given that the slower
// of the two may have been rounded up by a tick.
spec fn follows(move: Move, earlier: Int, later: Int, distance: Int) -> Bool {
  gains_at_most(move.timer_frequency, earlier - 1, later, 2 * move.acceleration * distance)
    and gains_at_most(move.timer_frequency, later - 1, earlier, 2 * move.deceleration * distance)
}

// (frequency / fast)² - (frequency / slow)² <= gain, multiplied out.
spec fn gains_at_most(frequency: Int, slow: Int, fast: Int, gain: Int) -> Bool {
  frequency * frequency * (slow * slow - fast * fast) <= gain * slow * slow * fast * fast
}

// Whether the motor can get from one interval to the next, in the time between their middles.
spec fn follows_in_time(move: Move, earlier: Int, later: Int) -> Bool {
  gains_in_time(move.timer_frequency, earlier - 1, later, move.acceleration)
    and gains_in_time(move.timer_frequency, later - 1, earlier, move.deceleration)
}

// frequency / fast - frequency / slow <= rate * (slow + fast) / (2 * frequency), multiplied out.
spec fn gains_in_time(frequency: Int, slow: Int, fast: Int, rate: Int) -> Bool {
  2 * frequency * frequency * (slow - fast) <= rate * slow * fast * (slow + fast)
}

// Whether the motor can get from the start speed to an interval in `distance` steps.
spec fn follows_start(move: Move, interval: Int, distance: Int) -> Bool {
  highest_speed_squared = move.start_speed * move.start_speed + 2 * move.acceleration * distance
  lowest_speed_squared = move.start_speed * move.start_speed - 2 * move.deceleration * distance
  frequency_squared = move.timer_frequency * move.timer_frequency

  frequency_squared <= interval * interval * highest_speed_squared
    and frequency_squared >= (interval - 1) * (interval - 1) * lowest_speed_squared
}

proof fn one_step(move: Move, step: Int, interval: Int) {
  require move.is_possible(), 0 <= step < move.steps, move.has_interval(step, interval)
  claim interval * move.cruise_speed >= move.timer_frequency
  claim follows_start(move, interval, step + 1)

  // The ramps stay within what the start speed allows, and the rest is rounding.
  start_energy = 2 * move.start_speed * move.start_speed
  highest = start_energy + 4 * move.acceleration * (step + 1)
  lowest = start_energy - 4 * move.deceleration * (step + 1)
  rounding_keeps_bounds(move, step, interval, lowest, highest)
  rounding_keeps_bounds(move, step, interval, 0, move.cruise_energy())
}

proof fn cruising_step(move: Move, step: Int, interval: Int) {
  require move.is_possible(), move.cruises_at(step), move.has_interval(step, interval)
  claim is_cruise_interval(move, interval)
}

proof fn rounding_keeps_bounds(move: Move, step: Int, interval: Int, low: Int, high: Int) {
  require move.is_possible(), 0 <= step < move.steps, move.has_interval(step, interval)
  require low <= move.least_energy(step), move.energy(step) <= high
  claim move.keeps_to(high, interval) and not move.keeps_to(low, interval - 1)

  stepper.is_bounded(move, step, interval)
}

proof fn two_steps(move: Move, early: Int, earlier: Int, late: Int, later: Int) {
  require move.is_possible(), 0 <= early < late < move.steps
  require move.has_interval(early, earlier), move.has_interval(late, later)
  claim follows(move, earlier, later, late - early)

  rounding_gains_nothing(move, early, earlier, late, later, 2 * move.acceleration * (late - early))
  rounding_gains_nothing(move, late, later, early, earlier, 2 * move.deceleration * (late - early))
}

proof fn neighbors(move: Move, step: Int, earlier: Int, later: Int) {
  require move.is_possible(), 1 <= step < move.steps
  require move.has_interval(step - 1, earlier), move.has_interval(step, later)
  claim follows_in_time(move, earlier, later)

  two_steps(move, step - 1, earlier, step, later)
  distance_is_stricter(move.timer_frequency, earlier - 1, later, move.acceleration)

  // Slowing down is the same, run backward.
  distance_is_stricter(move.timer_frequency, later - 1, earlier, move.deceleration)
}

proof fn distance_is_stricter(frequency: Int, slow: Int, fast: Int, rate: Int) {
  require slow >= 0, fast >= 1, rate >= 0, gains_at_most(frequency, slow, fast, 2 * rate)
  claim gains_in_time(frequency, slow, fast, rate)

  prove 2 * frequency * frequency * (slow - fast) * (slow + fast)
    <= rate * slow * fast * (slow + fast) * (slow + fast)
}

proof fn rounding_gains_nothing(
  move: Move,
  slow_step: Int,
  slow: Int,
  fast_step: Int,
  fast: Int,
  gain: Int,
) {
  require move.is_possible(), 0 <= slow_step < move.steps, 0 <= fast_step < move.steps
  require move.has_interval(slow_step, slow), move.has_interval(fast_step, fast)
  require move.energy(fast_step) <= move.least_energy(slow_step) + 2 * gain
  claim gains_at_most(move.timer_frequency, slow - 1, fast, gain)

  (slow_energy, square) =
    (move.least_energy(slow_step), move.timer_frequency * move.timer_frequency)
  rounding_keeps_bounds(move, slow_step, slow, slow_energy, move.energy(slow_step))
  rounding_keeps_bounds(move, fast_step, fast, 0, slow_energy + 2 * gain)
  mul_monotonic((slow - 1) * (slow - 1) * slow_energy, 2 * square, fast * fast)
}
