// The promises about a whole move.
part of proved

// Runs a move as a caller would, until it gives no more intervals.
pub fn run(move: Move) -> List<u32> {
  spec rates = limits.move_rates(move)
  spec start_squared = move.start_speed * move.start_speed

  claim terminates
  claim succeeds == move.is_possible()
  claim if succeeds { result.size == move.steps }
  claim if succeeds { move.leg().has_intervals(result) }

  // No step is faster than the cruise speed.
  claim if succeeds {
    every interval in result { interval * move.cruise_speed >= move.timer_frequency }
  }

  // The last step takes at least as long as braking to the end speed over one step.
  claim if succeeds and result.last() is some(last) {
    limits.has_time_for_ramp(move.timer_frequency, last, move.end_speed, move.deceleration)
  }

  // The first likewise takes at least as long as accelerating from the start speed over one.
  claim if succeeds and result.first() is some(first) {
    limits.has_time_for_ramp(move.timer_frequency, first, move.start_speed, move.acceleration)
  }

  claim if succeeds {
    every step, interval in result {
      limits.follows_start(rates, start_squared, interval, step + 1)
    }
  }

  // This covers every two steps, and not just neighbors, so the tick of slack can't add up.
  claim if succeeds {
    every late in 0..result.size {
      every early in 0..late {
        limits.follows(rates, result[early], result[late], late - early)
      }
    }
  }

  // The limits also hold when a change of speed is measured over time, and not distance.
  claim if succeeds {
    every step in 1..result.size {
      limits.follows_in_time(rates, result[step - 1], result[step])
    }
  }

  var profile = stepper.plan(move), intervals = List<u32>()
  while profile.next() is some(interval) {
    invariant profile.move == move and intervals.size == profile.position
    decreases move.steps - profile.position

    intervals.push(interval)
  }

  prove every step, interval in intervals {
    interval * move.cruise_speed >= move.timer_frequency
      and limits.follows_start(rates, start_squared, interval, step + 1)
  } by {
    leg_limits.one_step(move.leg(), step, interval)
  }

  if not intervals.is_empty() {
    proof leg_limits.first_has_time(move.leg(), intervals[0], move.start_speed)
    proof leg_limits.last_has_time(move.leg(), intervals[move.steps - 1], move.end_speed)
  }

  prove every late in 0..intervals.size {
    every early in 0..late {
      limits.follows(rates, intervals[early], intervals[late], late - early)
    }
  } by {
    leg_limits.two_steps(move.leg(), early, intervals[early], late, intervals[late])
  }

  prove every step in 1..intervals.size {
    limits.follows_in_time(rates, intervals[step - 1], intervals[step])
  } by {
    leg_limits.neighbors(move.leg(), step, intervals[step - 1], intervals[step])
  }

  intervals
}

// Returns a move's phases, along with the intervals that they describe.
pub fn run_in_phases(move: Move) -> (Phases, List<u32>) {
  claim succeeds == move.is_possible()
  claim if succeeds { describes(move, result.0, result.1) }

  // However short a move to rest is, it ends by braking.
  claim if succeeds and move.steps >= 1 and move.end_speed == 0 { result.0.decelerating >= 1 }

  (phases, intervals) = (stepper.plan(move).phases(), run(move))
  spec cruise_from = phases.accelerating
  spec brake_from = phases.accelerating + phases.cruising

  prove move.steps == 0 or move.end_speed > 0 or move.leg().decelerates_at(move.steps - 1)
  prove every step in 1..cruise_from { intervals[step] <= intervals[step - 1] } by {
    legs.slower_is_longer(move.leg(), step - 1, intervals[step - 1], step, intervals[step])
  }

  prove every step in cruise_from..brake_from {
    limits.is_cruise_interval(move.timer_frequency, intervals[step], move.cruise_speed)
  } by {
    leg_limits.cruising_step(move.leg(), step, intervals[step])
  }

  prove every step in brake_from + 1..intervals.size { intervals[step] >= intervals[step - 1] } by {
    legs.slower_is_longer(move.leg(), step, intervals[step], step - 1, intervals[step - 1])
  }

  (phases, intervals)
}

spec fn describes(move: Move, phases: Phases, intervals: [u32]) -> Bool {
  cruise_from = phases.accelerating
  brake_from = phases.accelerating + phases.cruising

  intervals.size == brake_from + phases.decelerating
    and (every step in 1..cruise_from { intervals[step] <= intervals[step - 1] })
    and (every step in cruise_from..brake_from {
      limits.is_cruise_interval(move.timer_frequency, intervals[step], move.cruise_speed)
    })
    and (every step in brake_from + 1..intervals.size { intervals[step] >= intervals[step - 1] })
}

// Returns the longest interval that a profile announces, along with the intervals that it gives.
pub fn run_with_longest(move: Move) -> (u32?, List<u32>) {
  claim succeeds == move.is_possible()
  claim if succeeds { result.0 == result.1.max() }

  (announced, intervals) = (stepper.plan(move).longest_interval(), run(move))
  if announced is some(longest) {
    spec slowest = if move.has_interval(0, longest) { 0 } else { move.steps - 1 }
    proof legs.interval_is_unique(move.leg(), slowest, intervals[slowest], longest)
  }

  (announced, intervals)
}

// Runs a move, and compares its total time with the least that its limits allow a smooth motor.
pub fn run_against_textbook(move: Move) -> List<u32> {
  claim succeeds == move.is_possible()

  // No move asks the motor to get there, and stop, sooner than its limits allow.
  claim if succeeds {
    textbook.takes_at_most(
      move.leg(),
      textbook.exact_ends(move),
      result.sum(),
      move.timer_frequency,
    )
  }

  // Nor does it take much longer than that.
  claim if succeeds {
    textbook.is_within_allowance(
      move.leg(),
      textbook.exact_ends(move),
      result,
      move.timer_frequency,
    )
  }

  (phases, intervals) = (stepper.plan(move).phases(), run(move))
  proof total_time.is_no_quicker(move.leg(), textbook.exact_ends(move), intervals)
  proof total_time.is_not_much_slower(
    move.leg(),
    textbook.exact_ends(move),
    intervals,
    phases.accelerating,
    phases.accelerating + phases.cruising,
  )

  intervals
}

// Plans a move again with another start or end speed, as a caller would after a refusal. Returns
// whether that's accepted at the speed that was reported, and at none above it. Below it, it has to
// be accepted at least down to the speed at the move's other end.
pub fn retry_goes_as_reported(move: Move, speed: u32) -> Bool {
  claim result

  _ = stepper.plan(move) catch reason {
    if reason is :cannot_stop(highest) {
      return highest >= move.end_speed
        and (speed < move.end_speed
          or is_accepted(Move { ..move, start_speed: speed }) == (speed <= highest))
    }

    if reason is :cannot_reach(highest) {
      return highest >= move.start_speed
        and (speed < move.start_speed
          or is_accepted(Move { ..move, end_speed: speed }) == (speed <= highest))
    }
  }

  true
}

fn is_accepted(move: Move) -> Bool {
  _ = stepper.plan(move) catch _ { return false }
  true
}
