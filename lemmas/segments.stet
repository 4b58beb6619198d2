// The lemmas for promises/paths.stet, which carry what's true of each segment over to a path's run.
part of proved

proof fn keeps_to_rules(leg: Leg, intervals: [u32]) {
  require leg.is_possible(), leg.has_intervals(intervals)
  claim every step, interval in intervals {
    interval * leg.cruise_speed >= leg.timer_frequency
  } by {
    leg_limits.one_step(leg, step, interval)
  }

  claim every ends: Ends {
    if ends.are_rounded_up(leg) {
      textbook.takes_at_most(leg, ends, intervals.sum(), leg.timer_frequency)
    }
  } by {
    total_time.is_no_quicker(leg, ends, intervals)
  }

  claim every ends: Ends {
    if ends.are_rounded_down(leg) {
      textbook.is_within_allowance(leg, ends, intervals, leg.timer_frequency)
    }
  } by {
    schedule = leg.schedule()
    total_time.is_not_much_slower(leg, ends, intervals, schedule.cruise_from, schedule.brake_from)
  }
}

proof fn is_longest(path: Path, intervals: [u32], longest: u32) {
  require path.is_possible(), path.has_intervals(intervals)
  require path.has_longest(path.segments.size, longest)
  claim every step, interval in intervals { interval <= longest } by {
    segment = path.segment_of(step, path.segments.size)
    stepper.interval_is_its_segments(path, segment, step, interval)
  }

  claim intervals.has(longest)

  prove every segment in 0..path.segments.size {
    if path.leg(segment).has_at_an_end(longest) { intervals.has(longest) }
  } by {
    leg = path.leg(segment)
    at = if leg.has_interval(0, longest) { 0 } else { leg.steps - 1 }
    step = path.steps_before(segment) + at
    stepper.steps_add_up(path, segment + 1, path.segments.size)
    stepper.leg_is_possible(path, segment)
    legs.interval_is_unique(leg, at, intervals[step], longest)
  }
}
