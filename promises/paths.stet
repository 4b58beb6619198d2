// The promises about a whole path.
part of proved

// Runs a path as a caller would, until it gives no more intervals.
pub fn run_path(path: Path) -> List<u32> {
  claim terminates
  claim succeeds == path.is_possible()
  claim if succeeds { path.has_intervals(result) }

  var profile = stepper.plan_path(path), intervals = List<u32>()
  while profile.next() is some(interval) {
    invariant profile.path == path and intervals.size == profile.position()
    decreases path.steps() - profile.position()

    intervals.push(interval)
  }

  intervals
}

// Runs a path, and returns the intervals of one of its segments.
pub fn run_segment(path: Path, segment: Size) -> List<u32> {
  require segment < path.segments.size
  claim succeeds == path.is_possible()
  claim if succeeds { result.size == path.segments[segment].steps }

  // No step is faster than its segment's cruise speed.
  claim if succeeds {
    every interval in result {
      interval * path.segments[segment].cruise_speed >= path.timer_frequency
    }
  }

  // These are a move's two bounds on time, between the speeds at the segment's joints.
  claim if succeeds {
    every ends: Ends {
      if ends.are_rounded_up(path.leg(segment)) {
        textbook.takes_at_most(path.leg(segment), ends, result.sum(), path.timer_frequency)
      }
    }
  }

  claim if succeeds {
    every ends: Ends {
      if ends.are_rounded_down(path.leg(segment)) {
        textbook.is_within_allowance(path.leg(segment), ends, result, path.timer_frequency)
      }
    }
  }

  all = run_path(path)
  var from = 0
  for at in 0..segment { from += path.segments[at].steps }

  intervals = copy all[from..from + path.segments[segment].steps]
  spec leg = path.leg(segment)
  proof stepper.leg_is_possible(path, segment)
  prove every step, interval in intervals { leg.has_interval(step, interval) } by {
    stepper.interval_is_its_segments(path, segment, from + step, interval)
  }

  proof keeps_to_rules(leg, intervals)
  intervals
}

// Returns the longest interval that a path announces, along with the intervals that it gives.
pub fn run_path_with_longest(path: Path) -> (u32?, List<u32>) {
  claim succeeds == path.is_possible()
  claim if succeeds { result.0 == result.1.max() }

  (announced, intervals) = (stepper.plan_path(path).longest_interval(), run_path(path))
  if announced is some(longest) {
    proof is_longest(path, intervals, longest)
  }

  (announced, intervals)
}
