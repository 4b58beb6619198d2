// Defines the *textbook's time* for a move, which the promises about time are measured against. The
// textbook's motor moves smoothly, and is always at one of its limits, so no motor that keeps to
// them can be quicker. That isn't proved, so a reader has to trust this file.
import ../legs { Leg }
import ../stepper { Move }

// A leg's start and end speeds, as fractions over `scale`. The real ones are square roots, so the
// textbook's time is compared with from one side, by fractions that are as near to them as you
// like.
pub spec data Ends { start: Int, end: Int, scale: Int }

spec fn Ends.is_valid(self) -> Bool { @start >= 0 and @end >= 0 and @scale >= 1 }

// Higher speeds make the textbook's time shorter, and lower ones make it longer.
pub spec fn Ends.are_rounded_up(self, leg: Leg) -> Bool {
  @is_valid()
    and @start * @start >= @scale * @scale * leg.start_squared
    and @end * @end >= @scale * @scale * leg.end_squared
}

pub spec fn Ends.are_rounded_down(self, leg: Leg) -> Bool {
  @is_valid()
    and @start * @start <= @scale * @scale * leg.start_squared
    and @end * @end <= @scale * @scale * leg.end_squared
}

pub spec fn exact_ends(move: Move) -> Ends {
  Ends { start: move.start_speed, end: move.end_speed, scale: 1 }
}

// Whether the textbook's move takes at most `time / per_second` seconds.
pub spec fn takes_at_most(leg: Leg, ends: Ends, time: Int, per_second: Int) -> Bool {
  (cruise, rates) = (leg.cruise_speed, leg.acceleration + leg.deceleration)
  (speeds, unit) = (weighted_speeds(leg, ends, time, per_second), per_second * ends.scale)

  if reaches_cruise(leg) {
    // The time is (steps + (cruise - start)² / 2up + (cruise - end)² / 2down) / cruise.
    unit * (weighted_peak(leg) + rates * cruise * cruise) <= 2 * cruise * speeds
  } else {
    // The time is (peak - start) / up + (peak - end) / down.
    time >= 0 and unit * unit * rates * weighted_peak(leg) <= speeds * speeds
  }
}

// Whether these intervals exceed the textbook's time by less than their *allowance*, which is a
// tick for each step, plus a third of the first and last intervals.
pub spec fn is_within_allowance(leg: Leg, ends: Ends, intervals: [u32], frequency: Int) -> Bool {
  intervals.is_empty()
    or not takes_at_most(leg, ends, thirds_less_allowance(intervals), 3 * frequency)
}

// The intervals' total less their allowance, in thirds of a tick.
pub spec fn thirds_less_allowance(intervals: [u32]) -> Int {
  if intervals.is_empty() { return 0 }
  3 * (intervals.sum() - intervals.size) - intervals[0] - intervals[intervals.size - 1]
}

// This is down * start + up * end + up * down * seconds, times `per_second` and the scale.
pub spec fn weighted_speeds(leg: Leg, ends: Ends, time: Int, per_second: Int) -> Int {
  (up, down) = (leg.acceleration, leg.deceleration)
  per_second * (down * ends.start + up * ends.end) + up * down * ends.scale * time
}

// The square of the speed at which the two ramps meet, times the sum of their rates.
pub spec fn weighted_peak(leg: Leg) -> Int {
  (up, down) = (leg.acceleration, leg.deceleration)
  down * leg.start_squared + up * leg.end_squared + 2 * up * down * leg.steps
}

pub spec fn reaches_cruise(leg: Leg) -> Bool {
  (leg.acceleration + leg.deceleration) * leg.cruise_speed * leg.cruise_speed <= weighted_peak(leg)
}

// These times were worked out by hand, so that a slip in `takes_at_most` can't pass unnoticed.
pub proof fn has_known_times(move: Move) {
  require move.cruise_speed == 4000, move.acceleration == 8000, move.deceleration == 16_000

  claim takes(move, 0, 10_000, 0, 2_875_000)
  claim takes(move, 2000, 10_000, 0, 2_687_500)
  claim takes(move, 0, 375, 0, 375_000)
  claim takes(move, 1600, 380, 0, 250_000)
  claim takes(move, 4000, 500, 0, 250_000)
  claim takes(move, 2000, 10_000, 2000, 2_593_750)
  claim takes(move, 1600, 255, 2000, 125_000)
  claim takes(move, 0, 250, 2000, 250_000)
}

// Whether, with these speeds and steps, the textbook's time rounds up to `microseconds`. The speeds
// are given in thirds, to try the scale too.
spec fn takes(move: Move, start_speed: u32, steps: u32, end_speed: u32, microseconds: Int) -> Bool {
  leg = Move { ..move, start_speed, steps, end_speed }.leg()
  ends = Ends { start: 3 * start_speed, end: 3 * end_speed, scale: 3 }
  takes_at_most(leg, ends, microseconds, 1_000_000)
    and not takes_at_most(leg, ends, microseconds - 1, 1_000_000)
}
