// Compares a leg's total time with the textbook's. Each of the two bounds has a part of its own,
// and this file has what they share.
import ../corners
import ../legs { Leg }
import ../promises/textbook { Ends, reaches_cruise, takes_at_most, weighted_peak, weighted_speeds }
import ./arithmetic
import ./leg_limits
import ./losses { Stretch }
import ./ramps { Ramp }

part total_time_lower, total_time_upper

spec fn ramp_up(leg: Leg, ends: Ends) -> Ramp {
  Ramp {
    frequency: leg.timer_frequency,
    start_squared: leg.start_squared,
    rate: leg.acceleration,
    start: ends.start,
    scale: ends.scale,
  }
}

spec fn ramp_down(leg: Leg, ends: Ends) -> Ramp {
  Ramp {
    frequency: leg.timer_frequency,
    start_squared: leg.end_squared,
    rate: leg.deceleration,
    start: ends.end,
    scale: ends.scale,
  }
}

// A number for each phase.
spec data Split { up: Int, level: Int, down: Int }

proof fn top_is_below_crossing(leg: Leg) {
  require leg.is_possible(), leg.steps >= 1
  claim max(2, leg.entry_energy(0)) <= leg.top_energy() <= leg.cruise_energy()
  claim leg.exit_energy(leg.steps - 1) <= leg.top_energy()
  claim leg.crossing() == 2 * weighted_peak(leg)
  claim leg.top_energy() * (leg.acceleration + leg.deceleration) <= leg.crossing()
  claim reaches_cruise(leg) == (leg.top_energy() == leg.cruise_energy())
  claim reaches_cruise(leg)
    or (leg.top_energy() + 1) * (leg.acceleration + leg.deceleration) > leg.crossing()
}
