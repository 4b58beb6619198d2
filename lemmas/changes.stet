// The lemmas that compare a leg's intervals with those of the same leg with more steps.
part of legs

internal proof fn agree_if_equal(short: Leg, long: Leg, step: Int, own: u32, other: u32) {
  require short.is_shortened(long), 0 <= step < short.steps
  require short.has_interval(step, own), long.has_interval(step, other)
  claim short.agrees_at(long, step) == (own == other)

  if own == other {
    prove every interval: u32 {
      if short.has_interval(step, interval) { interval == own }
    } by {
      if short.has_interval(step, interval) { interval_is_unique(short, step, interval, own) }
    }

    prove every interval: u32 {
      if long.has_interval(step, interval) { interval == own }
    } by {
      if long.has_interval(step, interval) { interval_is_unique(long, step, interval, own) }
    }
  } else if long.has_interval(step, own) {
    interval_is_unique(long, step, own, other)
  }
}

internal proof fn agree_before_braking(short: Leg, long: Leg, cruise_from: Int, brake_from: Int) {
  require short.is_shortened(long), short.has_phases(cruise_from, brake_from)
  claim short.starts_like(long, brake_from - 1)

  prove every step in 0..brake_from - 1 { short.agrees_at(long, step) } by {
    prove every interval: u32 {
      short.has_interval(step, interval) == long.has_interval(step, interval)
    } by {
      end_is_too_far_to_matter(short, long, step, interval)
    }
  }
}

proof fn end_is_too_far_to_matter(short: Leg, long: Leg, step: Int, interval: Int) {
  require short.is_shortened(long), 0 <= step < short.steps
  require short.accelerates_at(step + 1) or short.cruises_at(step + 1)
  claim short.has_interval(step, interval) == long.has_interval(step, interval)

  exit_is_later(short, long, step)
  prove short.energy(step) == long.energy(step) and short.is_corner(step) == long.is_corner(step)
  if short.is_corner(step) {
    top_is_in_corner(short, step)
    top_is_in_corner(long, step)
    prove short.top_energy() == long.top_energy()
    prove short.slow_end_energy(step) == long.slow_end_energy(step)
    prove short.corner_length(step) == long.corner_length(step)
    prove short.has_corner_interval(step, interval) == long.has_corner_interval(step, interval)
  }
}

proof fn exit_is_later(short: Leg, long: Leg, step: Int) {
  require short.is_shortened(long)
  claim long.exit_energy(step) >= short.exit_energy(step) + 4 * short.deceleration
  claim long.steps == short.steps + 1
    or long.exit_energy(step) >= short.exit_energy(step) + 8 * short.deceleration
}

internal proof fn peak_is_quickest(
  leg: Leg,
  cruise_from: Int,
  brake_from: Int,
  first: Int,
  last: Int,
  before: u32,
  after: u32,
) {
  require leg.is_possible(), leg.has_phases(cruise_from, brake_from), 0 <= first <= last < leg.steps
  require leg.has_interval((cruise_from - 1).clamp(first, last), before)
  require leg.has_interval(cruise_from.clamp(first, last), after)
  claim leg.has_quickest(first, last, min(before, after))

  prove every step in first..last + 1 { leg.is_at_least(step, min(before, after)) } by {
    if step < cruise_from {
      quickens(leg, step, (cruise_from - 1).clamp(first, last), before)
    } else {
      slows(leg, cruise_from.clamp(first, last), after, step)
    }
  }
}

proof fn quickens(leg: Leg, early: Int, late: Int, later: u32) {
  require leg.is_possible(), 0 <= early <= late < leg.steps
  require leg.accelerates_at(late), leg.has_interval(late, later)
  claim leg.is_at_least(early, later)

  prove every interval: u32 {
    if leg.has_interval(early, interval) { interval >= later }
  } by {
    if leg.has_interval(early, interval) {
      if early == late {
        interval_is_unique(leg, early, interval, later)
      } else {
        slower_is_longer(leg, early, interval, late, later)
      }
    }
  }
}

proof fn slows(leg: Leg, early: Int, earlier: u32, late: Int) {
  require leg.is_possible(), 0 <= early <= late < leg.steps
  require not leg.accelerates_at(early), leg.has_interval(early, earlier)
  claim leg.is_at_least(late, earlier)

  prove every interval: u32 {
    if leg.has_interval(late, interval) { interval >= earlier }
  } by {
    if leg.has_interval(late, interval) {
      if early == late {
        interval_is_unique(leg, early, interval, earlier)
      } else {
        slower_is_longer(leg, late, interval, early, earlier)
      }
    }
  }
}

// Once the shorter leg is braking, the longer one is as quick at the same step, and at the next.
proof fn longer_is_as_quick(
  short: Leg,
  long: Leg,
  step: Int,
  own: u32,
  other_step: Int,
  other: u32,
) {
  require short.is_shortened(long), 0 <= step < short.steps, short.falls_throughout(step)
  require step <= other_step <= step + 1
  require short.has_interval(step, own), long.has_interval(other_step, other)
  claim other <= own

  prove short.energy(step) <= long.least_energy(other_step)

  is_bounded(long, other_step, other)
  product_grows(own, own, other - 1, other - 1)
}

internal proof fn agree_while_braking(
  short: Leg,
  long: Leg,
  first: Int,
  last: Int,
  slowest: u32,
  quickest: u32,
) {
  require short.is_shortened(long), 1 <= first <= last < short.steps
  require short.decelerates_at(first - 1), short.has_interval(last, slowest)
  require long.has_quickest(first, last, quickest)
  claim (slowest <= quickest) == short.agrees_between(long, first, last + 1)

  if slowest <= quickest {
    prove every step in first..last + 1 { short.agrees_at(long, step) } by {
      is_squeezed(short, long, step, last, slowest, quickest)
    }
  } else if short.agrees_between(long, first, last + 1) {
    // This can't happen, since the shorter leg would never slow from the quickest interval.
    prove every step in first..last + 1 { not long.has_interval(step, quickest) } by {
      if long.has_interval(step, quickest) {
        stays_level(short, long, step, quickest, last, slowest)
      }
    }
  }
}

proof fn is_squeezed(short: Leg, long: Leg, step: Int, last: Int, slowest: u32, quickest: u32) {
  require short.is_shortened(long), 0 <= step <= last < short.steps, short.falls_throughout(step)
  require short.has_interval(last, slowest), long.is_at_least(step, quickest), slowest <= quickest
  claim short.agrees_at(long, step)

  (own, other) = (short.interval(u32(step)), long.interval(u32(step)))
  slows(short, step, own, last)
  longer_is_as_quick(short, long, step, own, step, other)
  agree_if_equal(short, long, step, own, other)
}

// The two legs can't both lengthen their intervals at the same step.
proof fn stays_level(short: Leg, long: Leg, step: Int, own: u32, last: Int, slowest: u32) {
  require short.is_shortened(long), 0 <= step <= last < short.steps, short.falls_throughout(step)
  require short.has_interval(step, own), short.has_interval(last, slowest)
  require short.agrees_between(long, step + 1, last + 1)
  claim slowest <= own
  decreases last - step

  if step < last {
    next = short.interval(u32(step + 1))
    longer_is_as_quick(short, long, step, own, step + 1, next)
    stays_level(short, long, step + 1, next, last, slowest)
  }
}
