// The lemmas about a single step's interval.
part of legs

internal spec fn Leg.stretch_up(self, step: Int) -> Stretch {
  Stretch { top: @top_energy(), energy: @entry_energy(step), rate: @acceleration }
}

internal spec fn Leg.stretch_down(self, step: Int) -> Stretch {
  Stretch { top: @top_energy(), energy: @exit_energy(step), rate: @deceleration }
}

// The top speed is reached within a corner, whose two ramps don't overlap.
internal proof fn top_is_in_corner(leg: Leg, step: Int) {
  require leg.is_possible(), 0 <= step < leg.steps, leg.is_corner(step)
  claim 2 <= leg.top_energy() <= leg.cruise_energy()
  claim leg.top_energy()
    >= min(max(leg.entry_energy(step), leg.exit_energy(step)), leg.cruise_energy())
  claim leg.top_energy() <= min(leg.entry_energy(step + 1), leg.exit_energy(step - 1))
  claim losses.share_a_step(leg.stretch_up(step), leg.stretch_down(step))

  (entry, exit) = (leg.entry_energy(step), leg.exit_energy(step))
  (up, down) = (leg.acceleration, leg.deceleration)
  crossing = leg.crossing() / (up + down)
  top_is_between(entry, up, exit, down, leg.cruise_energy(), crossing)
  gaps_fit(leg.stretch_up(step), leg.stretch_down(step))
}

proof fn gaps_fit(up: Stretch, down: Stretch) {
  require up.is_valid(), down.is_valid(), up.top == down.top
  require up.top <= min(up.energy + 4 * up.rate, down.energy + 4 * down.rate)
  require down.rate * (up.top - up.energy) + up.rate * (up.top - down.energy)
    <= 4 * up.rate * down.rate
  claim losses.share_a_step(up, down)
}

proof fn top_is_between(entry: Int, up: Int, exit: Int, down: Int, cruise: Int, crossing: Int) {
  require entry >= 0, exit >= 0, up >= 1, down >= 1
  require entry + 4 * up > min(exit, cruise), exit + 4 * down > min(entry, cruise)
  require crossing == (down * entry + up * exit + 4 * up * down) / (up + down)
  claim crossing >= 2 and crossing >= min(max(entry, exit), cruise)
  claim min(crossing, cruise) <= min(entry + 4 * up, exit + 4 * down)
  claim down * (min(crossing, cruise) - entry) + up * (min(crossing, cruise) - exit)
    <= 4 * up * down
}

proof fn corner_takes_both(leg: Leg, step: Int, plain: Int, ramped: Int, slowest: Int) {
  require leg.is_possible(), 0 <= step < leg.steps, leg.is_corner(step)
  require ticks.is_interval(plain, leg.spec_tick_energy(), leg.energy(step))
  require corners.is_interval(ramped, leg.top_energy(), leg.corner_length(step))
  require ticks.is_interval(slowest, leg.spec_tick_energy(), leg.slow_end_energy(step))
    or (leg.slow_end_energy(step) == 0 and slowest >= ramped)
  claim leg.has_corner_interval(step, max(plain, min(ramped, slowest)))

  interval = max(plain, min(ramped, slowest))
  longer_is_enough(leg, step, plain, interval)
  longer_is_enough(leg, step, ramped, interval)
  longer_is_enough(leg, step, slowest, interval)
  longer_is_enough(leg, step, interval - 1, ramped - 1)
  longer_is_enough(leg, step, interval - 1, slowest - 1)
}

proof fn longer_is_enough(leg: Leg, step: Int, short: Int, long: Int) {
  require leg.is_possible(), 0 <= step < leg.steps, leg.is_corner(step), short >= 0
  claim if short <= long and leg.keeps_to(leg.energy(step), short) {
    leg.keeps_to(leg.energy(step), long)
  }

  claim if short <= long and leg.keeps_to(leg.slow_end_energy(step), short) {
    leg.keeps_to(leg.slow_end_energy(step), long)
  }

  claim if short <= long and corners.covers(short, leg.top_energy(), leg.corner_length(step)) {
    corners.covers(long, leg.top_energy(), leg.corner_length(step))
  }
}

// Most proofs need no more than this to be known of an interval.
internal proof fn is_bounded(leg: Leg, step: Int, interval: Int) {
  require leg.is_possible(), 0 <= step < leg.steps, leg.has_interval(step, interval)
  claim interval >= 1 and leg.keeps_to(leg.energy(step), interval)
  claim not leg.keeps_to(leg.least_energy(step), interval - 1)

  if leg.is_corner(step) {
    mul_monotonic(leg.slow_end_energy(step), leg.energy(step), (interval - 1) * (interval - 1))
  }
}

internal proof fn slower_is_longer(leg: Leg, slow_step: Int, slow: Int, fast_step: Int, fast: Int) {
  require leg.is_possible(), 0 <= slow_step < leg.steps, 0 <= fast_step < leg.steps
  require leg.has_interval(slow_step, slow), leg.has_interval(fast_step, fast)
  require leg.energy(slow_step) <= leg.least_energy(fast_step)
  claim slow >= fast

  is_bounded(leg, slow_step, slow)
  is_bounded(leg, fast_step, fast)
  product_grows(slow, slow, fast - 1, fast - 1)
}

proof fn ends_are_slowest(leg: Leg, first: Int, last: Int, step: Int) {
  require leg.is_possible(), 0 <= step < leg.steps
  require leg.has_interval(0, first), leg.has_interval(leg.steps - 1, last)
  claim leg.is_at_most(step, max(first, last))

  prove every interval: u32 {
    if leg.has_interval(step, interval) { interval <= max(first, last) }
  } by {
    if leg.has_interval(step, interval) { an_end_is_as_long(leg, first, last, step, interval) }
  }
}

proof fn an_end_is_as_long(leg: Leg, first: Int, last: Int, step: Int, interval: Int) {
  require leg.is_possible(), 0 <= step < leg.steps, leg.has_interval(step, interval)
  require leg.has_interval(0, first), leg.has_interval(leg.steps - 1, last)
  claim interval <= max(first, last)

  if step == 0 {
    interval_is_unique(leg, step, first, interval)
  } else if step == leg.steps - 1 {
    interval_is_unique(leg, step, last, interval)
  } else if leg.energy(0) <= leg.least_energy(step) {
    slower_is_longer(leg, 0, first, step, interval)
  } else {
    slower_is_longer(leg, leg.steps - 1, last, step, interval)
  }
}

// A step has only one interval, so two calls that are both right agree.
internal proof fn interval_is_unique(leg: Leg, step: Int, one: Int, other: Int) {
  require leg.is_possible(), 0 <= step < leg.steps
  require leg.has_interval(step, one), leg.has_interval(step, other)
  claim one == other

  if leg.is_corner(step) {
    longer_is_enough(leg, step, one, other - 1)
    longer_is_enough(leg, step, other, one - 1)
  }
}

internal proof fn keeps_within_more(leg: Leg, limit: Int, higher: Int) {
  require leg.keeps_within(limit), limit <= higher
  claim leg.keeps_within(higher)
}
