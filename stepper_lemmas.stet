// The lemmas about a single step's interval.
part of stepper

internal spec fn Move.stretch_up(self, step: Int) -> Stretch {
  Stretch { top: @top_energy(), energy: @entry_energy(step), rate: @acceleration }
}

internal spec fn Move.stretch_down(self, step: Int) -> Stretch {
  Stretch { top: @top_energy(), energy: @exit_energy(step), rate: @deceleration }
}

// The top speed is reached within a corner, whose two ramps don't overlap.
internal proof fn top_is_in_corner(move: Move, step: Int) {
  require move.is_possible(), 0 <= step < move.steps, move.is_corner(step)
  claim 2 <= move.top_energy() <= move.cruise_energy()
  claim move.top_energy()
    >= min(max(move.entry_energy(step), move.exit_energy(step)), move.cruise_energy())
  claim move.top_energy() <= min(move.entry_energy(step + 1), move.exit_energy(step - 1))
  claim losses.share_a_step(move.stretch_up(step), move.stretch_down(step))

  (entry, exit) = (move.entry_energy(step), move.exit_energy(step))
  (up, down) = (move.acceleration, move.deceleration)
  crossing = move.crossing() / (up + down)
  top_is_between(entry, up, exit, down, move.cruise_energy(), crossing)
  gaps_fit(move.stretch_up(step), move.stretch_down(step))
}

proof fn gaps_fit(up: Stretch, down: Stretch) {
  require up.is_valid(), down.is_valid(), up.top == down.top
  require up.top <= min(up.energy + 4 * up.rate, down.energy + 4 * down.rate)
  require down.rate * (up.top - up.energy) + up.rate * (up.top - down.energy)
    <= 4 * up.rate * down.rate
  claim losses.share_a_step(up, down)
}

proof fn top_is_between(entry: Int, up: Int, exit: Int, down: Int, cruise: Int, crossing: Int) {
  require entry >= 0, exit >= 0, up >= 1, down >= 1
  require entry + 4 * up > min(exit, cruise), exit + 4 * down > min(entry, cruise)
  require crossing == (down * entry + up * exit + 4 * up * down) / (up + down)
  claim crossing >= 2 and crossing >= min(max(entry, exit), cruise)
  claim min(crossing, cruise) <= min(entry + 4 * up, exit + 4 * down)
  claim down * (min(crossing, cruise) - entry) + up * (min(crossing, cruise) - exit)
    <= 4 * up * down
}

proof fn corner_takes_both(move: Move, step: Int, plain: Int, ramped: Int, slowest: Int) {
  require move.is_possible(), 0 <= step < move.steps, move.is_corner(step)
  require ticks.is_interval(plain, move.tick_energy(), move.energy(step))
  require corners.is_interval(ramped, move.top_energy(), move.corner_length(step))
  require ticks.is_interval(slowest, move.tick_energy(), move.slow_end_energy(step))
    or (move.slow_end_energy(step) == 0 and slowest >= ramped)
  claim move.has_corner_interval(step, max(plain, min(ramped, slowest)))

  interval = max(plain, min(ramped, slowest))
  longer_is_enough(move, step, plain, interval)
  longer_is_enough(move, step, ramped, interval)
  longer_is_enough(move, step, slowest, interval)
  longer_is_enough(move, step, interval - 1, ramped - 1)
  longer_is_enough(move, step, interval - 1, slowest - 1)
}

proof fn longer_is_enough(move: Move, step: Int, short: Int, long: Int) {
  require move.is_possible(), 0 <= step < move.steps, move.is_corner(step), short >= 0
  claim if short <= long and move.keeps_to(move.energy(step), short) {
    move.keeps_to(move.energy(step), long)
  }

  claim if short <= long and move.keeps_to(move.slow_end_energy(step), short) {
    move.keeps_to(move.slow_end_energy(step), long)
  }

  claim if short <= long and corners.covers(short, move.top_energy(), move.corner_length(step)) {
    corners.covers(long, move.top_energy(), move.corner_length(step))
  }
}

// Most proofs need no more than this to be known of an interval.
internal proof fn is_bounded(move: Move, step: Int, interval: Int) {
  require move.is_possible(), 0 <= step < move.steps, move.has_interval(step, interval)
  claim interval >= 1 and move.keeps_to(move.energy(step), interval)
  claim not move.keeps_to(move.least_energy(step), interval - 1)

  if move.is_corner(step) {
    mul_monotonic(move.slow_end_energy(step), move.energy(step), (interval - 1) * (interval - 1))
  }
}

internal proof fn slower_is_longer(
  move: Move,
  slow_step: Int,
  slow: Int,
  fast_step: Int,
  fast: Int,
) {
  require move.is_possible(), 0 <= slow_step < move.steps, 0 <= fast_step < move.steps
  require move.has_interval(slow_step, slow), move.has_interval(fast_step, fast)
  require move.energy(slow_step) <= move.least_energy(fast_step)
  claim slow >= fast

  is_bounded(move, slow_step, slow)
  is_bounded(move, fast_step, fast)
  product_grows(slow, slow, fast - 1, fast - 1)
}

proof fn ends_are_slowest(move: Move, first: Int, last: Int, step: Int) {
  require move.is_possible(), 0 <= step < move.steps
  require move.has_interval(0, first), move.has_interval(move.steps - 1, last)
  claim move.is_at_most(step, max(first, last))

  prove every interval: u32 {
    if move.has_interval(step, interval) { interval <= max(first, last) }
  } by {
    if move.has_interval(step, interval) { an_end_is_as_long(move, first, last, step, interval) }
  }
}

proof fn an_end_is_as_long(move: Move, first: Int, last: Int, step: Int, interval: Int) {
  require move.is_possible(), 0 <= step < move.steps, move.has_interval(step, interval)
  require move.has_interval(0, first), move.has_interval(move.steps - 1, last)
  claim interval <= max(first, last)

  if step == 0 {
    interval_is_unique(move, step, first, interval)
  } else if step == move.steps - 1 {
    interval_is_unique(move, step, last, interval)
  } else if move.energy(0) <= move.least_energy(step) {
    slower_is_longer(move, 0, first, step, interval)
  } else {
    slower_is_longer(move, move.steps - 1, last, step, interval)
  }
}

// A step has only one interval, so two calls that are both right agree.
internal proof fn interval_is_unique(move: Move, step: Int, one: Int, other: Int) {
  require move.is_possible(), 0 <= step < move.steps
  require move.has_interval(step, one), move.has_interval(step, other)
  claim one == other

  if move.is_corner(step) {
    longer_is_enough(move, step, one, other - 1)
    longer_is_enough(move, step, other, one - 1)
  }
}
