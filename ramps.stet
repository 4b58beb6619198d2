// Adds up the intervals of a ramp, for the proofs in textbook.stet.

// A ramp's steps are counted from its slow end, so braking is a ramp from rest that's run backward.
pub spec data Ramp { frequency: Int, start: Int, rate: Int }

// A proof has no fractions, so this stands for `steps / seconds`.
pub spec data Speed { steps: Int, seconds: Int }

pub spec fn Ramp.is_valid(self) -> Bool { @frequency >= 1 and @start >= 0 and @rate >= 1 }

pub spec fn Ramp.energy(self, step: Int) -> Int { 2 * @start * @start + @rate * (4 * step + 1) }

pub spec fn Ramp.allows(self, step: Int, speed: Speed) -> Bool {
  2 * speed.steps * speed.steps <= speed.seconds * speed.seconds * @energy(step)
}

pub spec fn Ramp.allows_interval(self, step: Int, interval: Int) -> Bool {
  @allows(step, Speed { steps: @frequency, seconds: interval })
}

// A smooth ramp falls (top - start)² / 2rate steps behind a motor that was at the top speed all
// along. Returns whether `steps` in `ticks` are that far behind, but for a quarter of a step.
pub spec fn Ramp.has_lost(self, top: Speed, steps: Int, ticks: Int) -> Bool {
  gain = top.steps - @start * top.seconds
  behind = 4 * top.steps * ticks - @frequency * top.seconds * (4 * steps - 1)
  2 * @frequency * gain * gain <= @rate * top.seconds * behind
}

// Steps that keep to a ramp and to a top speed, for long enough to reach it, lose about as much as
// a smooth ramp does.
pub proof fn loses_enough(ramp: Ramp, top: Speed, intervals: [u32]) {
  require ramp.is_valid(), ramp.allows(intervals.size, top)
  require top.seconds >= 1, top.steps >= max(ramp.frequency, ramp.start * top.seconds)
  require every step, interval in intervals {
    interval >= top.seconds and ramp.allows_interval(step, interval)
  }

  claim ramp.has_lost(top, intervals.size, intervals.sum())
  decreases intervals.size

  last = intervals.size - 1
  if intervals.is_empty() {
    starts_near(ramp, top)
  } else if ramp.allows(last, top) {
    loses_enough(ramp, top, intervals[..last])
    stays_behind(ramp, top, last, intervals[..last].sum(), intervals[last])
  } else {
    is_never_ahead(ramp, intervals)
    ends_near(ramp, top, intervals.size, intervals.sum())
  }
}

proof fn starts_near(ramp: Ramp, top: Speed) {
  require ramp.is_valid(), 0 <= ramp.start * top.seconds <= top.steps, ramp.allows(0, top)
  claim ramp.has_lost(top, 0, 0)
}

proof fn stays_behind(ramp: Ramp, top: Speed, steps: Int, ticks: Int, interval: Int) {
  require ramp.is_valid(), ramp.frequency <= top.steps, 1 <= top.seconds <= interval
  require ramp.has_lost(top, steps, ticks)
  claim ramp.has_lost(top, steps + 1, ticks + interval)

  product_grows(ramp.frequency, top.seconds, top.steps, interval)
}

// The ramp reaches the top speed within a step of here, so little is lost by joining them here.
proof fn ends_near(ramp: Ramp, top: Speed, steps: Int, ticks: Int) {
  require ramp.is_valid(), top.steps >= 1, top.seconds >= 1, steps >= 1, ticks >= 0
  require ramp.allows(steps, top), not ramp.allows(steps - 1, top), ramp.covers(steps, ticks)
  claim ramp.has_lost(top, steps, ticks)

  (frequency, speed) = (ramp.frequency, ramp.speed_after(ticks))
  (scale, top_squared) = (top.seconds * top.seconds, top.steps * top.steps)
  reached = ramp.start * ramp.start + 2 * ramp.rate * steps
  means_are_close(reached * scale, top_squared, ramp.rate * scale)

  sum = 2 * reached * scale + 2 * top_squared - ramp.rate * scale
  mul_monotonic(sum * sum, 16 * reached * scale * top_squared, frequency * frequency)
  mul_monotonic(frequency * frequency * reached, speed * speed, 16 * top_squared * scale)
  roots_keep_order(frequency * sum, 4 * top.steps * top.seconds * speed)
}

// The mean of two close numbers is at most a quarter of `gap` above their geometric mean.
proof fn means_are_close(one: Int, other: Int, gap: Int) {
  require gap >= 0, one >= 2 * gap, -gap <= 2 * (one - other) <= 3 * gap
  claim (2 * one + 2 * other - gap) * (2 * one + 2 * other - gap) <= 16 * one * other
}

// A smooth ramp's speed, times the frequency.
spec fn Ramp.speed_after(self, ticks: Int) -> Int { @start * @frequency + @rate * ticks }

// Whether a smooth ramp covers at least `steps` in `ticks`, by v² = u² + 2ax.
spec fn Ramp.covers(self, steps: Int, ticks: Int) -> Bool {
  speed = @speed_after(ticks)
  @frequency * @frequency * (@start * @start + 2 * @rate * steps) <= speed * speed
}

proof fn is_never_ahead(ramp: Ramp, intervals: [u32]) {
  require ramp.is_valid()
  require every step, interval in intervals { ramp.allows_interval(step, interval) }
  claim ramp.covers(intervals.size, intervals.sum())
  decreases intervals.size

  if not intervals.is_empty() {
    last = intervals.size - 1
    is_never_ahead(ramp, intervals[..last])
    covers_one_more(ramp, last, intervals[..last].sum(), intervals[last])
  }
}

proof fn covers_one_more(ramp: Ramp, steps: Int, ticks: Int, interval: Int) {
  require ramp.is_valid(), ticks >= 0, interval >= 0
  require ramp.covers(steps, ticks), ramp.allows_interval(steps, interval)
  claim ramp.covers(steps + 1, ticks + interval)

  (step, speed) = (ramp.frequency * ramp.frequency, ramp.speed_after(ticks))
  mul_monotonic(2 * step, interval * interval * ramp.energy(steps), step)
  goes_far_enough(step, speed * interval, ramp.rate * interval * interval)
  mul_monotonic(2 * step, 2 * speed * interval + ramp.rate * interval * interval, ramp.rate)
}

// In an interval, a smooth ramp travels `coasting + gained / 2`.
proof fn goes_far_enough(step: Int, coasting: Int, gained: Int) {
  require step >= 1, coasting >= 0, gained >= 0
  require 2 * step * step <= 2 * coasting * coasting + gained * step
  claim 2 * step <= 2 * coasting + gained
}

// Whether an interval is at most a tick longer than the ramp's own.
pub spec fn Ramp.is_followed(self, step: Int, interval: Int) -> Bool {
  interval >= 1 and (interval - 1) * (interval - 1) * @energy(step) <= 2 * @frequency * @frequency
}

// A ramp's time in thirds of a tick, less a tick for each step and a third of the first step.
pub spec fn trimmed_time(intervals: [u32]) -> Int {
  if intervals.is_empty() { 0 } else { 3 * (intervals.sum() - intervals.size) - (intervals[0] - 1) }
}

// Whether a smooth ramp covers at most this many quarters of a step in this many thirds of a tick.
pub spec fn Ramp.covers_at_most(self, quarters: Int, thirds: Int) -> Bool {
  speed = 3 * @frequency * @start + @rate * thirds
  thirds >= 0
    and 2 * speed * speed <= 9 * @frequency * @frequency * (2 * @start * @start + @rate * quarters)
}

// With its time trimmed, a ramp stays a quarter of a step ahead of a smooth one. That margin lets
// each step be compared with the stretch of the smooth ramp whose middle has the same speed.
pub proof fn keeps_up(ramp: Ramp, intervals: [u32]) {
  require ramp.is_valid()
  require every step, interval in intervals { ramp.is_followed(step, interval) }
  claim ramp.covers_at_most(max(4 * intervals.size - 1, 0), trimmed_time(intervals))
  decreases intervals.size

  last = intervals.size - 1
  if last == 0 {
    first_step_keeps_up(ramp, intervals[0])
  } else if last > 0 {
    keeps_up(ramp, intervals[..last])
    next_step_keeps_up(ramp, last, trimmed_time(intervals[..last]), intervals[last])
  }
}

proof fn first_step_keeps_up(ramp: Ramp, interval: Int) {
  require ramp.is_valid(), ramp.is_followed(0, interval)
  claim ramp.covers_at_most(3, 2 * (interval - 1))

  (frequency, time) = (ramp.frequency, interval - 1)
  square_is_nonnegative(4 * ramp.start * time - 3 * frequency)
}

proof fn next_step_keeps_up(ramp: Ramp, step: Int, thirds: Int, interval: Int) {
  require ramp.is_valid(),
    ramp.covers_at_most(4 * step - 1, thirds),
    ramp.is_followed(step, interval)
  claim ramp.covers_at_most(4 * step + 3, thirds + 3 * (interval - 1))

  (length, time) = (9 * ramp.frequency * ramp.frequency, 3 * (interval - 1))
  speed = 3 * ramp.frequency * ramp.start + ramp.rate * thirds
  square_is_nonnegative(length - speed * time)
  mul_monotonic(2 * speed * speed, length * (ramp.energy(step) - 2 * ramp.rate), time * time)
  cancel(2 * speed * time + ramp.rate * time * time, 2 * length, length)
}

// A smooth ramp is never further behind a motor at any steady speed than when it reaches that
// speed.
pub proof fn loses_at_most(ramp: Ramp, steps: Int, thirds: Int, top: Int) {
  require ramp.is_valid(), ramp.covers_at_most(4 * steps, thirds)
  claim 2 * ramp.rate * top * thirds
    <= 3 * ramp.frequency * ((top - ramp.start) * (top - ramp.start) + 2 * ramp.rate * steps)

  per_second = 3 * ramp.frequency
  square_is_nonnegative(per_second * (top - ramp.start) - ramp.rate * thirds)
}

pub proof fn cancel(less: Int, more: Int, factor: Int) {
  require factor >= 1, less * factor <= more * factor
  claim less <= more
}

pub proof fn square_is_nonnegative(number: Int) { claim number * number >= 0 }

pub proof fn roots_keep_order(less: Int, more: Int) {
  require more >= 0, less * less <= more * more
  claim less <= more
}
