// Adds up the intervals of a ramp, for the proofs in textbook.stet.

// A ramp's steps are counted from its slow end, so braking is a ramp from rest that's run backward.
pub spec data Ramp { frequency: Int, start: Int, rate: Int }

pub spec fn Ramp.is_valid(self) -> Bool { @frequency >= 1 and @start >= 0 and @rate >= 1 }

pub spec fn Ramp.energy(self, step: Int) -> Int { 2 * @start * @start + @rate * (4 * step + 1) }

pub spec fn Ramp.allows_interval(self, step: Int, interval: Int) -> Bool {
  2 * @frequency * @frequency <= interval * interval * @energy(step)
}

// A smooth ramp's speed, times the frequency.
pub spec fn Ramp.speed_after(self, ticks: Int) -> Int { @start * @frequency + @rate * ticks }

// Whether a smooth ramp covers at least `steps` in `ticks`, by v² = u² + 2ax.
pub spec fn Ramp.covers(self, steps: Int, ticks: Int) -> Bool {
  speed = @speed_after(ticks)
  @frequency * @frequency * (@start * @start + 2 * @rate * steps) <= speed * speed
}

pub proof fn is_never_ahead(ramp: Ramp, intervals: [u32]) {
  require ramp.is_valid()
  require every step, interval in intervals { ramp.allows_interval(step, interval) }
  claim ramp.covers(intervals.size, intervals.sum())
  decreases intervals.size

  if not intervals.is_empty() {
    last = intervals.size - 1
    is_never_ahead(ramp, intervals[..last])
    covers_one_more(ramp, last, intervals[..last].sum(), intervals[last])
  }
}

proof fn covers_one_more(ramp: Ramp, steps: Int, ticks: Int, interval: Int) {
  require ramp.is_valid(), ticks >= 0, interval >= 0
  require ramp.covers(steps, ticks), ramp.allows_interval(steps, interval)
  claim ramp.covers(steps + 1, ticks + interval)

  (step, speed) = (ramp.frequency * ramp.frequency, ramp.speed_after(ticks))
  mul_monotonic(2 * step, interval * interval * ramp.energy(steps), step)
  goes_far_enough(step, speed * interval, ramp.rate * interval * interval)
}

// In an interval, a smooth ramp travels `coasting + gained / 2`.
proof fn goes_far_enough(step: Int, coasting: Int, gained: Int) {
  require step >= 1, coasting >= 0, gained >= 0
  require 2 * step * step <= 2 * coasting * coasting + gained * step
  claim 2 * step <= 2 * coasting + gained
}

// Whether an interval is at most a tick longer than the ramp's own.
pub spec fn Ramp.is_followed(self, step: Int, interval: Int) -> Bool {
  interval >= 1 and (interval - 1) * (interval - 1) * @energy(step) <= 2 * @frequency * @frequency
}

// A ramp's time in thirds of a tick, less a tick for each step and a third of the first step.
pub spec fn trimmed_time(intervals: [u32]) -> Int {
  if intervals.is_empty() { 0 } else { 3 * (intervals.sum() - intervals.size) - (intervals[0] - 1) }
}

// Whether a smooth ramp covers at most this many quarters of a step in this many thirds of a tick.
pub spec fn Ramp.covers_at_most(self, quarters: Int, thirds: Int) -> Bool {
  speed = 3 * @frequency * @start + @rate * thirds
  thirds >= 0
    and 2 * speed * speed <= 9 * @frequency * @frequency * (2 * @start * @start + @rate * quarters)
}

// With its time trimmed, a ramp stays a quarter of a step ahead of a smooth one. That margin lets
// each step be compared with the stretch of the smooth ramp whose middle has the same speed.
pub proof fn keeps_up(ramp: Ramp, intervals: [u32]) {
  require ramp.is_valid()
  require every step, interval in intervals { ramp.is_followed(step, interval) }
  claim ramp.covers_at_most(max(4 * intervals.size - 1, 0), trimmed_time(intervals))
  decreases intervals.size

  last = intervals.size - 1
  if last == 0 {
    first_step_keeps_up(ramp, intervals[0])
  } else if last > 0 {
    keeps_up(ramp, intervals[..last])
    next_step_keeps_up(ramp, last, trimmed_time(intervals[..last]), intervals[last])
  }
}

proof fn first_step_keeps_up(ramp: Ramp, interval: Int) {
  require ramp.is_valid(), ramp.is_followed(0, interval)
  claim ramp.covers_at_most(3, 2 * (interval - 1))

  (frequency, time) = (ramp.frequency, interval - 1)
  square_is_nonnegative(4 * ramp.start * time - 3 * frequency)
}

proof fn next_step_keeps_up(ramp: Ramp, step: Int, thirds: Int, interval: Int) {
  require ramp.is_valid(),
    ramp.covers_at_most(4 * step - 1, thirds),
    ramp.is_followed(step, interval)
  claim ramp.covers_at_most(4 * step + 3, thirds + 3 * (interval - 1))

  (length, time) = (9 * ramp.frequency * ramp.frequency, 3 * (interval - 1))
  speed = 3 * ramp.frequency * ramp.start + ramp.rate * thirds
  square_is_nonnegative(length - speed * time)
  mul_monotonic(2 * speed * speed, length * (ramp.energy(step) - 2 * ramp.rate), time * time)
  cancel(2 * speed * time + ramp.rate * time * time, 2 * length, length)
}

// Whether a motor at the top speed covers at most one step in this many thirds of a tick.
pub spec fn Ramp.is_level(self, top_energy: Int, thirds: Int) -> Bool {
  thirds * thirds * top_energy <= 18 * @frequency * @frequency
}

// Whether an interval is at most a tick longer than the one for its slow end's speed.
pub spec fn Ramp.is_nearly_followed(self, step: Int, interval: Int) -> Bool {
  interval >= 1
    and (interval - 1) * (interval - 1) * (@energy(step) - @rate) <= 2 * @frequency * @frequency
}

// A ramp's last step may be a corner, which uses up the quarter of a step.
pub proof fn corner_keeps_up(ramp: Ramp, intervals: [u32]) {
  require ramp.is_valid(), intervals.size >= 2
  require every step in 0..intervals.size - 1 { ramp.is_followed(step, intervals[step]) }
  require ramp.is_nearly_followed(intervals.size - 1, intervals[intervals.size - 1])
  claim ramp.covers_at_most(4 * intervals.size, trimmed_time(intervals))

  last = intervals.size - 1
  keeps_up(ramp, intervals[..last])
  level_step_keeps_up(
    ramp,
    last,
    trimmed_time(intervals[..last]),
    ramp.energy(last) - ramp.rate,
    3 * (intervals[last] - 1),
  )
}

pub proof fn level_step_keeps_up(ramp: Ramp, step: Int, thirds: Int, energy: Int, time: Int) {
  require ramp.is_valid(), step >= 1, ramp.covers_at_most(4 * step - 1, thirds), time >= 0
  require energy >= ramp.energy(step) - ramp.rate, ramp.is_level(energy, time)
  claim ramp.covers_at_most(4 * step + 4, thirds + time)

  length = 9 * ramp.frequency * ramp.frequency
  speed = 3 * ramp.frequency * ramp.start + ramp.rate * thirds
  mul_monotonic(1, step, ramp.rate)
  mul_monotonic(4 * ramp.rate, energy, time * time)
  square_is_nonnegative(length - speed * time)
  mul_monotonic(2 * speed * speed, length * energy, time * time)
  mul_monotonic(time * time * energy, 2 * length, length)
  cancel(speed * time, length, length)
}

pub proof fn first_corner_keeps_up(ramp: Ramp, thirds: Int) {
  require ramp.is_valid(), thirds >= 0
  require 2 * thirds * thirds * ramp.energy(0) <= 27 * ramp.frequency * ramp.frequency
  claim ramp.covers_at_most(4, thirds)

  square_is_nonnegative(2 * ramp.start * thirds - 3 * ramp.frequency)
  mul_monotonic(
    12 * ramp.frequency * ramp.start * thirds + 2 * ramp.rate * thirds * thirds,
    36 * ramp.frequency * ramp.frequency,
    ramp.rate,
  )
}

// A smooth ramp is never further behind a motor at any steady speed than when it reaches that
// speed.
pub proof fn loses_at_most(ramp: Ramp, steps: Int, thirds: Int, top: Int) {
  require ramp.is_valid(), ramp.covers_at_most(4 * steps, thirds)
  claim 2 * ramp.rate * top * thirds
    <= 3 * ramp.frequency * ((top - ramp.start) * (top - ramp.start) + 2 * ramp.rate * steps)

  per_second = 3 * ramp.frequency
  square_is_nonnegative(per_second * (top - ramp.start) - ramp.rate * thirds)
}

pub proof fn cancel(less: Int, more: Int, factor: Int) {
  require factor >= 1, less * factor <= more * factor
  claim less <= more
}

pub proof fn square_is_nonnegative(number: Int) { claim number * number >= 0 }
