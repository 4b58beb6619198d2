// Adds up the intervals of a ramp, for the two bounds on a move's time.
import ./arithmetic

// A ramp's steps are counted from its slow end, so braking is a ramp that's run backward. The speed
// at that end is a square root, so a smooth ramp starts from the fraction `start / scale` instead.
pub spec data Ramp { frequency: Int, start_squared: Int, rate: Int, start: Int, scale: Int }

pub spec fn Ramp.is_valid(self) -> Bool {
  @frequency >= 1 and @start_squared >= 0 and @rate >= 1 and @start >= 0 and @scale >= 1
}

pub spec fn Ramp.is_rounded_up(self) -> Bool {
  @is_valid() and @start * @start >= @scale * @scale * @start_squared
}

pub spec fn Ramp.is_rounded_down(self) -> Bool {
  @is_valid() and @start * @start <= @scale * @scale * @start_squared
}

pub spec fn Ramp.energy(self, step: Int) -> Int { 2 * @start_squared + @rate * (4 * step + 1) }

pub spec fn Ramp.allows_interval(self, step: Int, interval: Int) -> Bool {
  2 * @frequency * @frequency <= interval * interval * @energy(step)
}

// A smooth ramp's speed after `time / per_second` seconds, times `per_second` and the scale.
pub spec fn Ramp.speed_after(self, time: Int, per_second: Int) -> Int {
  @start * per_second + @rate * @scale * time
}

// Whether a smooth ramp covers at least `steps` in `ticks`, by v² = u² + 2ax.
pub spec fn Ramp.covers(self, steps: Int, ticks: Int) -> Bool {
  (speed, unit) = (@speed_after(ticks, @frequency), @frequency * @scale)
  unit * unit * (@start_squared + 2 * @rate * steps) <= speed * speed
}

pub proof fn is_never_ahead(ramp: Ramp, intervals: [u32]) {
  require ramp.is_rounded_up()
  require every step, interval in intervals { ramp.allows_interval(step, interval) }
  claim ramp.covers(intervals.size, intervals.sum())
  decreases intervals.size

  if not intervals.is_empty() {
    last = intervals.size - 1
    is_never_ahead(ramp, intervals[..last])
    covers_one_more(ramp, last, intervals[..last].sum(), intervals[last])
  }
}

proof fn covers_one_more(ramp: Ramp, steps: Int, ticks: Int, interval: Int) {
  require ramp.is_valid(), ticks >= 0, interval >= 0
  require ramp.covers(steps, ticks), ramp.allows_interval(steps, interval)
  claim ramp.covers(steps + 1, ticks + interval)

  gains_enough(
    ramp.frequency * ramp.scale * ramp.frequency * ramp.scale,
    ramp.start_squared + 2 * ramp.rate * steps,
    ramp.rate,
    ramp.speed_after(ticks, ramp.frequency),
    ramp.scale * interval,
  )
}

proof fn gains_enough(step: Int, squared: Int, rate: Int, speed: Int, time: Int) {
  require step >= 1, rate >= 1, speed >= 0, time >= 0
  require step * squared <= speed * speed, 2 * step <= time * time * (2 * squared + rate)
  claim step * (squared + 2 * rate) <= (speed + rate * time) * (speed + rate * time)

  goes_far_enough(step, speed * time, rate * time * time)
}

// In an interval, a smooth ramp travels `coasting + gained / 2`.
proof fn goes_far_enough(step: Int, coasting: Int, gained: Int) {
  require step >= 1, coasting >= 0, gained >= 0
  require 2 * step * step <= 2 * coasting * coasting + gained * step
  claim 2 * step <= 2 * coasting + gained
}

// Whether an interval is at most a tick longer than the ramp's own.
pub spec fn Ramp.is_followed(self, step: Int, interval: Int) -> Bool {
  interval >= 1 and (interval - 1) * (interval - 1) * @energy(step) <= 2 * @frequency * @frequency
}

// A ramp's time in thirds of a tick, less a tick for each step and a third of the first step.
pub spec fn trimmed_time(intervals: [u32]) -> Int {
  if intervals.is_empty() { 0 } else { 3 * (intervals.sum() - intervals.size) - (intervals[0] - 1) }
}

// Whether a smooth ramp covers at most this many quarters of a step in this many thirds of a tick.
pub spec fn Ramp.covers_at_most(self, quarters: Int, thirds: Int) -> Bool {
  (speed, unit) = (@speed_after(thirds, 3 * @frequency), 3 * @frequency * @scale)
  thirds >= 0 and 2 * speed * speed <= unit * unit * (2 * @start_squared + @rate * quarters)
}

pub proof fn starts_in_place(ramp: Ramp) {
  require ramp.is_rounded_down()
  claim ramp.covers_at_most(0, 0)
}

// In `time` more thirds, a smooth ramp covers at most `more` quarters. Of the two conditions, the
// first is close for a step at speed, and the second for a step from rest.
proof fn goes_on(ramp: Ramp, quarters: Int, thirds: Int, more: Int, time: Int) {
  require ramp.is_valid(), ramp.covers_at_most(quarters, thirds), time >= 0
  require is_short(
    9 * ramp.frequency * ramp.frequency,
    2 * ramp.start_squared + ramp.rate * quarters,
    ramp.rate,
    more,
    time,
  )
  claim ramp.covers_at_most(quarters + more, thirds + time)

  (length, energy) =
    (9 * ramp.frequency * ramp.frequency, 2 * ramp.start_squared + ramp.rate * quarters)
  gains_little(
    length * ramp.scale * ramp.scale,
    energy,
    ramp.rate,
    more,
    ramp.scale * time,
    ramp.speed_after(thirds, 3 * ramp.frequency),
  )
}

spec fn is_short(length: Int, energy: Int, rate: Int, more: Int, time: Int) -> Bool {
  (energy + 2 * rate) * time * time <= (more - 2) * length
    or 2 * (energy + rate) * time * time <= (more - 1) * length
}

proof fn gains_little(length: Int, energy: Int, rate: Int, more: Int, time: Int, speed: Int) {
  require length >= 1, rate >= 1, 2 * speed * speed <= length * energy
  require is_short(length, energy, rate, more, time)
  claim 2 * (speed + rate * time) * (speed + rate * time) <= length * (energy + rate * more)

  mul_monotonic(2 * speed * speed, length * energy, time * time)
  arithmetic.square_is_nonnegative(length - speed * time)
  arithmetic.cancel(4 * speed * time, 2 * length + energy * time * time, length)
  arithmetic.cancel(4 * speed * time, length + 2 * energy * time * time, length)
}

// With its time trimmed, a ramp stays a quarter of a step ahead of a smooth one. That margin lets
// each step be compared with the stretch of the smooth ramp whose middle has the same speed.
pub proof fn keeps_up(ramp: Ramp, intervals: [u32]) {
  require ramp.is_rounded_down()
  require every step, interval in intervals { ramp.is_followed(step, interval) }
  claim ramp.covers_at_most(max(4 * intervals.size - 1, 0), trimmed_time(intervals))
  decreases intervals.size

  last = intervals.size - 1
  if last == 0 {
    goes_on(ramp, 0, 0, 3, 2 * (intervals[0] - 1))
  } else if last > 0 {
    keeps_up(ramp, intervals[..last])
    goes_on(ramp, 4 * last - 1, trimmed_time(intervals[..last]), 4, 3 * (intervals[last] - 1))
  }
}

// Whether a motor at the top speed covers at most one step in this many thirds of a tick.
pub spec fn Ramp.is_level(self, top_energy: Int, thirds: Int) -> Bool {
  thirds * thirds * top_energy <= 18 * @frequency * @frequency
}

// Whether an interval is at most a tick longer than the one for its slow end's speed.
pub spec fn Ramp.is_nearly_followed(self, step: Int, interval: Int) -> Bool {
  interval >= 1
    and (interval - 1) * (interval - 1) * (@energy(step) - @rate) <= 2 * @frequency * @frequency
}

// A ramp's last step may be a corner, which uses up the quarter of a step.
pub proof fn corner_keeps_up(ramp: Ramp, intervals: [u32]) {
  require ramp.is_rounded_down(), intervals.size >= 2
  require every step in 0..intervals.size - 1 { ramp.is_followed(step, intervals[step]) }
  require ramp.is_nearly_followed(intervals.size - 1, intervals[intervals.size - 1])
  claim ramp.covers_at_most(4 * intervals.size, trimmed_time(intervals))

  last = intervals.size - 1
  keeps_up(ramp, intervals[..last])
  level_step_keeps_up(
    ramp,
    last,
    trimmed_time(intervals[..last]),
    ramp.energy(last) - ramp.rate,
    3 * (intervals[last] - 1),
  )
}

pub proof fn level_step_keeps_up(ramp: Ramp, step: Int, thirds: Int, energy: Int, time: Int) {
  require ramp.is_valid(), step >= 1, ramp.covers_at_most(4 * step - 1, thirds), time >= 0
  require energy >= ramp.energy(step) - ramp.rate, ramp.is_level(energy, time)
  claim ramp.covers_at_most(4 * step + 4, thirds + time)

  goes_on(ramp, 4 * step - 1, thirds, 5, time)
}

pub proof fn first_corner_keeps_up(ramp: Ramp, thirds: Int) {
  require ramp.is_rounded_down(), thirds >= 0
  require 2 * thirds * thirds * ramp.energy(0) <= 27 * ramp.frequency * ramp.frequency
  claim ramp.covers_at_most(4, thirds)

  goes_on(ramp, 0, 0, 4, thirds)
}

// A smooth ramp is never further behind a motor at any steady speed than when it reaches that
// speed.
pub proof fn loses_at_most(ramp: Ramp, steps: Int, thirds: Int, top: Int) {
  require ramp.is_valid(), ramp.covers_at_most(4 * steps, thirds)
  claim 2 * top * ramp.speed_after(thirds, 3 * ramp.frequency)
    <= 3 * ramp.frequency * ramp.scale * (top * top + ramp.start_squared + 2 * ramp.rate * steps)

  arithmetic.product_is_below_mean(
    top,
    ramp.speed_after(thirds, 3 * ramp.frequency),
    3 * ramp.frequency * ramp.scale,
    ramp.start_squared + 2 * ramp.rate * steps,
  )
}
