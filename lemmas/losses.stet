// Bounds a corner's time from both sides.
import ../corners
import ./arithmetic

// Whether `time` at the top speed covers `distance`. The speed is a square root, so both sides are
// squared. Multiplying both by the same number changes nothing, which does for fractions.
pub spec fn travels(top_energy: Int, time: Int, distance: Int) -> Bool {
  time >= 0 and distance >= 0 and 2 * distance * distance <= top_energy * time * time
}

pub proof fn travels_add(top: Int, time: Int, distance: Int, more_time: Int, more_distance: Int) {
  require top >= 1, travels(top, time, distance), travels(top, more_time, more_distance)
  claim travels(top, time + more_time, distance + more_distance)

  product_grows(
    2 * distance * distance,
    2 * more_distance * more_distance,
    top * time * time,
    top * more_time * more_time,
  )

  arithmetic.roots_keep_order(2 * distance * more_distance, top * time * more_time)
}

pub proof fn travels_scale(top: Int, time: Int, distance: Int, factor: Int) {
  require travels(top, time, distance), factor >= 0
  claim travels(top, factor * time, factor * distance)
}

pub proof fn travels_cancel(top: Int, time: Int, distance: Int, factor: Int) {
  require travels(top, factor * time, factor * distance), factor >= 1
  claim travels(top, time, distance)
}

// The part of a ramp that's inside a corner, from `energy` up to `top`.
pub spec data Stretch { top: Int, energy: Int, rate: Int }

pub spec fn Stretch.is_valid(self) -> Bool { @top >= 1 and @energy >= 0 and @rate >= 1 }

pub spec fn Stretch.gap(self) -> Int { max(@top - @energy, 0) }

pub spec fn Stretch.length(self, frequency: Int) -> Int {
  corners.lost_length(frequency, @top, @energy, @rate)
}

// Whether the stretch is given time to lose `lost / scale` steps.
pub spec fn Stretch.allows(self, lost: Int, scale: Int) -> Bool {
  lost >= 0 and 4 * lost * @rate * (@top + 3 * @energy) <= scale * @gap() * @gap()
}

pub spec fn share_a_step(up: Stretch, down: Stretch) -> Bool {
  up.is_valid()
    and down.is_valid()
    and up.top == down.top
    and down.rate * up.gap() + up.rate * down.gap() <= 4 * up.rate * down.rate
}

proof fn length_is_rounded_up(stretch: Stretch, frequency: Int) {
  require stretch.is_valid(), frequency >= 1
  claim stretch.length(frequency) >= 0
  claim (stretch.length(frequency) - 1) * stretch.rate * (stretch.top + 3 * stretch.energy)
    < 16 * frequency * stretch.gap() * stretch.gap()
  claim stretch.length(frequency) * stretch.rate * (stretch.top + 3 * stretch.energy)
    >= 16 * frequency * stretch.gap() * stretch.gap()
}

pub proof fn length_is_enough(stretch: Stretch, frequency: Int, lost: Int, scale: Int) {
  require stretch.is_valid(), frequency >= 1, scale >= 1, stretch.allows(lost, scale)
  claim 64 * frequency * lost <= scale * stretch.length(frequency)

  (divisor, gap) = (stretch.rate * (stretch.top + 3 * stretch.energy), stretch.gap())
  length_is_rounded_up(stretch, frequency)
  mul_monotonic(16 * frequency * gap * gap, stretch.length(frequency) * divisor, scale)
}

pub proof fn covering_is_enough(top: Int, ticks: Int, length: Int, scale: Int, distance: Int) {
  require ticks >= 0, scale >= 0, corners.covers(ticks, top, length)
  require 0 <= 64 * distance <= scale * length
  claim travels(top, scale * ticks, distance)

  product_grows(64 * distance, 64 * distance, scale * length, scale * length)
}

// A corner that's taken at its slow end's speed has time for both of its losses.
pub proof fn slow_end_is_enough(
  up: Stretch,
  down: Stretch,
  up_lost: Int,
  down_lost: Int,
  scale: Int,
) {
  require share_a_step(up, down), min(up.energy, down.energy) <= up.top, scale >= 1
  require up.allows(up_lost, scale), down.allows(down_lost, scale)
  claim (scale + up_lost + down_lost) * (scale + up_lost + down_lost) * min(up.energy, down.energy)
    <= scale * scale * up.top

  (top, slow) = (up.top, min(up.energy, down.energy))
  (weight, most) = (top + 3 * slow, scale * (top - slow))
  shares_add_up(up, down, up_lost * weight, down_lost * weight, most)
}

// Each stretch has a share of the step, and gets at most that share of `whole`.
pub proof fn shares_add_up(up: Stretch, down: Stretch, up_part: Int, down_part: Int, whole: Int) {
  require share_a_step(up, down), whole >= 0
  require 4 * up.rate * up_part <= whole * up.gap(), 4 * down.rate * down_part <= whole * down.gap()
  claim up_part + down_part <= whole

  mul_monotonic(4 * up.rate * up_part, whole * up.gap(), down.rate)
}

// The estimate in `lost_length` takes the product of the two speeds as a little less than it is.
pub proof fn estimate_is_safe(top: Int, energy: Int, frequency: Int, speed: Int) {
  require 0 <= energy <= top, frequency >= 1, speed >= 0
  require frequency * frequency * energy <= 2 * speed * speed
  claim travels(top, 2 * (top + 3 * energy) * speed, frequency * energy * (3 * top + energy))

  (weight, other) = (top + 3 * energy, 3 * top + energy)

  // The two sides here differ by the cube of the gap.
  mul_monotonic(energy * other * other, top * weight * weight, frequency * frequency * energy)
}

// The rest of this file bounds a corner's time from above.

pub proof fn length_is_at_most_two_steps(up: Stretch, down: Stretch, frequency: Int) {
  require share_a_step(up, down), frequency >= 1
  claim 0 <= up.length(frequency) + down.length(frequency) <= 64 * frequency + 2

  length_is_at_most(up, frequency, 1, 1)
  length_is_at_most(down, frequency, 1, 1)
}

// A stretch loses at most `over / under` of its own length.
pub proof fn length_is_at_most(stretch: Stretch, frequency: Int, over: Int, under: Int) {
  require stretch.is_valid(), frequency >= 1, over >= 0, under >= 1
  require under * stretch.gap() <= over * (stretch.top + 3 * stretch.energy)
  claim stretch.length(frequency) >= 0
  claim under * stretch.rate * (stretch.length(frequency) - 1)
    <= 16 * frequency * over * stretch.gap()

  length_is_rounded_up(stretch, frequency)
}

// A move's first or last step is `near` that end's ramp. If it's over one and a half steps long,
// then that ramp takes up much of it.
pub proof fn long_end_is_mostly_ramp(near: Stretch, far: Stretch, frequency: Int, length: Int) {
  require share_a_step(near, far), far.energy >= 4 * far.rate, frequency >= 1
  require length == 64 * frequency + near.length(frequency) + far.length(frequency)
  require length > 96 * frequency, far.gap() <= 4 * far.rate, near.energy <= near.top
  claim length * length * (near.energy + near.rate) <= 6912 * frequency * frequency * near.top

  gap = near.gap()
  length_is_at_most_two_steps(near, far, frequency)
  length_is_at_most(far, frequency, 1, 5)
  if 12 * near.energy > 5 * gap {
    // The corner would then be at most 1⅜ steps long, so this can't happen.
    length_is_at_most(near, frequency, 3, 8)
  } else {
    length_is_at_most(near, frequency, 2 * gap - 3 * near.energy, 2 * gap)
    top_is_high(near.top, near.energy, near.rate, frequency, length)
  }
}

// The numbers are for 64ths of a step. The claim is that the corner's time, squared, is at most
// 27/16 of what the ramp alone would give it.
proof fn top_is_high(top: Int, energy: Int, rate: Int, frequency: Int, length: Int) {
  require energy >= 0, rate >= 0, frequency >= 1, 96 * frequency <= length <= 130 * frequency
  require rate * (5 * length - 394 * frequency) + 184 * frequency * energy <= 64 * frequency * top
  claim length * length * (energy + rate) <= 6912 * frequency * frequency * top

  mul_monotonic(length * length, 108 * frequency * (5 * length - 394 * frequency), rate)
}
