// Shows that the motor can speed up again after a corner. That never happens within a move, but it
// does at a joint whose limit or cruise speed ended the ramp.
//
// The corner speeds up on its `near` stretch, and ends at the joint's speed, which is a whole
// number. `ticks` is its interval less the tick of slack. Slowing into a corner is the same, run
// backward.
import ../corners
import ./arithmetic
import ./losses { Stretch }

// The step after the joint has `near.rate` more energy than the joint. So the corner is fast enough
// if it has `3 * near.rate` less, and this says that it hasn't more.
pub spec fn is_slow(near: Stretch, far: Stretch, frequency: Int, ticks: Int) -> Bool {
  losses.share_a_step(near, far)
    and near.energy + 3 * near.rate < far.energy <= near.top <= near.energy + 4 * near.rate
    and frequency >= 1
    and ticks >= 0
    and 2 * frequency * frequency <= ticks * ticks * (far.energy - 3 * near.rate)
    and not corners.covers(ticks, near.top, length_of(near, far, frequency))
}

spec fn length_of(near: Stretch, far: Stretch, frequency: Int) -> Int {
  64 * frequency + near.length(frequency) + far.length(frequency)
}

// A corner is only slow through rounding, when it starts almost from rest and `ticks` are exactly
// two steps at the joint's speed. A later step's own rounding then makes up the difference.
pub proof fn can_speed_up_after(
  near: Stretch,
  far: Stretch,
  speed: Int,
  frequency: Int,
  ticks: Int,
  fast: Int,
  distance: Int,
) {
  require is_slow(near, far, frequency, ticks), speed >= 0, far.energy == 2 * speed * speed
  require distance >= 1
  require 2 * frequency * frequency <= fast * fast * (far.energy + near.rate * (4 * distance - 3))
  claim frequency * frequency * (ticks * ticks - fast * fast)
    <= 2 * near.rate * distance * ticks * ticks * fast * fast

  (top, entry, joint) = (near.top, near.energy, far.energy)
  length = length_of(near, far, frequency)
  losses.length_is_at_most_two_steps(near, far, frequency)
  length_is_bounded(near, far, frequency)

  mul_monotonic(4 * (joint - 3 * near.rate), joint + 3 * entry, ticks * ticks)
  mul_monotonic(joint, top, ticks * ticks)
  arithmetic.roots_keep_order(64 * ticks * speed, length)
  mul_nonnegative(near.rate, ticks * ticks)
  prove ticks * speed > frequency
  prove 64 * ticks * speed < length

  starts_near_rest(top, entry, frequency, ticks * ticks, length)
  prove 16 * frequency * entry <= joint
  mul_monotonic(8 * frequency * frequency, ticks * ticks * (joint + 3 * entry), joint)
  takes_two_steps(joint, entry, frequency, ticks * speed)
  prove ticks * ticks * joint == 8 * frequency * frequency

  excess_is_small(joint, near.rate, entry, frequency, ticks * ticks)
  mul_monotonic(
    2 * frequency * frequency,
    fast * fast * (joint + near.rate * (4 * distance - 3)),
    4,
  )
  rounding_makes_up(joint, near.rate, distance, ticks * ticks, fast * fast)
  mul_monotonic(
    joint * (ticks * ticks - fast * fast),
    16 * near.rate * distance * fast * fast,
    ticks * ticks,
  )
}

proof fn length_is_bounded(near: Stretch, far: Stretch, frequency: Int) {
  require losses.share_a_step(near, far), near.energy <= far.energy <= near.top, frequency >= 1
  claim (length_of(near, far, frequency) - 2) * (near.top + 3 * near.energy)
    <= 128 * frequency * (near.top + near.energy)

  (gap, weight) = (near.top - near.energy, near.top + 3 * near.energy)
  losses.length_is_at_most(near, frequency, gap, weight)
  losses.length_is_at_most(far, frequency, gap, weight)
  losses.shares_add_up(
    near,
    far,
    (near.length(frequency) - 1) * weight,
    (far.length(frequency) - 1) * weight,
    64 * frequency * gap,
  )
}

// `time` is the square of the ticks.
proof fn starts_near_rest(top: Int, entry: Int, frequency: Int, time: Int, length: Int) {
  require top >= 1, entry >= 0, frequency >= 1, length > 64 * frequency + 64
  require 8 * frequency * frequency <= time * (top + 3 * entry), 2048 * time * top < length * length
  require (length - 2) * (top + 3 * entry) <= 128 * frequency * (top + entry)
  claim 32 * frequency * entry <= top + 3 * entry

  weight = top + 3 * entry
  mul_monotonic(8 * frequency * frequency, time * weight, top)
  mul_monotonic(2048 * time * top + 1, length * length, weight)
  mul_monotonic((length - 2) * weight, 128 * frequency * (top + entry), frequency)
  prove 192 * frequency * (length - 2) <= 8192 * frequency * frequency + length * length by {
    arithmetic.cancel(
      192 * frequency * (length - 2),
      8192 * frequency * frequency + length * length,
      weight,
    )
  }

  if length < 128 * frequency - 6 {
    mul_nonnegative(length - 64 * frequency - 65, 128 * frequency - length - 7)
  }

  prove length >= 128 * frequency - 6
  mul_monotonic(128 * frequency - 8, length - 2, weight)
}

// `travel` is the ticks times the joint's speed.
proof fn takes_two_steps(joint: Int, entry: Int, frequency: Int, travel: Int) {
  require joint >= 1, entry >= 0, frequency >= 1, 0 <= travel <= 2 * frequency
  require 16 * frequency * entry <= joint
  require 4 * frequency * frequency * joint <= travel * travel * (joint + 3 * entry)
  claim travel == 2 * frequency
}

proof fn excess_is_small(joint: Int, rate: Int, entry: Int, frequency: Int, time: Int) {
  require rate >= 1, frequency >= 1, time >= 0, time * joint == 8 * frequency * frequency
  require 2 * frequency * frequency <= time * (joint - 3 * rate)
  require joint <= entry + 4 * rate, 16 * frequency * entry <= joint
  claim joint >= 4 * rate and (joint - 4 * rate) * time <= 4 * rate
}

// `slow` and `fast` are the squares of two intervals.
proof fn rounding_makes_up(joint: Int, rate: Int, distance: Int, slow: Int, fast: Int) {
  require rate >= 1, distance >= 1, slow >= 0, fast >= 0
  require joint >= 4 * rate, (joint - 4 * rate) * slow <= 4 * rate
  require slow * joint <= 4 * fast * (joint + rate * (4 * distance - 3))
  claim joint * (slow - fast) <= 16 * rate * distance * fast

  excess = joint - 4 * rate
  mul_nonnegative(excess, fast)
  if slow <= (4 * distance + 1) * fast - 1 {
    mul_monotonic(slow, (4 * distance + 1) * fast - 1, rate)
  } else {
    mul_monotonic((4 * distance + 1) * fast, slow, joint)
    mul_monotonic(1, distance, excess * fast)
  }
}
