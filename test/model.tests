// The plain versions of a move, a change and a path, which the tests compare the package with.
// They're slow and obvious, and have to stay separate from the code that they check.
import ../legs { Leg }
import ../stepper { ChangeError, Move, Path, PathError, plan }

// Returns the squares of the start, cruise and end speeds.
pub fn squares_of(leg: Leg) -> (i128, i128, i128) {
  (leg.start_squared, i128(leg.cruise_speed) * leg.cruise_speed, leg.end_squared)
}

// The plain version has no phases or square roots. It searches for the shortest interval that keeps
// to every speed limit, where v² = u² + 2ax.
pub fn model_interval(leg: Leg, step: Int) -> Int {
  (start, cruise, end) = squares_of(leg)
  quarter_steps_done = i128(4 * step + 1)
  quarter_steps_left = i128(4 * (leg.steps - step) - 3)
  doubled_limits = [
    2 * cruise,
    2 * start + leg.acceleration * quarter_steps_done,
    2 * end + leg.deceleration * quarter_steps_left,
  ]

  limit = doubled_limits.min() else panic("there are three")
  frequency = i128(leg.timer_frequency)
  plain = (1 << 32).partition_point(time => limit * time * time < 2 * frequency * frequency)
  max(plain, model_corner_interval(leg, step))
}

// Returns the time that a step needs if a ramp ends inside it, and otherwise zero.
fn model_corner_interval(leg: Leg, step: Int) -> Int {
  (start, cruise, end) = squares_of(leg)
  (up, down) = (i128(leg.acceleration), i128(leg.deceleration))
  frequency = i128(leg.timer_frequency)

  // Like the limits above, these are twice the squares of speeds.
  peak = 2 * (down * start + up * end + 2 * up * down * leg.steps) / (up + down)
  top = min(2 * cruise, peak)
  entry = min(2 * start + 4 * up * step, 2 * cruise)
  exit = min(2 * end + 4 * down * (leg.steps - 1 - step), 2 * cruise)
  slow_end = min(entry, exit)
  if slow_end == 2 * cruise or entry + 4 * up <= top or exit + 4 * down <= top { return 0 }

  var length = 64 * frequency
  for (energy, rate) in [(entry, up), (exit, down)] {
    gap = max(top - energy, 0)
    length += (16 * frequency * gap * gap).div_round(rate * (top + 3 * energy), :ceiling) else never
  }

  (1 << 32).partition_point(time => {
    slow_end * time * time < 2 * frequency * frequency
      and top * time * time < (length * length + 2047) / 2048
  })
}

pub fn model_intervals(move: Move) -> List<u32> {
  List.filled_by(move.steps, step => u32(model_interval(move.leg(), step)))
}

// The plain version compares every interval that has been given.
pub fn model_change_refusal(move: Move, given: [u32], steps: u32) -> ChangeError? {
  if steps < given.size { return :below_position }
  changed = Move { ..move, steps }
  _ = plan(changed) catch reason { return :cannot_plan(reason) }
  has_ended = not given.is_empty() and given.size == move.steps
  if has_ended and steps > move.steps { return :too_late_to_lengthen }
  for step, interval in given {
    if interval != model_interval(changed.leg(), step) {
      return if steps < move.steps { :too_late_to_shorten } else { :too_late_to_lengthen }
    }
  }

  none
}

// A speed that the motor can't be above, so many steps into a path.
data Bound { step: Int, speed: u32 }

fn bounds_of(path: Path) -> List<Bound> {
  var bounds = List<Bound>(), step = 0
  for each_segment in path.segments {
    bounds.push(Bound { step, speed: each_segment.cruise_speed })
    step += each_segment.steps
    bounds.push(Bound { step, speed: each_segment.cruise_speed })
    if each_segment.end_limit is some(speed) { bounds.push(Bound { step, speed }) }
  }

  bounds
}

pub fn steps_of(path: Path) -> Int { path.segments.sum(each_segment => Int(each_segment.steps)) }

// The plain version makes no passes. It tries a ramp to or from every bound in the path, and
// returns the lowest squared speed that they allow at `step`.
fn model_squared(path: Path, bounds: [Bound], step: Int) -> u64 {
  allowed = bounds.map(bound => {
    rate = if bound.step < step { path.acceleration } else { path.deceleration }
    i128(bound.speed) * bound.speed + 2 * i128(rate) * (bound.step - step).abs()
  })

  u64(allowed.min() else panic("a path has a cruise speed"))
}

pub fn model_path_refusal(path: Path) -> PathError? {
  start = Bound { step: 0, speed: path.start_speed }
  end = Bound { step: steps_of(path), speed: path.end_speed }
  highest_start = model_squared(path, bounds_of(path) + [end], start.step).isqrt()
  highest_end = model_squared(path, bounds_of(path) + [start], end.step).isqrt()
  if start.speed > highest_start { return :cannot_stop(u32(highest_start)) }
  if end.speed > highest_end { return :cannot_reach(u32(highest_end)) }
  none
}

pub fn model_legs(path: Path) -> List<Leg> {
  start = Bound { step: 0, speed: path.start_speed }
  end = Bound { step: steps_of(path), speed: path.end_speed }
  bounds = bounds_of(path) + [start, end]
  var planned = List<Leg>(), step = 0
  for each_segment in path.segments {
    planned.push(Leg {
      steps: each_segment.steps,
      start_squared: model_squared(path, bounds, step),
      cruise_speed: each_segment.cruise_speed,
      end_squared: model_squared(path, bounds, step + each_segment.steps),
      acceleration: path.acceleration,
      deceleration: path.deceleration,
      timer_frequency: path.timer_frequency,
    })

    step += each_segment.steps
  }

  planned
}
