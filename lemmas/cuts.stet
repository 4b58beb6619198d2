// The lemmas for promises/cuts.stet.
part of proved

proof fn cut_is_possible(path: Path, move: Move) {
  require is_cut_from(path, move), move.is_possible()
  claim path.is_possible()

  stoppable_is_the_moves(path, move, 0)
  reachable_is_the_moves(path, move, path.segments.size)
  product_grows(move.start_speed, move.start_speed, move.cruise_speed, move.cruise_speed)
  product_grows(move.end_speed, move.end_speed, move.cruise_speed, move.cruise_speed)
}

proof fn stoppable_is_the_moves(path: Path, move: Move, joint: Int) {
  require is_cut_from(path, move), 0 <= joint <= path.segments.size
  claim 2 * path.stoppable_squared(joint)
    == min(move.leg().exit_energy(path.steps_before(joint) - 1), move.leg().cruise_energy())
  decreases path.segments.size - joint

  if joint < path.segments.size { stoppable_is_the_moves(path, move, joint + 1) }
}

proof fn reachable_is_the_moves(path: Path, move: Move, joint: Int) {
  require is_cut_from(path, move), 0 <= joint <= path.segments.size
  claim 2 * path.reachable_squared(joint)
    == min(move.leg().entry_energy(path.steps_before(joint)), move.leg().cruise_energy())
  decreases joint

  if joint > 0 { reachable_is_the_moves(path, move, joint - 1) }
}

proof fn cut_keeps_interval(path: Path, move: Move, position: Int, interval: Int) {
  require is_cut_from(path, move), move.is_possible(), path.is_possible()
  require 0 <= position < move.steps, path.has_interval(position, interval)
  claim move.has_interval(position, interval)

  step = step_at(path, position, interval)
  stoppable_is_the_moves(path, move, step.segment)
  reachable_is_the_moves(path, move, step.segment)
  piece_follows_whole(path.leg(step.segment), move.leg(), path.steps_before(step.segment), step.at)
  ends_settle_interval(path.leg(step.segment), step.at, move.leg(), position, interval)
}

// A smooth motor's energy after this many of a leg's steps.
spec fn energy_after(leg: Leg, steps: Int) -> Int {
  min(min(leg.entry_energy(steps), leg.exit_energy(steps - 1)), leg.cruise_energy())
}

spec fn have_same_limits(one: Leg, other: Leg) -> Bool {
  one.cruise_speed == other.cruise_speed
    and (one.acceleration, one.deceleration) == (other.acceleration, other.deceleration)
    and one.timer_frequency == other.timer_frequency
}

proof fn piece_follows_whole(piece: Leg, whole: Leg, from: Int, step: Int) {
  require have_same_limits(piece, whole), 0 <= step < piece.steps
  require 2 * piece.start_squared == energy_after(whole, from)
  require 2 * piece.end_squared == energy_after(whole, from + piece.steps)
  claim energy_after(piece, step) == energy_after(whole, from + step)
  claim energy_after(piece, step + 1) == energy_after(whole, from + step + 1)
}

// A step's interval depends only on how fast a smooth motor enters it and leaves it.
proof fn ends_settle_interval(one: Leg, step: Int, other: Leg, other_step: Int, interval: Int) {
  require one.is_possible(), other.is_possible(), have_same_limits(one, other)
  require 0 <= step < one.steps, 0 <= other_step < other.steps, one.has_interval(step, interval)
  require energy_after(one, step) == energy_after(other, other_step)
  require energy_after(one, step + 1) == energy_after(other, other_step + 1)
  claim other.has_interval(other_step, interval)

  prove one.energy(step) == other.energy(other_step)
    and one.is_corner(step) == other.is_corner(other_step)

  if one.is_corner(step) {
    legs.top_is_in_corner(one, step)
    legs.top_is_in_corner(other, other_step)
    if max(one.entry_energy(step), one.exit_energy(step)) < one.cruise_energy() {
      crossing_is_local(one, step)
      crossing_is_local(other, other_step)
    }

    prove one.top_energy() == other.top_energy()
    prove one.slow_end_energy(step) == other.slow_end_energy(other_step)
    prove one.stretch_up(step).length(one.timer_frequency)
      == other.stretch_up(other_step).length(one.timer_frequency)
    prove one.stretch_down(step).length(one.timer_frequency)
      == other.stretch_down(other_step).length(one.timer_frequency)
    prove other.has_corner_interval(other_step, interval)
  }
}

proof fn crossing_is_local(leg: Leg, step: Int) {
  claim leg.crossing()
    == leg.deceleration * (leg.entry_energy(step) + 4 * leg.acceleration)
      + leg.acceleration * leg.exit_energy(step)
}
