// Changes a move's step count while it runs.
part of stepper

pub type ChangeError =
  | below_position
  | cannot_plan(PlanError)
  | too_late_to_shorten   // The motor would have had to start braking already.
  | too_late_to_lengthen  // The motor has already slowed for its count, or the move has ended.

ChangeError is Shown {
  fn text(self) -> Text {
    match self {
      :below_position => "the step count is below the steps already given"
      :cannot_plan(reason) => "{reason}"
      :too_late_to_shorten => "it's too late to brake for that step count"
      :too_late_to_lengthen => "the move is already braking or has ended"
    }
  }
}

// Gives the move a new step count, which is counted from its first step. That's refused unless the
// intervals already given are the new move's too, since the motor's speed would otherwise jump.
// A move that has ended can't be lengthened at all, since its motor may have stopped.
pub fn Profile.change_steps(edit self, steps: u32) fails ChangeError {
  claim succeeds == (old self).can_change_to(steps)
  claim if succeeds {
    @move == Move { ..old @move, steps } and @position == old @position
  }

  claim if steps == old @move.steps { succeeds and self == old self }
  claim if fails { self == old self }
  claim if fails ChangeError(reason) { (old self).refuses(steps, reason) }
  claim never allocates
  claim never frees
  claim terminates

  if steps == @move.steps { return }
  if steps < @position { fail :below_position }
  planned = plan(Move { ..@move, steps }) catch reason { fail :cannot_plan(reason) }
  if steps < @move.steps and not planned.starts_like(self, @position) { fail :too_late_to_shorten }
  has_ended = @position > 0 and @position == @move.steps
  if steps > @move.steps and (has_ended or not @starts_like(planned, @position)) {
    fail :too_late_to_lengthen
  }

  self = Profile { ..planned, position: @position }
}

// Whether the first `count` intervals are also those of the same move with more steps. It compares
// just a few of them, however many there are.
fn Profile.starts_like(self, longer: Profile, count: u32) -> Bool {
  proved require @is_shortened(longer), count <= @move.steps
  claim result == @move.leg().starts_like(longer.move.leg(), count)

  // The first steps that can differ are the two around this move's turn to braking.
  turn = Int(@schedule.brake_from)
  proof legs.agree_before_braking(@move.leg(), longer.move.leg(), @schedule.cruise_from, turn)
  @agrees_step_by_step(longer, max(turn - 1, 0), min(turn + 1, count))
    and @agrees_while_braking(longer, turn + 1, count)
}

// Whether the two moves have the same intervals for the steps in `from..to`.
fn Profile.agrees_step_by_step(self, longer: Profile, from: Int, to: Int) -> Bool {
  proved require @is_shortened(longer), from >= 0, to <= @move.steps
  claim result == @move.leg().agrees_between(longer.move.leg(), from, to)

  for step in from..to {
    (own, other) = (@interval_at(step), longer.interval_at(step))
    proof legs.agree_if_equal(@move.leg(), longer.move.leg(), step, own, other)
    if own != other { return false }
  }

  true
}

// This gives the same answer without a loop, for steps after this move's first braking one. There
// it only slows, and is never the faster. So the two agree just if its slowest step is as quick as
// the longer move's quickest.
fn Profile.agrees_while_braking(self, longer: Profile, from: Int, to: Int) -> Bool {
  proved require @is_shortened(longer), from > @schedule.brake_from, to <= @move.steps
  claim result == @move.leg().agrees_between(longer.move.leg(), from, to)

  if from >= to { return true }
  (slowest, quickest) = (@interval_at(to - 1), longer.quickest_interval(from, to - 1))
  proof legs.agree_while_braking(@move.leg(), longer.move.leg(), from, to - 1, slowest, quickest)
  slowest <= quickest
}

// Returns the shortest interval of the steps from `first` to `last`. It's one of the two that are
// nearest to where the move stops accelerating.
fn Profile.quickest_interval(self, first: Int, last: Int) -> u32 {
  proved require 0 <= first <= last < @move.steps
  claim @move.leg().has_quickest(first, last, result)

  peak = Int(@schedule.cruise_from)
  before = @interval_at((peak - 1).clamp(first, last))
  after = @interval_at(peak.clamp(first, last))
  proof legs.peak_is_quickest(@move.leg(), peak, @schedule.brake_from, first, last, before, after)
  min(before, after)
}

fn Profile.interval_at(self, step: Int) -> u32 {
  proved require 0 <= step < @move.steps
  claim @move.has_interval(step, result)

  @schedule.interval_at(@move.leg(), u32(step))
}

// The rest of this file defines the terms that the claims use.

pub spec fn Profile.can_change_to(self, steps: u32) -> Bool {
  changed = Move { ..@move, steps }
  steps >= @position
    and changed.is_possible()
    and @move.leg().starts_like(changed.leg(), @position)
    and not @would_restart(steps)
}

// Whether this count would lengthen a move that has ended. Its motor may have stopped by then, and
// would stall if it went on at speed.
pub spec fn Profile.would_restart(self, steps: u32) -> Bool { @has_ended() and steps > @move.steps }

// A move has *ended* once it has given at least one interval and has none left. So one of no steps
// never has.
pub spec fn Profile.has_ended(self) -> Bool { @position >= 1 and @position >= @move.steps }

pub spec fn Profile.refuses(self, steps: u32, reason: ChangeError) -> Bool {
  changed = Move { ..@move, steps }
  match reason {
    :below_position => steps < @position
    :cannot_plan(fault) => steps >= @position and changed.has_fault(fault)
    :too_late_to_shorten => @position <= steps < @move.steps and changed.is_possible()
    :too_late_to_lengthen => steps > @move.steps and changed.is_possible()
  }
}

// Whether this profile's move is the other's with fewer steps.
spec fn Profile.is_shortened(self, longer: Profile) -> Bool {
  @move.steps < longer.move.steps and @move == Move { ..longer.move, steps: @move.steps }
}
