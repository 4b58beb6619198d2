// The promises about a move whose step count is changed while it runs.
part of proved

pub type Call = next | fill(u16) | change_steps(u32)

// Makes any calls on a move, and then runs it to its end. Returns the last count that was accepted,
// along with every interval that was given.
fn run_calls(move: Move, calls: [Call]) -> (u32, List<u32>) {
  claim succeeds == move.is_possible()
  claim if succeeds { result.1.size == result.0 }
  claim if succeeds {
    last = Move { ..move, steps: result.0 }
    last.is_possible() and last.leg().has_intervals(result.1)
  }

  var profile = stepper.plan(move), accepted = move.steps, given = List<u32>()
  for call in calls {
    invariant profile.move == Move { ..move, steps: accepted } and given.size == profile.position
    invariant profile.move.leg().has_first_intervals(given)

    match call {
      :next => if profile.next() is some(interval) { given.push(interval) }
      :fill(size) => {
        var buffer = List.filled(size, u32(0))
        count = profile.fill(edit buffer)
        given.extend(buffer[..count])
      }
      :change_steps(steps) => {
        profile.change_steps(steps) catch _ { continue }
        accepted = steps
      }
    }
  }

  while profile.next() is some(interval) {
    invariant profile.move == Move { ..move, steps: accepted } and given.size == profile.position
    invariant profile.move.leg().has_first_intervals(given)  // As in the loop above.
    decreases accepted - profile.position

    given.push(interval)
  }

  (accepted, given)
}

// Returns the intervals that a changed move gives, and those of a move that was planned with its
// last count. They're the same, so no change can break a promise in moves.stet.
pub fn run_changed_and_planned(move: Move, calls: [Call]) -> (List<u32>, List<u32>) {
  claim succeeds == move.is_possible()
  claim if succeeds { result.0 == result.1 }

  (steps, changed) = run_calls(move, calls)
  last = Move { ..move, steps }
  planned = run(last)
  prove every step in 0..steps { changed[step] == planned[step] } by {
    legs.interval_is_unique(last.leg(), step, changed[step], planned[step])
  }

  (changed, planned)
}

// Makes any calls on a move that has given an interval and has none left, and returns whether one
// of them gives another. The motor may have stopped by then, and would stall if it went on at
// speed.
pub fn starts_again(ended: Profile, calls: [Call]) -> Bool {
  require ended.position >= 1, ended.remaining_steps() == 0
  claim not result

  var profile = ended
  for call in calls {
    invariant profile == ended

    match call {
      :next => if profile.next() is not none { return true }
      :fill(size) => {
        var buffer = List.filled(size, u32(0))
        if profile.fill(edit buffer) > 0 { return true }
      }
      :change_steps(steps) => profile.change_steps(steps) catch _ {}
    }
  }

  false
}

// Returns whether a change is accepted, given that the next step comes before the shorter of the
// two moves brakes. So a refusal never costs a caller a correction that there was plainly room for.
pub fn early_change_is_accepted(profile: Profile, steps: u32) -> Bool {
  claim result

  fewer = min(steps, profile.move.steps)
  shorter = stepper.plan(Move { ..profile.move, steps: fewer }) catch _ { return true }
  phases = shorter.phases()
  brake_from = phases.accelerating + phases.cruising
  if profile.position >= brake_from { return true }

  spec longer = Move { ..profile.move, steps: max(steps, profile.move.steps) }
  if steps != profile.move.steps {
    proof legs.agree_before_braking(
      shorter.move.leg(),
      longer.leg(),
      phases.accelerating,
      brake_from,
    )
  }

  var changed = copy profile
  changed.change_steps(steps) catch _ { return false }
  true
}
