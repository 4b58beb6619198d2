import sim
import ./test/drawn { any_move, any_move_to_change, any_up_to }
import ./test/helpers { intervals_of, plotter, skip, total }
import ./test/model { model_change_refusal, model_intervals }
import ./test/physics

fn Profile.rest(self) -> List<u32> { (copy self).list() }

fn Profile.accepts(self, steps: u32) -> Bool {
  var changed = copy self
  changed.change_steps(steps) catch _ { return false }
  true
}

// Changes that are accepted.

test "a move is lengthened while it cruises" {
  var profile = plan(plotter)
  given = skip(edit profile, 5000)
  expect given + total(profile.rest()) == 2_878_871

  profile.change_steps(10_040)
  expect (profile.move.steps, profile.position, profile.remaining_steps()) == (10_040, 5000, 5040)
  expect profile.phases() == Phases { accelerating: 1000, cruising: 8540, decelerating: 500 }
  expect profile.rest()[5037..] == [3727, 5000, 11_181]
  expect given + total(profile.rest()) == 2_888_871
}

test "a move that's accelerating is cut down to a triangle" {
  var profile = plan(plotter)
  given = skip(edit profile, 100)
  profile.change_steps(375)
  expect profile.rest()[..3] == [790, 786, 782]
  expect profile.phases() == Phases { accelerating: 250, cruising: 0, decelerating: 125 }
  expect profile.rest().min() == 501
  expect given + total(profile.rest()) == 378_181
}

test "a triangle that's accelerating is lengthened to cruise" {
  var profile = plan(Move { ..plotter, steps: 375 })
  given = skip(edit profile, 100)
  profile.change_steps(10_000)
  expect profile.rest()[..3] == [790, 786, 782]
  expect given + total(profile.rest()) == 2_878_871
}

test "a move is changed before its first step, even to or from no steps" {
  var profile = plan(Move { ..plotter, steps: 3 })
  expect profile.longest_interval() == 15_812
  (steps, intervals) = each<(u32, List<u32>)>((1, [19_365]), (0, []))
  profile.change_steps(steps)
  expect profile.rest() == intervals
  expect profile.longest_interval() == intervals.first()

  var empty = plan(Move { ..plotter, steps: 0 })
  empty.change_steps(3)
  expect empty.rest() == [15_812, 7072, 11_181]
}

test "a move is changed twice between batches" {
  var profile = plan(plotter), buffer = [u32(0); 64], counts = List<Int>(), ticks = 0
  for batch in 0..33 {
    if batch == 10 { profile.change_steps(3000) }
    if batch == 20 { profile.change_steps(2000) }
    count = profile.fill(edit buffer)
    counts.push(count)
    ticks += total(buffer[..count])
  }

  expect counts[..31].all(count => count == 64)
  expect counts[31..] == [16, 0]
  expect ticks == 878_871
}

test "the count that a move already has is always accepted" {
  var profile = plan(plotter), ticks = 0
  for count in [5000, 4900, 100] {
    ticks += skip(edit profile, count)
    before = copy profile
    profile.change_steps(10_000)
    expect profile == before
  }

  expect profile.next() is none
  expect ticks == 2_878_871
}

test "a move is lengthened to the most steps that there can be" {
  var profile = plan(plotter)
  _ = skip(edit profile, 5000)
  profile.change_steps(4_294_967_295)
  expect profile.remaining_steps() == 4_294_962_295
  expect profile.phases()
    == Phases { accelerating: 1000, cruising: 4_294_965_795, decelerating: 500 }
  expect profile.next() == 250
}

// Changes that are refused, and when one becomes too late.

test "a count below the steps already given is refused" {
  var profile = plan(plotter)
  given = skip(edit profile, 5000)
  expect profile.change_steps(4999) fails :below_position
  expect profile.rest().size == 5000
  expect given + total(profile.rest()) == 2_878_871
}

test "a count that planning would refuse is refused for planning's reason" {
  var profile = plan(Move { ..plotter, steps: 1000, end_speed: 400, deceleration: 8000 })
  _ = skip(edit profile, 3)
  expect profile.change_steps(2) fails :below_position
  expect profile.change_steps(9) fails :cannot_plan(:cannot_reach(379))
  profile.change_steps(10)
  expect profile.rest() == [4386, 3835, 3451, 3163, 2937, 2753, 2600]

  // This one is too late as well.
  var at_speed = plan(Move { ..plotter, start_speed: 4000 })
  _ = skip(edit at_speed, 100)
  expect at_speed.change_steps(499) fails :cannot_plan(:cannot_stop(3995))
}

test "a move can't be shortened to less than its braking distance" {
  var profile = plan(plotter)
  _ = skip(edit profile, 5000)
  expect profile.change_steps(each(5000, 5001, 5499)) fails :too_late_to_shorten
  profile.change_steps(5500)
  expect profile.rest() == intervals_of(plotter)[9500..]
}

test "a cut can be undone until the move has slowed for it" {
  var profile = plan(plotter)
  _ = skip(edit profile, 5000)
  profile.change_steps(5500)

  var undone = copy profile
  undone.change_steps(10_000)
  expect (undone.rest().size, total(undone.rest())) == (5000, 1_376_530)

  expect profile.next() == 251
  expect profile.change_steps(10_000) fails :too_late_to_lengthen
  expect (profile.rest().size, total(profile.rest())) == (499, 251_279)
}

test "a move can't be lengthened once braking has lengthened an interval" {
  var profile = plan(plotter)
  _ = skip(edit profile, 9500)
  expect profile.accepts(10_040)

  _ = skip(edit profile, each(1, 400, 500))
  expect profile.change_steps(each(10_040, u32.max_value())) fails :too_late_to_lengthen
  expect profile.change_steps(10_040) fails reason
    and "{reason}" == "the move is already braking or has ended"
}

test "braking that hasn't yet lengthened an interval doesn't stop a change" {
  // Every speed from 2,000 to 4,000 takes two ticks, so the first 157 braking steps do.
  var profile = plan(Move { ..plotter, cruise_speed: 3000, timer_frequency: 4000 })
  expect profile.phases().decelerating == 282
  _ = skip(edit profile, 9874)
  expect profile.accepts(9999) and profile.accepts(20_000)
  expect profile.change_steps(9998) fails :too_late_to_shorten

  expect skip(edit profile, 2) == 2 + 3
  expect profile.change_steps(20_000) fails :too_late_to_lengthen
}

test "each refused change says what's wrong" {
  expect "{ChangeError.below_position}" == "the step count is below the steps already given"
  expect "{ChangeError.cannot_plan(:cannot_reach(379))}"
    == "the move is too short to end at above 379 steps per second"
  expect "{ChangeError.too_late_to_shorten}" == "it's too late to brake for that step count"
  expect "{ChangeError.too_late_to_lengthen}" == "the move is already braking or has ended"
}

// When a move has ended.

// This motor can stop dead, so its last interval is still the cruise speed's.
const dead_stop = Move { ..plotter, cruise_speed: 3000, deceleration: u32.max_value() }

test "a move that has stopped dead can't be lengthened" {
  var profile = plan(dead_stop)
  expect skip(edit profile, 10_000) == 3_529_226
  if each(false, true) { expect profile.next() is none }
  expect profile.change_steps(each(10_001, 10_040, u32.max_value())) fails :too_late_to_lengthen
  expect profile.remaining_steps() == 0
  expect profile.next() is none
}

test "a move with one step left can still be lengthened" {
  var profile = plan(dead_stop)
  given = skip(edit profile, 9999)
  profile.change_steps(10_040)
  expect profile.rest() == List.filled(41, u32(334))
  expect given + total(profile.rest()) == 3_542_586
}

test "the last batch ends a move, even at its cruise speed" {
  var profile = plan(Move { ..plotter, end_speed: 4000 }), buffer = [u32(0); 64]
  for _ in 0..156 { expect profile.fill(edit buffer) == 64 }
  expect profile.fill(edit buffer) == 16
  expect profile.change_steps(10_002) fails :too_late_to_lengthen
  profile.change_steps(10_000)
  expect profile.change_steps(9999) fails :below_position
  expect profile.fill(edit buffer) == 0
}

test "a move that's cut to the steps already given has ended" {
  var profile = plan(Move { ..plotter, end_speed: 4000 })
  _ = skip(edit profile, 5000)
  profile.change_steps(5000)
  expect profile.change_steps(5040) fails :too_late_to_lengthen
  expect profile.change_steps(10_000) fails :too_late_to_lengthen
  expect profile.next() is none
}

test "a move that has given no intervals hasn't ended" {
  var profile = plan(Move { ..plotter, steps: each(0, 3) })
  profile.change_steps(0)
  if each(false, true) { expect profile.next() is none }
  profile.change_steps(3)
  expect profile.rest() == [15_812, 7072, 11_181]
}

// Drawn changes.

fn check_change(edit profile: Profile, given: [u32], steps: u32) {
  before = copy profile
  if model_change_refusal(before.move, given, steps) is some(expected) {
    expect profile.change_steps(steps) fails reason and reason == expected
    expect profile == before
  } else {
    profile.change_steps(steps)
    expect profile == Profile { ..plan(Move { ..before.move, steps }), position: before.position }
  }
}

test "every change to a short move, at every step, goes as in the plain version" (_run: u64) {
  var profile = plan(any_move_to_change(24)), given = List<u32>()
  loop {
    for steps in 0..32 {
      var changed = copy profile
      check_change(edit changed, given, u32(steps))
    }

    given.push(profile.next() else break)
  }
}

test "however a move is changed, it gives its last count's intervals, within its limits" (
  _run: u64,
) {
  var profile = plan(any_move_to_change(200)), given = List<u32>()
  for _ in 0..20 {
    match Sim.below(4) {
      0 => if profile.next() is some(interval) { given.push(interval) }
      1 => {
        var buffer = List.filled(any_up_to(64), u32(0))
        count = profile.fill(edit buffer)
        given.extend(buffer[..count])
      }
      2 => check_change(edit profile, given, any_up_to(300) - 1)
      else =>
        check_change(edit profile, given, (profile.move.steps + any_up_to(8)).saturating_sub(4))
    }
  }

  given.append(profile.rest())
  expect given == model_intervals(profile.move)
  physics.check_rates(profile.move, given)
  if not given.is_empty() { physics.check_total_time(profile.move.leg(), given) }
}

test "a move of billions of steps can be changed just while both counts' intervals agree" (
  _run: u64,
) {
  short = plan(any_move(u32.max_value()))
  long =
    plan(Move { ..short.move, steps: short.move.steps.saturating_add(any_up_to(u32.max_value())) })
  from = short.schedule.brake_from.saturating_sub(10)
  var one = Profile { ..short, position: from }, other = Profile { ..long, position: from }
  var are_alike = true
  for _ in 0..min(short.move.steps - from, 50) {
    if one.next() != other.next() { are_alike = false }
    is_too_late = one.remaining_steps() == 0 and long.move.steps > short.move.steps
    expect one.accepts(long.move.steps) == (are_alike and not is_too_late)
    expect other.accepts(short.move.steps) == are_alike
  }
}
