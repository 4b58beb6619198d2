import bytes
import sim
import ./test/drawn { any_move, any_up_to }
import ./test/helpers { intervals_of, plotter, total }
import ./test/model { model_interval }
import ./test/physics

fn phases_of(move: Move) -> (u32, u32, u32) {
  phases = plan(move).phases()
  (phases.accelerating, phases.cruising, phases.decelerating)
}

// How a move is divided into phases.

test "a long move's ramps have their textbook lengths" {
  expect phases_of(plotter) == (1000, 8500, 500)
  expect phases_of(Move { ..plotter, start_speed: 2000 }) == (750, 8750, 500)
  expect phases_of(Move { ..plotter, start_speed: 4000 }) == (0, 9500, 500)
}

test "a short move is a triangle, divided in proportion to its rates" {
  expect phases_of(Move { ..plotter, steps: 1501 }) == (1000, 1, 500)
  expect phases_of(Move { ..plotter, steps: 1500 }) == (1000, 0, 500)
  expect phases_of(Move { ..plotter, steps: 1499 }) == (999, 0, 500)
  expect phases_of(Move { ..plotter, steps: 300 }) == (200, 0, 100)
  expect phases_of(Move { ..plotter, steps: 0 }) == (0, 0, 0)
}

test "a tie between the ramps decelerates, and a tie with the cruise speed cruises" {
  expect phases_of(Move { ..plotter, steps: 3, deceleration: 8000 }) == (1, 0, 2)
  expect phases_of(Move { ..plotter, steps: 1 }) == (0, 0, 1)

  // Here the middle step ties with everything.
  even = Move { ..plotter, steps: 3, cruise_speed: 100, acceleration: 5000, deceleration: 5000 }
  expect phases_of(even) == (1, 1, 1)
}

test "a step that holds any part of a ramp doesn't cruise" {
  expect phases_of(Move { ..plotter, cruise_speed: 100, acceleration: 20_000 }) == (1, 9998, 1)

  even = Move { ..plotter, steps: 3, cruise_speed: 100, acceleration: 4000, deceleration: 4000 }
  expect phases_of(even) == (1, 0, 2)
}

test "any move's ramps are within a step of their textbook lengths" (_run: u64) {
  physics.check_ramp_lengths(any_move(each(20, u32.max_value())))
}

test "a ramp that ends a four-billionth of a step early is within a step of its length" {
  physics.check_ramp_lengths(Move {
    steps: u32.max_value(),
    start_speed: 2,
    cruise_speed: 92_682,
    acceleration: 1,
    deceleration: u32.max_value(),
    timer_frequency: 92_682,
  })
}

// Which moves are refused, and why.

test "a move that can't be run is refused, with the reason" {
  expect plan(Move { ..plotter, cruise_speed: 0 }) fails :zero_cruise_speed
  expect plan(Move { ..plotter, acceleration: 0 }) fails :zero_acceleration
  expect plan(Move { ..plotter, deceleration: 0 }) fails :zero_deceleration
  expect plan(Move { ..plotter, timer_frequency: max_timer_frequency + 1 }) fails :timer_too_fast
  expect plan(Move { ..plotter, timer_frequency: each(0, 3999) }) fails :timer_too_slow
  expect plan(Move { ..plotter, start_speed: 4001 }) fails :start_above_cruise
  expect plan(Move { ..plotter, end_speed: each(4001, u32.max_value()) }) fails :end_above_cruise
}

test "a move with several faults is refused for the first" {
  var move = Move {
    steps: 1,
    start_speed: 4001,
    cruise_speed: 0,
    end_speed: 4001,
    acceleration: 0,
    deceleration: 0,
    timer_frequency: max_timer_frequency + 1,
  }

  expect plan(move) fails :zero_cruise_speed
  move.cruise_speed = 4000
  expect plan(move) fails :zero_acceleration
  move.acceleration = 8000
  expect plan(move) fails :zero_deceleration
  move.deceleration = 8000
  expect plan(move) fails :timer_too_fast
  move.timer_frequency = 3999
  expect plan(move) fails :timer_too_slow
  move.timer_frequency = 4000
  expect plan(move) fails :start_above_cruise
  move.start_speed = 0
  expect plan(move) fails :end_above_cruise
  move.end_speed = 4000
  expect plan(move) fails :cannot_reach(126)
}

test "a move needs its braking distance, and no more" {
  stop = Move { ..plotter, start_speed: 4000, steps: 500 }
  expect phases_of(stop) == (0, 0, 500)
  expect plan(Move { ..stop, steps: 499 }) fails :cannot_stop(3995)
  expect phases_of(Move { ..stop, steps: 499, start_speed: 3995 }) == (0, 0, 499)
  expect plan(Move { ..stop, steps: 499, start_speed: 3996 }) fails :cannot_stop(3995)
  expect plan(Move { ..stop, steps: 0 }) fails :cannot_stop(0)
}

test "a move needs the distance to reach its end speed, and no more" {
  move = Move { ..plotter, steps: 10, end_speed: 400, deceleration: 8000 }
  expect phases_of(move) == (10, 0, 0)
  expect (intervals_of(move)[0], intervals_of(move)[9]) == (15_812, 2600)
  expect plan(Move { ..move, end_speed: 401 }) fails :cannot_reach(400)
  expect plan(Move { ..move, end_speed: 4001 }) fails :end_above_cruise
}

test "a move needs the distance to slow to its end speed, and no more" {
  move = Move { ..plotter, steps: 10, start_speed: 500, end_speed: 300, deceleration: 8000 }
  expect phases_of(move) == (0, 0, 10)
  expect (intervals_of(move)[0], intervals_of(move)[9]) == (2050, 3262)
  expect plan(Move { ..move, start_speed: 501 }) fails :cannot_stop(500)
}

test "a move of no steps can't change its speed" {
  move = Move { ..plotter, steps: 0, start_speed: 300, end_speed: 300 }
  expect intervals_of(move).is_empty()
  expect plan(Move { ..move, start_speed: 301 }) fails :cannot_stop(300)
  expect plan(Move { ..move, end_speed: 301 }) fails :cannot_reach(300)
}

test "the speed in a refusal is exact where a float's square root wouldn't be" {
  // Twice the deceleration times the steps is 2,147,483,647² - 1.
  stop = Move {
    steps: 1_073_741_823,
    start_speed: max_timer_frequency,
    cruise_speed: max_timer_frequency,
    acceleration: 1,
    deceleration: 2_147_483_648,
    timer_frequency: max_timer_frequency,
  }

  expect plan(stop) fails :cannot_stop(2_147_483_646)
  expect plan(Move { ..stop, start_speed: 2_147_483_646 }) succeeds
}

test "each refusal says what's wrong" {
  expect "{PlanError.zero_cruise_speed}" == "the cruise speed is zero"
  expect "{PlanError.zero_acceleration}" == "the acceleration is zero"
  expect "{PlanError.zero_deceleration}" == "the deceleration is zero"
  expect "{PlanError.timer_too_fast}" == "the timer frequency is above 2147483647 Hz"
  expect "{PlanError.timer_too_slow}" == "the timer frequency is below the cruise speed"
  expect "{PlanError.start_above_cruise}" == "the start speed is above the cruise speed"
  expect "{PlanError.cannot_stop(40)}"
    == "the move is too short to stop from above 40 steps per second"
  expect "{PlanError.end_above_cruise}" == "the end speed is above the cruise speed"
  expect "{PlanError.cannot_reach(40)}"
    == "the move is too short to end at above 40 steps per second"
}

// The intervals that a move gives.

test "a move from rest to rest starts and ends with the times that physics gives" {
  intervals = intervals_of(plotter)
  expect intervals.size == 10_000
  expect intervals[..3] == [15_812, 7072, 5271]     // sqrt(2 / 8000) seconds is 15,811.4 ticks.
  expect intervals[9997..] == [3727, 5000, 11_181]  // sqrt(2 / 16,000) seconds is 11,180.3 ticks.
  expect intervals[1000..9500].all(interval => interval == 250)
}

test "the shortest moves" {
  expect intervals_of(Move { ..plotter, steps: 0 }).is_empty()
  expect intervals_of(Move { ..plotter, steps: 1 }) == [19_365]
  expect intervals_of(Move { ..plotter, steps: 2 }) == [15_812, 11_587]
  expect intervals_of(Move { ..plotter, steps: 3 }) == [15_812, 7072, 11_181]
}

test "a move between pull-in speeds brakes on the mirror image of its first ramp" {
  move = Move { ..plotter, steps: 4, start_speed: 400, end_speed: 400, deceleration: 8000 }
  expect intervals_of(move) == [2470, 2358, 2358, 2470]
  expect phases_of(move) == (2, 0, 2)
  expect intervals_of(Move { ..move, cruise_speed: 400 }) == [2500, 2500, 2500, 2500]
  expect phases_of(Move { ..move, cruise_speed: 400 }) == (0, 4, 0)
}

test "swapping a move's speeds and rates reverses its intervals" {
  move = Move { ..plotter, steps: 6, start_speed: 100, end_speed: 200 }
  expect intervals_of(move) == [8452, 5774, 4663, 4017, 3581, 4565]
  expect phases_of(move) == (4, 0, 2)

  back = Move { ..move, start_speed: 200, end_speed: 100, acceleration: 16_000, deceleration: 8000 }
  expect intervals_of(back) == intervals_of(move).reversed()
  expect phases_of(back) == (2, 0, 4)
}

test "a cruise interval that isn't a whole number of ticks is rounded up" {
  expect intervals_of(Move { ..plotter, cruise_speed: 3000 }).min() == 334
}

test "a timer that's just faster than the cruise speed halves the speed" {
  move = Move { ..plotter, steps: 5, start_speed: 4000, end_speed: 4000 }
  expect intervals_of(Move { ..move, timer_frequency: 4000 }) == [1, 1, 1, 1, 1]
  expect intervals_of(Move { ..move, timer_frequency: 4001 }) == [2, 2, 2, 2, 2]
}

test "a fast move gains a whole tick as it begins to cruise" {
  intervals = intervals_of(Move {
    ..plotter,
    steps: 400_000,
    cruise_speed: 50_000,
    acceleration: 10_000,
    deceleration: 10_000,
  })

  expect intervals[124_999] == 21
  expect intervals[125_000..275_000].all(interval => interval == 20)
  expect total(intervals) == 13_130_468
}

test "the slowest move on the fastest timer fits in 32 bits" {
  move = Move { ..plotter, steps: 1, acceleration: 1, timer_frequency: max_timer_frequency }
  expect intervals_of(Move { ..move, deceleration: 1 }) == [4_294_967_294]
  expect intervals_of(Move { ..move, steps: 3, deceleration: 2 })[0] == 3_037_000_499
}

test "every interval is the plain version's" (_run: u64) {
  move = any_move(200)
  intervals = intervals_of(move)
  expect intervals.size == move.steps
  for step, interval in intervals { expect interval == model_interval(move.leg(), step) }
  expect plan(move).longest_interval() == intervals.max()
}

test "a move of billions of steps is right around each of its corners" (_run: u64) {
  profile = plan(any_move(u32.max_value()))
  for corner in [0, profile.schedule.cruise_from, profile.schedule.brake_from, profile.move.steps] {
    for step in max(Int(corner) - 3, 0)..min(Int(corner) + 3, profile.move.steps) {
      var ahead = Profile { ..profile, position: u32(step) }
      expect ahead.next() == model_interval(profile.move.leg(), step)
    }
  }
}

// How near those are to a smooth motor's.

test "speed never changes faster per second than the move allows" (_run: u64) {
  move = any_move(200)
  physics.check_rates(move, intervals_of(move))
}

test "a move takes the time that the textbook gives, or at most 0.5% longer" {
  (steps, seconds) = each((10_000, 2.875), (1500, 0.75), (3000, 1.125))
  move = Move { ..plotter, steps: u32(steps), timer_frequency: 100_000_000 }
  expect seconds <= F64(total(intervals_of(move))) / 1e8 <= seconds * 1.005
}

test "any move takes the textbook's time, or a little longer" (_run: u64) {
  move = any_move(each(4, 300))
  physics.check_total_time(move.leg(), intervals_of(move))
}

test "each step takes the textbook's time for it, or a little longer" (_run: u64) {
  move = any_move(each(4, 300))
  physics.check_step_times(move.leg(), intervals_of(move))
}

test "a move of one step has time both to speed up and to stop" {
  // Half a step up and half a step down take 2 * sqrt(1 / 8000) seconds, or 22,360.7 ticks.
  expect intervals_of(Move { ..plotter, steps: 1, deceleration: 8000 }) == [22_361]

  // Two thirds of a step up and one third down take 19,364.9.
  expect intervals_of(Move { ..plotter, steps: 1 }) == [19_365]
}

test "a ramp that's shorter than a step still takes its time" {
  // Each ramp takes 5,000 ticks over a quarter of a step, and the rest of that step takes 7,500.
  crawl = Move {
    ..plotter,
    steps: 3,
    cruise_speed: 100,
    acceleration: 20_000,
    deceleration: 20_000,
  }

  expect intervals_of(crawl) == [12_500, 10_000, 12_500]
  expect physics.textbook_ticks(crawl.leg()).round() == 35_000.0
}

// Running a profile, by single calls and by batches.

test "a move that has ended gives no more intervals" {
  var profile = plan(Move { ..plotter, steps: 2 })
  expect profile.next() == 15_812
  expect (profile.position, profile.remaining_steps()) == (1, 1)
  expect profile.next() == 11_587
  expect profile.next() is none
  expect profile.next() is none
  expect (profile.position, profile.remaining_steps()) == (2, 0)
}

test "a batch that passes the end of the move leaves the rest of the array alone" {
  var profile = plan(Move { ..plotter, steps: 3 }), buffer = [u32(7); 5]
  expect profile.fill(edit buffer[..0]) == 0
  expect profile.fill(edit buffer) == 3
  expect buffer == [15_812, 7072, 11_181, 7, 7]
  expect profile.fill(edit buffer) == 0
  expect buffer == [15_812, 7072, 11_181, 7, 7]
  expect profile.next() is none
}

// Fills one batch, and compares it with single calls on a copy of the profile.
fn check_batch(edit profile: Profile, size: Size) {
  var single = copy profile, buffer = List.filled(size, u32(0))
  count = profile.fill(edit buffer)
  for at, interval in buffer {
    expect single.next() == if at < count { interval } else { none }
  }

  expect profile == single
}

test "batches of any size, mixed with single calls, give the same intervals" (_run: u64) {
  var profile = plan(any_move(2000))
  while profile.remaining_steps() > 0 {
    check_batch(edit profile, any_up_to(600))
    if Sim.below(2) == 0 { _ = profile.next() }
  }
}

test "batches are right around each corner of a move of billions of steps" (_run: u64) {
  planned = plan(any_move(u32.max_value()))
  for corner in [0, planned.schedule.cruise_from, planned.schedule.brake_from, planned.move.steps] {
    var profile = Profile { ..planned, position: corner.saturating_sub(u32(Sim.below(100))) }
    check_batch(edit profile, Sim.below(200))
  }
}

// `memory_size` rounds up as the allocator does, so it takes lists of many sizes to tell exactly.
test "a profile takes the 52 bytes that README.md gives" {
  for size in 1..100 {
    expected = bytes.memory_size(List.filled(size, [u8(0); 52])) else panic("bytes have a size")
    expect bytes.memory_size(List.filled(size, plan(plotter))) == expected
  }
}

test "the example in README.md" {
  var profile = plan(plotter), buffer = [u32(0); 4]
  expect profile.next() == 15_812
  expect profile.fill(edit buffer) == 4
  expect buffer == [7072, 5271, 4386, 3835]
}
