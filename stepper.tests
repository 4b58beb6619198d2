const plotter = Move {
  steps: 10_000,
  cruise_speed: 4000,
  acceleration: 8000,
  deceleration: 16_000,
  timer_frequency: 1_000_000,
}

fn phases_of(move: Move) -> (u32, u32, u32) {
  phases = plan(move).phases()
  (phases.accelerating, phases.cruising, phases.decelerating)
}

test "a long move's ramps have their textbook lengths" {
  expect phases_of(plotter) == (1000, 8500, 500)
  expect phases_of(Move { ..plotter, start_speed: 2000 }) == (750, 8750, 500)
  expect phases_of(Move { ..plotter, start_speed: 4000 }) == (0, 9500, 500)
}

test "a short move is a triangle, divided in proportion to its rates" {
  expect phases_of(Move { ..plotter, steps: 1501 }) == (1000, 1, 500)
  expect phases_of(Move { ..plotter, steps: 1500 }) == (1000, 0, 500)
  expect phases_of(Move { ..plotter, steps: 1499 }) == (999, 0, 500)
  expect phases_of(Move { ..plotter, steps: 300 }) == (200, 0, 100)
  expect phases_of(Move { ..plotter, steps: 0 }) == (0, 0, 0)
}

test "a tie between the ramps decelerates, and a tie with the cruise speed cruises" {
  expect phases_of(Move { ..plotter, steps: 3, deceleration: 8000 }) == (1, 0, 2)
  expect phases_of(Move { ..plotter, cruise_speed: 100, acceleration: 20_000 }) == (0, 9999, 1)
}

test "a move that can't be run is refused, with the reason" {
  expect plan(Move { ..plotter, cruise_speed: 0 }) fails :zero_cruise_speed
  expect plan(Move { ..plotter, acceleration: 0 }) fails :zero_acceleration
  expect plan(Move { ..plotter, deceleration: 0 }) fails :zero_deceleration
  expect plan(Move { ..plotter, timer_frequency: max_timer_frequency + 1 }) fails :timer_too_fast
  expect plan(Move { ..plotter, timer_frequency: each(0, 3999) }) fails :timer_too_slow
  expect plan(Move { ..plotter, start_speed: 4001 }) fails :start_above_cruise
}

test "a move needs its braking distance, and no more" {
  stop = Move { ..plotter, start_speed: 4000, steps: 500 }
  expect phases_of(stop) == (0, 0, 500)
  expect plan(Move { ..stop, steps: 499 }) fails :cannot_stop(3995)
  expect phases_of(Move { ..stop, steps: 499, start_speed: 3995 }) == (0, 0, 499)
  expect plan(Move { ..stop, steps: 499, start_speed: 3996 }) fails :cannot_stop(3995)
  expect plan(Move { ..stop, steps: 0 }) fails :cannot_stop(0)
}

expect "{PlanError.cannot_stop(40)}"
  == "the move is too short to stop from above 40 steps per second"
