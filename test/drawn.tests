// Draws random moves and paths for the tests.
import sim
import ../stepper { Move, Path, Segment, max_timer_frequency, plan_path }

// Returns a number from 1 to `limit`, with every order of magnitude about as likely.
pub fn any_up_to(limit: Int) -> u32 {
  if Sim.below(16) == 0 { return u32(limit) }
  u32(1 + Sim.below(min(limit, 1 << Sim.below(limit.bit_width() + 1))))
}

pub fn any_move(max_steps: Int) -> Move {
  steps = any_up_to(max_steps)
  timer_frequency = any_up_to(max_timer_frequency)
  cruise_speed = any_up_to(timer_frequency)
  acceleration = any_up_to(u32.max_value())
  deceleration = any_up_to(u32.max_value())
  move = Move { steps, cruise_speed, acceleration, deceleration, timer_frequency }

  // The slower end is drawn first. The other is within a ramp's reach of it.
  slower = if Sim.below(2) == 0 { 0 } else { any_up_to(cruise_speed) }
  is_slowing = Sim.below(2) == 0
  rate = if is_slowing { deceleration } else { acceleration }
  highest = Int(min(i128(slower) * slower + 2 * i128(rate) * steps, Int.max_value())).isqrt()
  room = min(highest, cruise_speed) - slower
  faster = if room == 0 or Sim.below(4) == 0 { slower } else { slower + any_up_to(room) }
  if is_slowing {
    Move { ..move, start_speed: faster, end_speed: slower }
  } else {
    Move { ..move, start_speed: slower, end_speed: faster }
  }
}

// Most moves from `any_move` have ramps of under a step, or never reach their cruise speed. These
// have short ramps, on timers so coarse that many neighboring intervals are equal.
fn any_coarse_move(max_steps: Int) -> Move {
  cruise_speed = u32(10 + Sim.below(90))
  Move {
    steps: any_up_to(max_steps),
    cruise_speed,
    acceleration: cruise_speed * any_up_to(100),
    deceleration: cruise_speed * any_up_to(100),
    timer_frequency: cruise_speed + any_up_to(2000) - 1,
  }
}

pub fn any_move_to_change(max_steps: Int) -> Move {
  if Sim.below(2) == 0 { any_move(max_steps) } else { any_coarse_move(max_steps) }
}

// Returns a path with valid segments, rates and timer, though it may not meet its start or end
// speed. Ramps are often only a few steps long, so that many of them end beside a joint.
pub fn any_path(max_steps: Int) -> Path {
  timer_frequency = any_up_to(max_timer_frequency)
  top = Int(any_up_to(timer_frequency))
  segments = List.filled_by(1 + Sim.below(8), _ => Segment {
    steps: if Sim.below(4) == 0 { 0 } else { any_up_to(max_steps) },
    cruise_speed: u32(1 + Sim.below(top)),
    end_limit: if Sim.below(3) == 0 { any_speed(2 * top) } else { none },
  })

  Path {
    start_speed: any_speed(segments[0].cruise_speed),
    end_speed: any_speed(segments[segments.size - 1].cruise_speed),
    acceleration: any_rate(top),
    deceleration: any_rate(top),
    timer_frequency,
    segments,
  }
}

fn any_speed(limit: Int) -> u32 {
  if Sim.below(3) == 0 { 0 } else { u32(1 + Sim.below(limit)) }
}

fn any_rate(speed: Int) -> u32 {
  if Sim.below(4) == 0 { return any_up_to(u32.max_value()) }
  u32(1 + Sim.below(min(1 + speed * speed / any_up_to(32), u32.max_value())))
}

// Takes a refusal's advice, as a caller would.
pub fn any_accepted_path(max_steps: Int) -> Path {
  var path = any_path(max_steps)
  _ = plan_path(path) catch reason {
    if reason is :cannot_stop(highest) { path.start_speed = highest }
  }

  _ = plan_path(path) catch reason {
    if reason is :cannot_reach(highest) { path.end_speed = highest }
  }

  path
}
