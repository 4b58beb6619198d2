// What the tests of moves, changes and paths all use.
import ../stepper { Move, plan }

pub const plotter = Move {
  steps: 10_000,
  cruise_speed: 4000,
  acceleration: 8000,
  deceleration: 16_000,
  timer_frequency: 1_000_000,
}

pub fn intervals_of(move: Move) -> List<u32> { plan(move).list() }

pub fn total(intervals: [u32]) -> Int { intervals.sum(interval => Int(interval)) }

// Takes the next `count` intervals from a move or a path, and returns their total.
pub fn skip<P: Iterator of u32>(edit profile: P, count: Int) -> Int {
  total(List.filled_by(count, _ => profile.next() else panic("there are that many steps left")))
}
