// The promise that cutting a move into segments changes none of its intervals.
part of proved

spec fn is_cut_from(path: Path, move: Move) -> Bool {
  path.segments.size >= 1
    and path.steps() == move.steps
    and (every segment in path.segments {
      segment.cruise_speed == move.cruise_speed and segment.end_limit is none
    })
    and (path.start_speed, path.end_speed) == (move.start_speed, move.end_speed)
    and (path.acceleration, path.deceleration) == (move.acceleration, move.deceleration)
    and path.timer_frequency == move.timer_frequency
}

// Runs a path, and the move that it was cut from.
pub fn run_cut_and_whole(path: Path, move: Move) -> (List<u32>, List<u32>) {
  proved require is_cut_from(path, move)
  claim succeeds == move.is_possible()
  claim if succeeds { result.0 == result.1 }

  whole = run(move)
  proof cut_is_possible(path, move)
  cut = run_path(path)
  prove every step in 0..move.steps { cut[step] == whole[step] } by {
    cut_keeps_interval(path, move, step, cut[step])
    legs.interval_is_unique(move.leg(), step, cut[step], whole[step])
  }

  (cut, whole)
}
