// Times drawings for the scripts, and keeps track of whether any was wrong or too slow.

import hatching { Polygon, Run, Settings, hatch }

pub type Report { time_limit: Duration?, has_failed: Bool = false }

// The limit is for each drawing that's measured.
pub fn Report.new(time_limit: Duration?) -> Report { Report { time_limit } }

pub fn timed(polygons: [Polygon], settings: Settings) -> (List<Run>, Duration) {
  start = Clock.monotonic()
  runs = hatch(polygons, settings).runs
  (runs, Clock.monotonic() - start)
}

// Hatches a drawing, prints its size and its time, and checks its runs.
pub fn Report.measure(
  edit self,
  name: Str,
  polygons: [Polygon],
  settings: Settings,
  check: fn([Run]) -> Bool,
) {
  (runs, time) = timed(polygons, settings)
  (strokes, points) = (runs.sum(run => run.strokes.size), runs.sum(run => run.points.size))
  Console.print("{name}: {runs.size} runs, {strokes} strokes and {points} points, {time.ms()} ms")
  @record(is_right: check(runs), is_slow: @time_limit is some(limit) and time >= limit)
}

pub fn Report.record(edit self, is_right: Bool, is_slow: Bool) {
  if not is_right { Log.line("those are the wrong runs") }
  if is_slow { Log.line("that's too slow") }
  if is_slow or not is_right { @has_failed = true }
}

pub fn Report.exit_code(self) -> u8 {
  if @has_failed { 1 } else { 0 }
}
