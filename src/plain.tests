// The plain version of the practice trials, which follows every plan through every one of them.
import ./lanes { Baseline, Batch, BreakingPoint, Outcome }
import ./odds { width }
import ./practice { Candidate, Stop }
import ./program { Plan, Program }
import ./risk { Span }

pub type Trials {
  pub readonly entered: Program,
  pub readonly count: Size,
  batches: List<Batch>,  // The last may have spare lanes, whose answers are dropped.
}

// `first` is the number of the first trial.
pub fn Trials.new(entered: Program, seed: u64, first: Size, count: Size) -> Trials {
  batches = List.filled_by(
    count.ceil_div(width),
    at => Batch(entered, lanes.numbered_trials(entered, seed, first + at * width)),
  )
  Trials { entered, count, batches }
}

pub fn Trials.run(self, plan: Plan) -> List<Outcome> {
  @flattened(@batches.map(batch => batch.run(@entered, plan)))
}

// See Baseline.breaking_points.
pub fn Trials.breaking_points(self, plan: Plan) -> List<BreakingPoint> {
  @flattened(@batches.map(batch => Baseline(batch, @entered).breaking_points(@entered, plan)))
}

fn Trials.flattened<T: Plain>(self, rows: [[T; width]]) -> List<T> {
  List.filled_by(@count, at => rows[at / width][at % width])
}

pub fn Trials.stopping(self, allowed: Size, plan: Plan) -> (Plan, Stop) {
  var points = @breaking_points(plan)
  points.sort_by_int(point => point.count)
  if points[allowed].count > @entered.all_extras(plan) { return (plan, :year_end) }
  counts = Span.all.map(span => points[..allowed + 1].count(point => point.span == span))
  stop: Stop = if counts[0] >= max(counts[1], counts[2]) {
    :funds(:this_year)
  } else if counts[1] >= counts[2] {
    :funds(:next_year)
  } else {
    :funds(:both_years)
  }

  (@entered.stopped_after(plan, max(points[allowed].count - 1, 0)), stop)
}

pub fn Trials.scored(self, plan: Plan) -> Candidate {
  var most = copy @entered.promised, move_ins: i128 = 0
  for outcome in @run(plan) {
    for month, count in outcome.issued { most[month] = max(most[month], Int(count)) }
    move_ins += outcome.move_ins()
  }

  Candidate { plan: most, move_ins }
}
