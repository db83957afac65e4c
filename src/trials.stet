// A numbered run of trials, spread over all cores, on which any plan can be tried.
import parallel
import ./lanes { Batch, BreakingPoint, Outcome }
import ./odds { width }
import ./program { Plan, Program }

pub type Trials {
  pub readonly entered: Program,
  pub readonly count: Size,
  batches: List<Batch>,  // The last may have spare lanes, whose answers are dropped.
}

// `first` is the number of the first trial.
pub fn Trials.new(entered: Program, seed: u64, first: Size, count: Size) -> Trials {
  batches =
    parallel.filled_by(count.ceil_div(width), at => Batch(entered, seed, first + at * width))
  Trials { entered, count, batches }
}

pub fn Trials.run(self, plan: Plan) -> List<Outcome> {
  @flattened(parallel.map(@batches, batch => batch.run(@entered, plan)))
}

// See Batch.breaking_points.
pub fn Trials.breaking_points(self, plan: Plan) -> List<BreakingPoint> {
  @flattened(parallel.map(@batches, batch => batch.breaking_points(@entered, plan)))
}

fn Trials.flattened<T: Plain>(self, rows: [[T; width]]) -> List<T> {
  claim result.size == @count

  List.filled_by(@count, at => rows[at / width][at % width])
}
