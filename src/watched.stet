// A batch of the practice trials that are followed exactly.
import ./lanes { Batch, BreakingPoint }
import ./odds { Row }
import ./program { Plan, Program }

// `places` says which trial is in each lane. Any lanes after those are spare.
pub type Watched { pub readonly places: List<Size>, batch: Batch }

pub fn Watched.new(places: [Size], batch: Batch) -> Watched { Watched { places, batch } }

pub fn Watched.breaking_points(self, entered: Program, plan: Plan) -> Row<BreakingPoint> {
  @batch.breaking_points(entered, plan)
}
