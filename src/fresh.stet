// Runs one plan on a numbered run of trials, on all cores. Each batch is dropped once it has run.
import parallel
import ./chance
import ./lanes { Batch }
import ./model
import ./odds { width }
import ./program { Plan, Program }
import ./risk { Cost }

// `move_ins` is how many households are expected to move in with the plan's vouchers, times
// `chance.certain`.
pub data Ending { cost: Cost, move_ins: Int, fills_promises: Bool = true }

// `issued` is each month's total over all the trials.
pub data Run { endings: List<Ending>, issued: [Int; 12] }

pub spec fn Ending.is_of(self, entered: Program, trial: chance.Trial, plan: Plan) -> Bool {
  @cost.spent == model.total(entered, trial, plan, :spent)
    and @cost.owed == model.total(entered, trial, plan, :owed)
    and @move_ins == model.move_ins(entered, trial, plan)
    and @fills_promises == model.fills_promises(entered, trial, plan)
}

// `first` is the number of the first trial.
pub fn run(entered: Program, seed: u64, first: Size, count: Size, plan: Plan) -> Run {
  claim result.endings.size == count

  // No trial is skipped, or run in another's place.
  claim every at, ending in result.endings {
    ending.is_of(entered, model.numbered(entered, seed, first + at), plan)
  }

  var endings = List.filled(count, Ending { cost: Cost { spent: 0, owed: 0 }, move_ins: 0 })
  var by_batch = List.filled(count.ceil_div(width), [u32(0); 12])
  parallel.each_index(by_batch.size, at => {
    outcomes =
      Batch(entered, lanes.numbered_trials(entered, seed, first + at * width)).run(entered, plan)

    // The last batch may have spare lanes, whose answers are dropped.
    for k, edit ending in endings.chunk_up_to(at, width) {
      spec trial = model.numbered(entered, seed, first + at * width + k)
      proof lanes.move_ins_are_the_models(outcomes[k], entered, trial, plan)
      proof lanes.fills_as_the_model_does(outcomes[k], entered, trial, plan)
      ending = Ending {
        cost: outcomes[k].cost,
        move_ins: outcomes[k].move_ins(),
        fills_promises: outcomes[k].fills(entered.promised),
      }

      for month in 0..12 { by_batch[at][month] += outcomes[k].issued[month] }
    }
  })

  var issued = [0; 12]
  for batch in by_batch {
    for month in 0..12 { issued[month] += batch[month] }
  }

  Run { endings, issued }
}
