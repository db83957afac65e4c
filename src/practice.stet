// The search's practice trials, and what it can ask of them.
//
// Where a plan has to stop depends only on the few trials that overspend soonest. So every trial
// gets a ceiling, and only those whose ceiling doesn't clear a plan are watched, which means
// followed exactly. The answers are those that following every trial would give.
import parallel
import sorted
import ./books as lane_books { Books }
import ./ceilings as cost_ceilings { Ceilings }
import ./chance { Trial }
import ./lanes { Batch, BreakingPoint }
import ./odds { Odds, Row, width }
import ./program { Plan, Program }
import ./watched as watched_trials { Watched }

// What keeps a plan from going on for one more voucher.
pub type Stop = this_years_budget | next_years_budget | year_end

// `move_ins` is the expected number, times the number of trials and `chance.certain`. It's exact,
// so plans that issue the same number of vouchers tie.
pub data Candidate { plan: Plan, move_ins: i128 }

// Of two plans that house as many, the one that does it sooner is better.
pub fn Candidate.beats(self, other: Candidate) -> Bool {
  (@move_ins, @plan[..]) > (other.move_ins, other.plan[..])
}

pub type Practice {
  pub readonly entered: Program,
  pub readonly count: Size,
  // what one voucher adds to `move_ins`, if every trial issues it
  pub readonly voucher_move_ins: i128,
  screened: List<Screened>,  // The trial at place n is in lane n % width of item n / width.
  watched: List<Box<Watched>> = [],
}
  claim every batch in @screened { batch.is_for(@entered) }
  claim every batch in @watched { batch.entered == @entered }

// The last of these may have spare lanes, after the first `size`, whose answers are dropped.
type Screened {
  size: Size = 0,
  trials: Row<Trial> = lanes.blank_trials,
  before_plan: Books = Books {},
  ceilings: Ceilings = Ceilings.blank(),
  is_watched: Row<Bool> = [false; width],
}

spec fn Screened.is_for(self, entered: Program) -> Bool {
  @ceilings.are_for(entered, @trials, @before_plan)
    and every k in 0..width { @before_plan.are_up_to(k, entered, @trials[k], [0; 12], 0) }
}

// `first` is the number of the first trial.
pub fn Practice.new(entered: Program, seed: u64, first: Size, count: Size) -> Practice {
  claim result.entered == entered

  // Filling these in place takes half the memory of making a list on several cores.
  var screened = List.filled(count.ceil_div(width), Screened {})
  screened.parallel_each((at, edit item) => {
    trials = lanes.numbered_trials(entered, seed, first + at * width)
    batch = Batch(entered, trials)
    ceilings = Ceilings(batch.odds, entered, batch.before_plan)
    item = Screened {
      size: min(count - at * width, width),
      trials,
      before_plan: batch.before_plan,
      ceilings,
    }
  })

  voucher_move_ins = screened.sum(batch => batch.total_finds())
  Practice { entered, count, voucher_move_ins, screened }
}

fn Screened.total_finds(self) -> Int { @trials[..@size].sum(trial => Int(trial.finds)) }

// Stops a plan as late as it can while overspending in at most `allowed` of the trials. Also says
// why it stops, which is the budget that more of the overspent trials would be over.
pub fn Practice.stopping(edit self, allowed: Size, plan: Plan) -> (Plan, Stop) {
  require allowed < @count
  proved require @entered.can_issue(plan)
  claim @entered == old @entered and program.is_part_of(result.0, plan)

  var broken = List<Broken>(), followed = 0
  loop {
    broken.extend(@broken_trials(followed, plan))
    followed = @watched.size
    var last = plan.sum()
    if broken.size > allowed {
      sorted.select_nth(edit broken, allowed, (a, b) => a.is_before(b))
      broken.truncate(allowed + 1)
      last = broken[allowed].point.count
    }

    // Watching too many at once would be a waste, as the next ones may well bring `last` forward.
    if not @watch_suspects(program.stopped_after(plan, last), max(allowed + 1, followed * width)) {
      break
    }
  }

  if broken.size <= allowed { return (plan, :year_end) }
  is_this_year = broken.count(trial => trial.point.only_this_year) * 2 > allowed
  stop: Stop = if is_this_year { :this_years_budget } else { :next_years_budget }
  (program.stopped_after(plan, max(broken[allowed].point.count - 1, 0)), stop)
}

// A trial that a plan overspends in.
data Broken { point: BreakingPoint, place: Size }

inline fn Broken.is_before(self, other: Broken) -> Bool {
  (@point.count, @place) < (other.point.count, other.place)
}

// Leaves out the first `skipped` watched batches.
fn Practice.broken_trials(edit self, skipped: Size, plan: Plan) -> List<Broken> {
  proved require @entered.can_issue(plan)

  edit batches = @watched[skipped..]
  entered = @entered
  var points = List.filled(batches.size, [BreakingPoint { count: 0, only_this_year: false }; width])
  parallel.each_index(batches.size, at => {
    points[at] = batches[at].breaking_points(entered, plan)
  })

  var broken = List<Broken>()
  total = plan.sum()
  for at, batch in batches {
    for k, place in batch.places {
      if points[at][k].count <= total { broken.push(Broken { point: points[at][k], place }) }
    }
  }

  broken
}

// A strain above this is near enough that some later plan is likely to make a suspect of the trial.
const near_strain = 0.95

// Trials are watched this many at a time, if enough are near, to fill a batch for several cores.
const watch_step = 4 * width

// A suspect is a trial that isn't watched, and that the plan may overspend in. This watches the
// most strained, up to about `most` of them, and returns whether there were any.
fn Practice.watch_suspects(edit self, plan: Plan, most: Size) -> Bool {
  proved require @entered.can_issue(plan)

  strains = parallel.map(@screened, batch => batch.strains(@entered, plan))
  suspects = strains.sum(row => row.count(strain => strain > 1.0))
  if suspects == 0 { return false }

  var near = List<(F32, Size)>()
  for at, row in strains {
    for k, strain in row {
      if strain > near_strain { near.push((strain, at * width + k)) }
    }
  }

  count = min(min(suspects, most).round_up(watch_step), near.size)
  sorted.select_nth(edit near, count - 1, (a, b) => a.0 > b.0)
  near.truncate(count)

  // Trials that are strained alike overspend at about the same voucher, so they go together.
  near.sort_by_int(((strain, _)) => Int(strain.bits()))
  places = near.map(((_, place)) => place)
  for place in places { @screened[place / width].is_watched[place % width] = true }
  @watched.append(
    parallel.filled_by(
      count.ceil_div(width),
      at => Box.of(@gathered(places.chunk_up_to(at, width))),
    )
  )
  true
}

// Those that are watched, and the spare lanes, get 0.
fn Screened.strains(self, entered: Program, plan: Plan) -> Row<F32> {
  proved require @is_for(entered) and entered.can_issue(plan)

  var strains = @ceilings.strains(entered, @before_plan, plan, proof_only(@trials))
  for k in 0..width {
    strains[k] = if @is_watched[k] | (k >= @size) { 0.0 } else { strains[k] }
  }

  strains
}

// Spare lanes repeat the last trial, so that they make no more work.
fn Practice.gathered(self, places: [Size]) -> Watched {
  claim result.entered == @entered

  var trials = lanes.blank_trials, before_plan = Books {}
  for k in 0..width {
    invariant every done in 0..k {
      before_plan.are_up_to(done, @entered, trials[done], [0; 12], 0)
    }

    place = places[min(k, places.size - 1)]
    from = @screened[place / width]
    trials[k] = from.trials[place % width]
    before_plan.copy_lane(k, from.before_plan, place % width)
  }

  Watched(@entered, places, Batch { odds: Odds(trials), before_plan })
}

// Also lowers each month's number to the most that any trial has free vouchers for.
pub fn Practice.scored(self, plan: Plan) -> Candidate {
  claim program.is_part_of(result.plan, plan)

  var all = Candidate { plan: [0; 12], move_ins: 0 }
  for part in parallel.map(@screened, batch => batch.scored(@entered, plan)) {
    for month in 0..12 { all.plan[month] = max(all.plan[month], part.plan[month]) }
    all.move_ins += part.move_ins
  }

  all
}

fn Screened.scored(self, entered: Program, plan: Plan) -> Candidate {
  proved require @is_for(entered)
  claim program.is_part_of(result.plan, plan)

  if @before_plan.has_vouchers_for(entered, plan) {
    return Candidate { plan, move_ins: i128(@total_finds()) * plan.sum() }
  }

  var most: Plan = [0; 12], move_ins: i128 = 0
  outcomes = Batch { odds: Odds(@trials), before_plan: @before_plan }.run(entered, plan)
  for outcome in outcomes[..@size] {
    for month, count in outcome.issued { most[month] = max(most[month], Int(count)) }
    move_ins += outcome.move_ins()
  }

  Candidate { plan: most, move_ins }
}
