// The search's practice trials, and what it can ask of them.
//
// Where a plan has to stop depends only on the few trials that overspend soonest. So every trial
// gets a ceiling, and only those whose ceiling doesn't clear a plan are watched, which means
// followed exactly. The answers are those that following every trial would give.
import parallel
import ./books as lane_books { Books }
import ./ceilings as cost_ceilings { Ceilings }
import ./chance { Trial }
import ./lanes { Baseline, Batch, BreakingPoint }
import ./model
import ./odds { Odds, Row, width }
import ./program { Plan, Program }
import ./risk { Span }
import ./stopping
import ./watched as watched_trials { Watched }

part proofs/practice

// What keeps a plan from going on for one more extra.
pub type Stop = funds(Span) | year_end

// `move_ins` is the expected number, times the number of trials and `chance.certain`. It's exact,
// so plans that issue the same number of vouchers tie.
pub data Candidate { plan: Plan, move_ins: i128 }

// Of two plans that house as many, the one that does it sooner is better.
pub fn Candidate.beats(self, other: Candidate) -> Bool {
  (@move_ins, @plan[..]) > (other.move_ins, other.plan[..])
}

pub type Practice {
  pub readonly entered: Program,
  pub readonly seed: ProofOnly<u64>,
  pub readonly first: ProofOnly<Size>,
  pub readonly count: Size,
  // what one voucher adds to `move_ins`, if every trial issues it
  pub readonly voucher_move_ins: i128,
  screened: List<Screened>,  // The trial at place n is in lane n % width of item n / width.
  watched: List<Box<Watched>> = [],
}
  claim @screened.size == @count.ceil_div(width)
  claim every at, batch in @screened { batch.is_for(@sample(), at) }
  claim every batch in @watched { is_watched_for(batch, @sample()) }

  // A trial is in one watched batch if it's marked as watched, and otherwise in none.
  claim are_marked(watched_places(@watched, @watched.size), @screened, @count)

// The practice trials, as the model has them.
pub spec data Sample { entered: Program, seed: u64, first: Int, count: Int }

pub spec fn Practice.sample(self) -> Sample {
  Sample { entered: @entered, seed: @seed, first: @first, count: @count }
}

pub spec fn Sample.trial(self, place: Int) -> Trial {
  model.numbered(@entered, @seed, @first + place)
}

// The expected move-ins in the first `places` trials.
pub spec fn Sample.move_ins(self, plan: Plan, places: Int) -> Int {
  if places <= 0 { return 0 }
  @move_ins(plan, places - 1) + model.move_ins(@entered, @trial(places - 1), plan)
}

pub spec fn Sample.overspent(self, plan: Plan) -> Int {
  model.overspent(@entered, @seed, @first, @count, plan)
}

// The last of these may have spare lanes, after the first `size`, whose answers are dropped.
type Screened {
  size: Size = 0,
  trials: Row<Trial> = lanes.blank_trials,
  before_plan: Books = Books {},
  ceilings: Ceilings = Ceilings.blank(),
  is_unavoidable: Row<Bool> = [false; width],  // Even issuing only the promises overspends.
  is_watched: Row<Bool> = [false; width],
}

// `first` is the number of the first trial.
pub fn Practice.new(entered: Program, seed: u64, first: Size, count: Size) -> Practice {
  claim result.sample() == Sample { entered, seed, first, count }

  // Filling these in place takes half the memory of making a list on several cores.
  var screened = List.filled(count.ceil_div(width), Screened {})
  screened.parallel_each((at, edit item) => {
    trials = lanes.numbered_trials(entered, seed, first + at * width)
    batch = Batch(entered, trials)
    ceilings = Ceilings(batch.odds, entered, batch.before_plan)
    item = Screened {
      size: min(count - at * width, width),
      trials,
      before_plan: batch.before_plan,
      ceilings,
      is_unavoidable: promises_overspend(batch, entered),
    }
  })

  voucher_move_ins = screened.sum(batch => batch.total_finds())
  Practice {
    entered,
    seed: proof_only(seed),
    first: proof_only(first),
    count,
    voucher_move_ins,
    screened,
  }
}

fn promises_overspend(batch: Batch, entered: Program) -> Row<Bool> {
  proved require batch.is_for(entered)
  claim every k in 0..width {
    result[k] == model.overspends(entered, batch.odds.trials[k], entered.promised)
  }

  batch.with_promises(entered).are_over(risk.funds(entered))
}

fn Screened.batch(self) -> Batch { Batch { odds: Odds(@trials), before_plan: @before_plan } }

pub fn Practice.first_batch(self) -> Batch {
  require @count > 0
  claim result.is_for(@entered)
  claim every k in 0..width { result.odds.trials[k] == @sample().trial(k) }

  @screened[0].batch()
}

fn Screened.total_finds(self) -> Int { @trials[..@size].sum(trial => Int(trial.finds)) }

// How many of the trials overspend even if only the promises are issued.
pub fn Practice.unavoidable(self) -> Size {
  claim result == @sample().overspent(@entered.promised)

  var total = 0
  for place in 0..@count {
    total += Int(@screened[place / width].is_unavoidable[place % width])
  }

  total
}

// Stops a plan's extras as late as it can while overspending in at most `allowed` of the trials.
// Also says why it stops, which is the funds that most of the overspent trials would exceed.
pub fn Practice.stopping(edit self, allowed: Size, plan: Plan) -> (Plan, Stop) {
  require allowed < @count
  proved require @entered.can_issue(plan)
  claim @sample() == (old self).sample() and program.is_part_of(result.0, plan)
  claim @entered.can_issue(result.0)
  claim (result.1 is :year_end) == (@sample().overspent(plan) <= allowed)
  claim if result.1 is :year_end { result.0 == plan }
  claim result.0 == @entered.promised or @sample().overspent(result.0) <= allowed

  // It's the promises and the plan's first extras, and one more would overspend in too many trials.
  claim @entered.stops_after(result.0, plan, @entered.extras_before(result.0, 12))
  claim result.1 is :year_end
    or @sample().over_after(plan, @entered.extras_before(result.0, 12) + 1, @count) > allowed

  spec sample = @sample()
  var broken = List<Broken>(), followed = 0
  loop {
    invariant @sample() == sample and 0 <= followed <= @watched.size
    invariant are_soonest(broken, allowed, sample, watched_places(@watched, followed), plan)

    spec (earlier, was_watched) = (broken, @watched)
    more = @broken_trials(followed, plan)
    proof same_places(was_watched, @watched, followed)
    broken.extend(more)
    proof soonest_with_more(
      earlier,
      more,
      allowed,
      sample,
      watched_places(@watched, followed),
      watched_places(@watched, @watched.size),
      plan,
    )
    followed = @watched.size
    keep_soonest(edit broken, allowed)
    last = if broken.size > allowed {
      broken[allowed].point.count
    } else {
      @entered.all_extras(plan)
    }

    // Watching too many at once would be a waste, as the next ones may well bring `last` forward.
    spec places = watched_places(@watched, followed)
    prove are_soonest(broken, allowed, sample, places, plan)
    stopped = @entered.stopped_after(plan, last)
    if not @watch_suspects(stopped, max(allowed + 1, followed * width)) {
      proof stop_is_right(broken, allowed, sample, places, plan, stopped, last)
      if broken.size <= allowed { return (plan, :year_end) }
      stop: Stop = :funds(commonest_span(broken))
      kept = @entered.stopped_after(plan, max(last - 1, 0))
      proof stopped_sample(sample, plan, kept, max(last - 1, 0), @count)
      proof stopping.stopped_total(@entered, plan, kept, max(last - 1, 0), 12)
      proof over_only_grows(sample, plan, last, max(last - 1, 0) + 1, @count)
      return (kept, stop)
    }
  }
}

// A trial that a plan overspends in.
data Broken { point: BreakingPoint, place: Place }

// There are at most a million trials, so a place fits in the low bits of a key for sorting.
const places_in_key = 1 << 20
type Place = Int where 0 <= it < places_in_key

inline fn Broken.rank(self) -> Int { @point.count * places_in_key + @place }

// A tie goes to this year, and then to next year. That isn't `lanes.blame_order`, which is for one
// trial that's over in several spans. This is a vote between trials, and next year has to win it
// outright, as it has already had those trials' ties. The span only steers the search, so another
// order would be as safe, but could change some plans.
fn commonest_span(broken: [Broken]) -> Span {
  Span.all.max_by(span => broken.count(trial => trial.point.span == span))
    else panic("there are three")
}

// Keeps one more trial than is allowed, of those that overspend soonest. Ties go by place.
fn keep_soonest(edit broken: List<Broken>, allowed: Size) {
  claim every count: Int {
    min(broken_by(broken, count), allowed + 1) == min(broken_by(old broken, count), allowed + 1)
  }

  claim broken.size == min(old broken.size, allowed + 1)
    and every trial in broken { (old broken).has(trial) }
  claim if broken.size > allowed {
    every trial in broken { trial.point.count <= broken[allowed].point.count }
  }

  if broken.size <= allowed { return }
  broken.sort_by_int(trial => trial.rank())
  spec in_order = broken
  broken.truncate(allowed + 1)
  prove every count: Int {
    min(broken_by(broken, count), allowed + 1) == min(broken_by(in_order, count), allowed + 1)
  } by {
    first_are_soonest(in_order, allowed, count)
  }
}

// Leaves out the first `skipped` watched batches.
fn Practice.broken_trials(edit self, skipped: Size, plan: Plan) -> List<Broken> {
  require skipped <= @watched.size
  proved require @entered.can_issue(plan)
  claim @sample() == (old self).sample() and @watched.size == (old self).watched.size
  claim every at, batch in @watched { batch.places == (old self).watched[at].places }
  claim are_broken(
    result,
    @sample(),
    watched_places(@watched, skipped),
    watched_places(@watched, @watched.size),
    plan,
  )

  spec sample = @sample()
  points = breaking_points(edit @watched[skipped..], @entered, plan, proof_only(sample))
  proof same_places((old self).watched, @watched, @watched.size)
  var broken = List<Broken>()
  total = @entered.all_extras(plan)
  for at, batch in @watched[skipped..] {
    invariant are_broken(
      broken,
      sample,
      watched_places(@watched, skipped),
      watched_places(@watched, skipped + at),
      plan,
    )

    spec earlier = watched_places(@watched, skipped + at)
    for k, place in batch.places {
      invariant are_broken(
        broken,
        sample,
        watched_places(@watched, skipped),
        earlier + batch.places[..k],
        plan,
      )

      spec before = broken
      prove stopping.breaks_at(@entered, sample.trial(place), plan, points[at][k].count)
      trial = Broken { point: points[at][k], place }
      if trial.point.count <= total { broken.push(trial) }
      proof one_more_place(
        before,
        broken,
        sample,
        watched_places(@watched, skipped),
        earlier + batch.places[..k],
        plan,
        trial,
      )
    }
  }

  broken
}

fn breaking_points(
  edit batches: [Box<Watched>],
  entered: Program,
  plan: Plan,
  sample: ProofOnly<Sample>,
) -> List<Row<BreakingPoint>> {
  proved require sample.entered == entered and entered.can_issue(plan)
  proved require every batch in batches { is_watched_for(batch, sample) }
  claim result.size == batches.size
  claim every at, batch in batches {
    is_watched_for(batch, sample)
      and batch.places == (old batches)[at].places
      and are_points(result[at], batch, plan)
  }

  var points = List.filled(batches.size, [BreakingPoint { count: 0 }; width])
  parallel.each_index(batches.size, at => {
    invariant every other, batch in batches {
      is_watched_for(batch, sample) and batch.places == (old batches)[other].places
    }

    invariant every done in 0..at { are_points(points[done], batches[done], plan) }

    points[at] = batches[at].breaking_points(entered, plan)
  })

  points
}

// A strain above this is near enough that some later plan is likely to make a suspect of the trial.
const near_strain = 0.95

// Trials are watched this many at a time, if enough are near, to fill a batch for several cores.
const watch_step = 4 * width

// A suspect is a trial that isn't watched, and that the plan may overspend in. This watches the
// most strained, up to about `most` of them, and returns whether there were any.
fn Practice.watch_suspects(edit self, plan: Plan, most: Size) -> Bool {
  proved require @entered.can_issue(plan)
  spec places = watched_places((old self).watched, (old self).watched.size)
  claim @sample() == (old self).sample() and @watched.size >= (old self).watched.size
  claim watched_places(@watched, (old self).watched.size) == places
  claim result or has_every_overspent(places, @sample(), plan)

  spec sample = @sample()
  strains = @strains(plan)
  suspects = strains.sum(row => row.count(strain => strain > 1.0))
  if suspects == 0 {
    prove every place in 0..@count { not (strains[place / width][place % width] > 1.0) } by {
      no_suspects(strains, place / width, place % width)
    }

    return false
  }

  chosen = most_strained(strains, min(suspects, most).round_up(watch_step))
  prove every place in chosen { place < @count }
  batches = parallel.filled_by(
    chosen.size.ceil_div(width),
    at => Box.of(@gathered(chosen.chunk_up_to(at, width))),
  )

  mark_watched(edit @screened, chosen, proof_only(sample))
  spec before = @watched
  @watched.append(batches)

  // The earlier batches keep their places, and the new ones have just those that were chosen.
  proof same_places(before, @watched, before.size)
  proof chunks_add_up(@watched, before.size, chosen, @watched.size)
  prove watched_places(@watched, @watched.size) == places + chosen

  // So each is in one batch, as it was in none before.
  prove every place: Size {
    (places + chosen).count_of(place) == places.count_of(place) + chosen.count_of(place)
  }

  true
}

// Those that are watched, and the spare lanes, get 0.
fn Practice.strains(self, plan: Plan) -> List<Row<F32>> {
  proved require @entered.can_issue(plan)
  claim result.size == @screened.size
  claim every place in 0..@screened.size * width {
    strain = result[place / width][place % width]
    if place >= @count or is_marked(@screened, place) {
      not (strain > near_strain)
    } else {
      strain > 1.0 or not model.overspends(@entered, @sample().trial(place), plan)
    }
  }

  parallel.map(@screened, batch => batch.strains(@entered, plan))
}

fn Screened.strains(self, entered: Program, plan: Plan) -> Row<F32> {
  proved require @has_ceilings(entered) and entered.can_issue(plan)
  claim @are_strains(result, entered, plan)

  var strains = @ceilings.strains(entered, @before_plan, plan, proof_only(@trials))
  for k in 0..width {
    strains[k] = if @is_watched[k] | (k >= @size) { 0.0 } else { strains[k] }
  }

  strains
}

data Near { strain: u32, place: Size }  // The bits of strains are in the same order as they are.

// Returns the places of the most strained trials, up to `most` of those that are near.
fn most_strained(strains: [Row<F32>], most: Size) -> List<Size> {
  claim every place: Size { result.count_of(place) <= Int(is_near(strains, place)) }

  var near = List<Near>()
  for at, row in strains {
    for k, strain in row {
      invariant every place: Size {
        times_near(near, place) <= Int(place < at * width + k and is_near(strains, place))
      }

      if strain > near_strain {
        near.push(Near { strain: strain.bits(), place: at * width + k })
      }
    }
  }

  // Trials that are strained alike overspend at about the same voucher, so they go together.
  near.sort_by_int(trial => Int(trial.strain))
  near.remove_range(0, max(near.size - most, 0))
  places = near.map(trial => trial.place)
  prove every place: Size { places.count_of(place) == times_near(near, place) }

  places
}

fn mark_watched(edit screened: [Screened], places: [Size], sample: ProofOnly<Sample>) {
  proved require every at, batch in screened { batch.is_for(sample, at) }
  claim every at, batch in screened { batch.is_for(sample, at) }
  claim every place in 0..screened.size * width {
    is_marked(screened, place)
      == (is_marked(old screened, place) or places.count_of(Size(place)) > 0)
  }

  for done, place in places {
    invariant every other in 0..screened.size * width {
      is_marked(screened, other)
        == (is_marked(old screened, other) or places[..done].count_of(Size(other)) > 0)
    }

    screened[place / width].is_watched[place % width] = true
  }
}

// Spare lanes repeat the last trial, so that they make no more work.
fn Practice.gathered(self, places: [Size]) -> Watched {
  proved require places.size <= width and every place in places { place < @count }
  claim is_watched_for(result, @sample()) and result.places == places

  var trials = lanes.blank_trials, before_plan = Books {}
  for k in 0..width {
    invariant every done in 0..k {
      before_plan.are_before_plan(done, @entered, trials[done])
        and trials[done] == @sample().trial(places[min(done, places.size - 1)])
    }

    place = places[min(k, places.size - 1)]
    from = @screened[place / width]
    trials[k] = from.trials[place % width]
    before_plan.copy_lane(k, from.before_plan, place % width)
  }

  Watched(@entered, places, Baseline(Batch { odds: Odds(trials), before_plan }, @entered))
}

// How a plan does in the first few trials, all added up. `move_ins` is times `chance.certain`.
pub data Estimate {
  trials: Size,
  overspent: Int = 0,
  issued: Int = 0,
  move_ins: Int = 0,
  spent: Int = 0,
}

// These are enough to tell which months house more for the money, but not a plan's risk.
const estimate_trials = 256

pub fn Practice.estimate(self, plan: Plan) -> Estimate {
  var estimate = Estimate { trials: min(@count, estimate_trials) }
  for screened in @screened[..estimate.trials.ceil_div(width)] {
    for outcome in screened.batch().run(@entered, plan)[..screened.size] {
      estimate.overspent += Int(outcome.cost.exceeds(risk.funds(@entered)))
      estimate.issued += outcome.issued.sum(count => Int(count))
      estimate.move_ins += outcome.move_ins()
      estimate.spent += outcome.cost.spent
    }
  }

  estimate
}

// Also lowers each month's number to the most that any trial issues, but not below its promise.
pub fn Practice.scored(self, plan: Plan) -> Candidate {
  proved require @entered.can_issue(plan)
  claim @entered.can_issue(result.plan)
  claim program.is_part_of(result.plan, plan)
    and result.move_ins == @sample().move_ins(plan, @count)

  // The lowered plan does just the same in every practice trial.
  claim @sample().move_ins(result.plan, @count) == result.move_ins
  claim @sample().overspent(result.plan) == @sample().overspent(plan)

  sample: ProofOnly<Sample> = proof_only(@sample())
  var parts = List.filled(@screened.size, Candidate { plan: [0; 12], move_ins: 0 })
  parts.parallel_each((at, edit part) => {
    invariant every done in 0..at {
      is_score(parts[done], sample, plan, done * width, done * width + @screened[done].size)
    }

    part = @screened[at].scored(@entered, plan, sample, at)
  })

  var all = Candidate { plan: @entered.promised, move_ins: 0 }
  for at, part in parts {
    invariant is_score(all, sample, plan, 0, min(at * width, @count))

    spec before = all
    for month in 0..12 { all.plan[month] = max(all.plan[month], part.plan[month]) }
    all.move_ins += part.move_ins
    proof scores_join(before, part, all, sample, plan, at * width, min((at + 1) * width, @count))
  }

  proof lowering_changes_nothing(sample, plan, all.plan, @count)
  all
}

// This is the sample's batch number `at`.
fn Screened.scored(
  self,
  entered: Program,
  plan: Plan,
  sample: ProofOnly<Sample>,
  at: Size,
) -> Candidate {
  proved require sample.entered == entered and @is_for(sample, at) and entered.can_issue(plan)
  claim is_score(result, sample, plan, at * width, at * width + @size)

  if @before_plan.has_vouchers_for(entered, plan) {
    proof all_are_issued(self, sample, at, plan, @size)
    return Candidate { plan, move_ins: i128(@total_finds()) * plan.sum() }
  }

  var score = Candidate { plan: [0; 12], move_ins: 0 }
  outcomes = @batch().run(entered, plan)
  for k, outcome in outcomes[..@size] {
    spec before = score
    for month, count in outcome.issued { score.plan[month] = max(score.plan[month], Int(count)) }
    score.move_ins += outcome.move_ins()
    proof score_grows(before, outcome, score, sample, plan, at * width, at * width + k)
  }

  score
}
