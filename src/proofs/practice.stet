// Why watching only the suspects gives the answers that following every practice trial would.
part of practice

spec fn Screened.has_ceilings(self, entered: Program) -> Bool {
  @ceilings.are_for(entered, @trials, @before_plan)
    and every k in 0..width { @before_plan.are_before_plan(k, entered, @trials[k]) }
}

// It's the sample's batch number `at`.
spec fn Screened.is_for(self, sample: Sample, at: Int) -> Bool {
  @has_ceilings(sample.entered)
    and @size == min(sample.count - at * width, width)
    and every k in 0..width { @trials[k] == sample.trial(at * width + k) }
    and every k in 0..width {
      @is_unavoidable[k] == model.overspends(sample.entered, @trials[k], sample.entered.promised)
    }
}

spec fn Screened.are_strains(self, strains: Row<F32>, entered: Program, plan: Plan) -> Bool {
  every k in 0..width {
    if @is_watched[k] or k >= @size {
      not (strains[k] > near_strain)
    } else {
      strains[k] > 1.0 or not model.overspends(entered, @trials[k], plan)
    }
  }
}

spec fn is_watched_for(batch: Watched, sample: Sample) -> Bool {
  batch.entered == sample.entered
    and batch.places.size <= width
    and every k, place in batch.places { batch.batch.odds.trials[k] == sample.trial(place) }
}

spec fn are_points(points: Row<BreakingPoint>, batch: Watched, plan: Plan) -> Bool {
  every k, point in points {
    stopping.breaks_at(batch.entered, batch.batch.odds.trials[k], plan, point.count)
  }
}

// The places in the first `count` batches.
spec fn watched_places(watched: [Box<Watched>], count: Int) -> [Size] {
  if not (0 < count <= watched.size) { return [] }
  watched_places(watched, count - 1) + watched[count - 1].places
}

spec fn is_marked(screened: [Screened], place: Int) -> Bool {
  0 <= place < screened.size * width and screened[place / width].is_watched[place % width]
}

spec fn are_marked(places: [Size], screened: [Screened], count: Int) -> Bool {
  every place: Size {
    places.count_of(place) == Int(place < count and is_marked(screened, place))
  }
}

proof fn same_places(watched: [Box<Watched>], others: [Box<Watched>], count: Int) {
  require count <= watched.size,
    count <= others.size,
    every at in 0..count { watched[at].places == others[at].places }
  claim watched_places(watched, count) == watched_places(others, count)

  if count > 0 { same_places(watched, others, count - 1) }
}

proof fn chunks_add_up(watched: [Box<Watched>], from: Int, places: [Size], count: Int) {
  require 0 <= from <= count <= watched.size, watched.size - from == places.size.ceil_div(width)
  require every at in 0..watched.size - from {
    watched[from + at].places == places[at * width..min((at + 1) * width, places.size)]
  }

  claim watched_places(watched, count)
    == watched_places(watched, from) + places[..min((count - from) * width, places.size)]

  if count > from { chunks_add_up(watched, from, places, count - 1) }
}

spec fn is_near(strains: [Row<F32>], place: Int) -> Bool {
  0 <= place < strains.size * width and strains[place / width][place % width] > near_strain
}

spec fn times_near(near: [Near], place: Int) -> Int { near.count(trial => trial.place == place) }

proof fn no_suspects(strains: [Row<F32>], at: Int, lane: Int) {
  require 0 <= at < strains.size, 0 <= lane < width
  require strains.sum(row => row.count(strain => strain > 1.0)) == 0
  claim not (strains[at][lane] > 1.0)
}

// How many of the first `places` trials the plan's first `count` extras overspend in.
pub spec fn Sample.over_after(self, plan: Plan, count: Int, places: Int) -> Int {
  if places <= 0 { return 0 }
  @over_after(plan, count, places - 1)
    + Int(stopping.is_over(@entered, @trial(places - 1), plan, count))
}

spec fn over_among(sample: Sample, places: [Size], plan: Plan, count: Int) -> Int {
  places.count(place => stopping.is_over(sample.entered, sample.trial(place), plan, count))
}

spec fn broken_by(broken: [Broken], count: Int) -> Int {
  broken.count(trial => trial.point.count <= count)
}

spec fn are_within(broken: [Broken], sample: Sample, plan: Plan) -> Bool {
  every trial in broken {
    0 <= trial.point.count <= sample.entered.extras_before(plan, 12)
  }
}

// These are the broken trials among those that `places` has and `skipped` doesn't.
spec fn are_broken(
  broken: [Broken],
  sample: Sample,
  skipped: [Size],
  places: [Size],
  plan: Plan,
) -> Bool {
  are_within(broken, sample, plan)
    and every count in 0..sample.entered.extras_before(plan, 12) + 1 {
      over_among(sample, skipped, plan, count) + broken_by(broken, count)
        == over_among(sample, places, plan, count)
    }
}

// The same, except that once more than `allowed` have overspent, later ones may be left out.
spec fn are_soonest(
  broken: [Broken],
  allowed: Int,
  sample: Sample,
  places: [Size],
  plan: Plan,
) -> Bool {
  are_within(broken, sample, plan)
    and every count in 0..sample.entered.extras_before(plan, 12) + 1 {
      min(broken_by(broken, count), allowed + 1)
        == min(over_among(sample, places, plan, count), allowed + 1)
    }
}

proof fn one_more_place(
  before: [Broken],
  after: [Broken],
  sample: Sample,
  skipped: [Size],
  places: [Size],
  plan: Plan,
  trial: Broken,
) {
  spec point = trial.point.count

  require are_broken(before, sample, skipped, places, plan)
  require stopping.breaks_at(sample.entered, sample.trial(trial.place), plan, point)
  require after
    == if point <= sample.entered.extras_before(plan, 12) { before + [trial] } else { before }

  claim are_broken(after, sample, skipped, places + [trial.place], plan)

  prove every count in 0..sample.entered.extras_before(plan, 12) + 1 {
    over_among(sample, skipped, plan, count) + broken_by(after, count)
      == over_among(sample, places + [trial.place], plan, count)
  } by {
    stopping.costs_only_grow(sample.entered, sample.trial(trial.place), plan, count, point - 1)
    stopping.costs_only_grow(sample.entered, sample.trial(trial.place), plan, point, count)
  }
}

proof fn soonest_with_more(
  broken: [Broken],
  more: [Broken],
  allowed: Int,
  sample: Sample,
  followed: [Size],
  places: [Size],
  plan: Plan,
) {
  require are_soonest(broken, allowed, sample, followed, plan),
    are_broken(more, sample, followed, places, plan)
  claim are_soonest(broken + more, allowed, sample, places, plan)
}

proof fn first_are_soonest(broken: [Broken], allowed: Int, count: Int) {
  require 0 <= allowed < broken.size
  require every at in 0..allowed + 1 { broken[at].point.count <= broken[allowed].point.count }
  require every at in allowed..broken.size { broken[at].point.count >= broken[allowed].point.count }
  claim min(broken_by(broken[..allowed + 1], count), allowed + 1)
    == min(broken_by(broken, count), allowed + 1)
}

// `places` has each trial that the plan overspends in just once, and none that isn't in the sample.
spec fn has_every_overspent(places: [Size], sample: Sample, plan: Plan) -> Bool {
  every place: Size {
    if place >= sample.count {
      places.count_of(place) == 0
    } else {
      places.count_of(place) == 1 or not model.overspends(sample.entered, sample.trial(place), plan)
    }
  }
}

spec fn over_below(sample: Sample, places: [Size], plan: Plan, count: Int, end: Int) -> Int {
  places.count(
    place => place < end and stopping.is_over(sample.entered, sample.trial(place), plan, count)
  )
}

proof fn watched_are_enough(
  sample: Sample,
  places: [Size],
  plan: Plan,
  stopped: Plan,
  last: Int,
  count: Int,
  end: Size,
) {
  require sample.entered.stops_after(stopped, plan, last),
    has_every_overspent(places, sample, stopped)
  require count <= last, end <= sample.count
  claim over_below(sample, places, plan, count, end) == sample.over_after(plan, count, end)

  if end > 0 {
    place = Size(end - 1)
    watched_are_enough(sample, places, plan, stopped, last, count, place)
    stopping.is_stopped_plan(sample.entered, sample.trial(place), plan, stopped, last)
    stopping.costs_only_grow(sample.entered, sample.trial(place), plan, count, last)
  }
}

proof fn stopped_sample(sample: Sample, plan: Plan, stopped: Plan, count: Int, end: Int) {
  require sample.entered.stops_after(stopped, plan, count)
  claim model.overspent(sample.entered, sample.seed, sample.first, end, stopped)
    == sample.over_after(plan, count, end)

  if end > 0 {
    stopped_sample(sample, plan, stopped, count, end - 1)
    stopping.is_stopped_plan(sample.entered, sample.trial(end - 1), plan, stopped, count)
  }
}

proof fn over_only_grows(sample: Sample, plan: Plan, count: Int, more: Int, end: Int) {
  require count <= more
  claim sample.over_after(plan, count, end) <= sample.over_after(plan, more, end)

  if end > 0 {
    over_only_grows(sample, plan, count, more, end - 1)
    stopping.costs_only_grow(sample.entered, sample.trial(end - 1), plan, count, more)
  }
}

proof fn counts_are_true(
  broken: [Broken],
  allowed: Int,
  sample: Sample,
  places: [Size],
  plan: Plan,
  stopped: Plan,
  last: Int,
  count: Int,
) {
  require 0 <= count <= last <= sample.entered.extras_before(plan, 12),
    0 <= sample.count <= model.last_trial
  require are_soonest(broken, allowed, sample, places, plan)
  require sample.entered.stops_after(stopped, plan, last),
    has_every_overspent(places, sample, stopped)
  claim min(broken_by(broken, count), allowed + 1)
    == min(sample.over_after(plan, count, sample.count), allowed + 1)

  watched_are_enough(sample, places, plan, stopped, last, count, Size(sample.count))
  prove every place in places { place < sample.count } by { count_of_positive(places, place) }
}

proof fn stop_is_right(
  broken: [Broken],
  allowed: Int,
  sample: Sample,
  places: [Size],
  plan: Plan,
  stopped: Plan,
  last: Int,
) {
  require allowed >= 0, broken.size <= allowed + 1, 0 <= sample.count <= model.last_trial
  require are_soonest(broken, allowed, sample, places, plan),
    every trial in broken { trial.point.count <= last }
  require last
    == if broken.size > allowed {
      broken[allowed].point.count
    } else {
      sample.entered.extras_before(plan, 12)
    }

  require sample.entered.stops_after(stopped, plan, last),
    has_every_overspent(places, sample, stopped)
  claim (sample.overspent(plan) <= allowed) == (broken.size <= allowed)
  claim sample.entered.stops_after(plan, plan, sample.entered.extras_before(plan, 12))
  claim if broken.size > allowed {
    sample.over_after(plan, last, sample.count) > allowed
      and (last == 0 or sample.over_after(plan, last - 1, sample.count) <= allowed)
  }

  stopped_sample(sample, plan, plan, sample.entered.extras_before(plan, 12), sample.count)
  counts_are_true(broken, allowed, sample, places, plan, stopped, last, last)
  prove broken_by(broken, last) == broken.size
  over_only_grows(sample, plan, last, sample.entered.extras_before(plan, 12), sample.count)
  if broken.size > allowed and last > 0 {
    counts_are_true(broken, allowed, sample, places, plan, stopped, last, last - 1)
  }
}

// For the trials in `from..until`, it has the plan's move-ins, and enough vouchers for each.
spec fn is_score(score: Candidate, sample: Sample, plan: Plan, from: Int, until: Int) -> Bool {
  program.is_part_of(score.plan, plan)
    and score.move_ins == sample.move_ins(plan, until) - sample.move_ins(plan, from)
    and every place in from..until {
      is_enough(score.plan, sample.entered, sample.trial(place), plan)
    }
}

spec fn is_enough(lowered: Plan, entered: Program, trial: Trial, plan: Plan) -> Bool {
  every month in 0..12 { model.issued(entered, trial, plan, month) <= lowered[month] }
}

proof fn scores_join(
  before: Candidate,
  part: Candidate,
  all: Candidate,
  sample: Sample,
  plan: Plan,
  middle: Int,
  until: Int,
) {
  require is_score(before, sample, plan, 0, middle), is_score(part, sample, plan, middle, until)
  require all.move_ins == before.move_ins + part.move_ins
  require every month in 0..12 { all.plan[month] == max(before.plan[month], part.plan[month]) }
  claim is_score(all, sample, plan, 0, until)
}

proof fn score_grows(
  before: Candidate,
  outcome: lanes.Outcome,
  score: Candidate,
  sample: Sample,
  plan: Plan,
  from: Int,
  place: Int,
) {
  require 0 <= from <= place, is_score(before, sample, plan, from, place)
  require outcome.is_of(sample.entered, sample.trial(place), plan)
  require score.move_ins == before.move_ins + outcome.move_ins()
  require every month in 0..12 {
    score.plan[month] == max(before.plan[month], outcome.issued[month])
  }

  claim is_score(score, sample, plan, from, place + 1)

  lanes.move_ins_are_the_models(outcome, sample.entered, sample.trial(place), plan)
}

proof fn issues_whole_plan(
  books: Books,
  lane: Int,
  entered: Program,
  trial: Trial,
  plan: Plan,
  end: Int,
) {
  require 0 <= lane < width, 0 <= end <= 12, entered.can_issue(plan)
  require books.are_before_plan(lane, entered, trial), books.has_room_for(entered, plan)
  claim model.all_issued(entered, trial, plan, end) == program.planned(plan, end)

  if end > 0 {
    month = end - 1
    issues_whole_plan(books, lane, entered, trial, plan, month)
    if month >= entered.first_month() {
      stopping.in_use_at_most(entered, trial, plan, month, month)
      model.within_vouchers(entered, trial, plan, month, month)
    }
  }
}

proof fn all_are_issued(batch: Screened, sample: Sample, at: Int, plan: Plan, size: Int) {
  require at >= 0, 0 <= size <= width, batch.is_for(sample, at), sample.entered.can_issue(plan)
  require batch.before_plan.has_room_for(sample.entered, plan)
  claim sample.move_ins(plan, at * width + size) - sample.move_ins(plan, at * width)
    == batch.trials[..size].sum(trial => Int(trial.finds)) * program.planned(plan, 12)

  if size > 0 {
    all_are_issued(batch, sample, at, plan, size - 1)
    issues_whole_plan(batch.before_plan, size - 1, sample.entered, batch.trials[size - 1], plan, 12)
  }
}

proof fn lowered_up_to(entered: Program, trial: Trial, plan: Plan, lowered: Plan, end: Int) {
  require program.is_part_of(lowered, plan), is_enough(lowered, entered, trial, plan), end <= 12
  claim model.all_issued(entered, trial, lowered, end)
    == model.all_issued(entered, trial, plan, end)
  claim every figure: model.Figure {
    model.up_to(entered, trial, lowered, end, figure)
      == model.up_to(entered, trial, plan, end, figure)
  }

  if end > 0 { lowered_up_to(entered, trial, plan, lowered, end - 1) }
}

proof fn lowering_changes_nothing(sample: Sample, plan: Plan, lowered: Plan, places: Int) {
  require program.is_part_of(lowered, plan)
  require every place in 0..places {
    is_enough(lowered, sample.entered, sample.trial(place), plan)
  }

  claim sample.move_ins(lowered, places) == sample.move_ins(plan, places)
  claim model.overspent(sample.entered, sample.seed, sample.first, places, lowered)
    == model.overspent(sample.entered, sample.seed, sample.first, places, plan)

  if places > 0 {
    lowering_changes_nothing(sample, plan, lowered, places - 1)
    lowered_up_to(sample.entered, sample.trial(places - 1), plan, lowered, 12)
  }
}
