// Looks for the plan that houses the most households, on practice trials. It only proposes: fresh
// trials decide.
//
// A later voucher costs less this year, and leaves more owed for the next, since its household has
// had less time to move out. So for a given total, the best months tend to be next to each other,
// and the search tries plans that start in some month, go at full pace, and stop. Then it tops up
// the best of them, in any month that has room. Every plan issues the promises, so it's only the
// extras that start and stop.
//
// If vouchers run out, the best months may be far apart. So then it also tries the plan that thrift
// builds, and keeps the better of the two.
//
// If nothing is left to chance, it ends by moving vouchers to earlier months wherever they fit.
import ./certainty { is_soonest_if_certain }
import ./practice as practice_trials { Candidate, Practice, Sample, Stop }
import ./program { Month, Plan, Program }
import ./sooner
import ./thrift

// A plan that passes up the first `delay` extras that staff could issue, and stops when it must.
// If it couldn't be the best, its candidate supposes that there's always a free voucher.
data Start { delay: Size, candidate: Candidate, stop: Stop }

// The starts that haven't been tried, between two that have.
data Gap { sooner: Start, later: Start }

// Nothing is gained by delaying a plan that never has to stop.
fn Gap.is_settled(self) -> Bool {
  @later.delay - @sooner.delay <= 1
    or @sooner.candidate == @later.candidate
    or @sooner.stop is :year_end
}

// The number housed peaks where one reason to stop gives way to another. That can be far above both
// ends, as when a plan just gets through to the last month, whose vouchers cost nothing this year.
fn Gap.may_peak(self, best: Candidate) -> Bool {
  @sooner.stop != @later.stop or @sooner.candidate == best or @later.candidate == best
}

// Away from the peaks, a start can only win by a little. Those starts are tried until their number
// times the best plan's vouchers reaches this, so all are in a small program, where a little
// matters.
const thorough_effort = 10_000

type Search { allowed: Size, best: Candidate }

// Staff can issue the best plan, its score is true, and it's within the allowance unless it has
// no extras.
spec fn Search.is_sound(self, sample: Sample) -> Bool {
  sample.entered.can_issue(@best.plan)
    and @best.move_ins == sample.move_ins(@best.plan, sample.count)
    and (@best.plan == sample.entered.promised or sample.overspent(@best.plan) <= @allowed)
}

// Staff can't issue `count` more in this month, or they'd overspend too often, or house nobody
// more.
pub spec fn is_full(sample: Sample, allowed: Int, plan: Plan, month: Month, count: Size) -> Bool {
  more = program.with_more(plan, month, count) else return true
  not sample.entered.can_issue(more)
    or sample.overspent(more) > allowed
    or sample.move_ins(more, sample.count) <= sample.move_ins(plan, sample.count)
}

// Returns the best plan found that overspends in at most `allowed` of the trials. That's the plan
// that issues only the promises if there's no other, even if it overspends in more.
pub fn best_plan(edit practice: Practice, allowed: Size) -> Plan {
  require allowed < practice.count
  spec sample = (old practice).sample()
  claim practice.sample() == sample and sample.entered.can_issue(result)
  claim result == sample.entered.promised or sample.overspent(result) <= allowed
  claim every month in 0..12 { is_full(sample, allowed, result, month, 1) }
  claim if sample.first == 0 { is_soonest_if_certain(sample.entered, sample.seed, result) }

  var search = Search { allowed, best: practice.scored(practice.entered.promised) }
  search.try_starts(edit practice)
  search.top_up(edit practice)
  if may_run_out(practice, practice.entered.all_extras(search.best.plan) + 1)
      and search.keep_if_best(thriftiest(edit practice, allowed)) {
    search.top_up(edit practice)
  }

  // A voucher that goes out sooner may have a lower rent, or be back in time to be issued again.
  while search.bring_forward(edit practice) { search.top_up(edit practice) }

  search.best.plan
}

// The plan that passes up the first `delay` extras that staff could issue, and issues the rest.
fn delayed(entered: Program, delay: Size) -> Plan {
  claim entered.can_issue(result)

  var plan: Plan = [0; 12]
  for month in entered.first_month()..12 { plan[month] = entered.pace(month) }
  passed_up = entered.stopped_after(plan, delay)
  for month in 0..12 { plan[month] -= entered.extras(passed_up, month) }
  plan
}

// Whether the promises and the year's last `count` extras may not all be free. If they are, no
// other extras cost less this year.
fn may_run_out(practice: Practice, count: Size) -> Bool {
  most = practice.entered.all_extras(delayed(practice.entered, 0))
  latest = delayed(practice.entered, max(most - count, 0))
  estimate = practice.estimate(latest)
  estimate.issued < estimate.trials * latest.sum()
}

// Takes as many of thrift's steps as fit, and what fits of the next.
fn thriftiest(edit practice: Practice, allowed: Size) -> Candidate {
  require allowed < practice.count
  claim practice.sample() == (old practice).sample()
    and Search { allowed, best: result }.is_sound(practice.sample())

  steps = thrift.steps(practice)
  var plan = copy practice.entered.promised, low = 0, high: Int = steps.size
  while low < high {
    middle = (low + high) / 2
    if practice.stopping(allowed, steps[middle].plan).1 is :year_end {
      (plan, low) = (steps[middle].plan, middle + 1)
    } else {
      high = middle
    }
  }

  var search = Search { allowed, best: practice.scored(plan) }
  next = steps.get(low) else return search.best
  _ = search.top_up_month(edit practice, next.month)

  // Thrift weighs only this year's money. If that isn't what ran out, other months may have room.
  if practice.stopping(allowed, next.plan).1 is not :funds(:this_year) {
    search.top_up(edit practice)
  }

  search.best
}

// Starts at full pace in each month, and then halves the gaps that may hold a better start.
fn Search.try_starts(edit self, edit practice: Practice) {
  proved require @is_sound(practice.sample())
  claim practice.sample() == (old practice).sample()
    and @is_sound(practice.sample())
    and @allowed == old @allowed

  var starts = List<Start>()
  var delay = 0
  for month in practice.entered.first_month()..12 {
    starts.push(@try_start(edit practice, delay))
    delay += practice.entered.most_extras(month)
  }

  loop {
    gaps = List.filled_by(starts.size - 1, at => Gap { sooner: starts[at], later: starts[at + 1] })
    next = @next_gap(practice, gaps) else return
    starts.insert(
      next + 1,
      @try_start(edit practice, (gaps[next].sooner.delay + gaps[next].later.delay) / 2),
    )
  }
}

fn Search.next_gap(self, practice: Practice, gaps: [Gap]) -> Int? {
  peak = gaps.find_where(gap => not gap.is_settled() and gap.may_peak(@best))
  if peak is not none or gaps.size * @best.plan.sum() >= thorough_effort { return peak }
  gaps.find_where(gap => not gap.is_settled() and gap.most_move_ins(practice) >= @best.move_ins)
}

// Adding a voucher at a plan's start can't let it stop any later.
fn Gap.most_move_ins(self, practice: Practice) -> i128 {
  @later.candidate.move_ins + practice.voucher_move_ins * (@later.delay - @sooner.delay - 1)
}

fn Search.try_start(edit self, edit practice: Practice, delay: Size) -> Start {
  proved require @is_sound(practice.sample())
  claim practice.sample() == (old practice).sample()
    and @is_sound(practice.sample())
    and @allowed == old @allowed

  unstopped = delayed(practice.entered, delay)

  // Few starts get further than the best has, and a short plan is quicker to try.
  short = practice.entered.stopped_after(unstopped, practice.entered.all_extras(@best.plan) + 1)
  var stopped = practice.stopping(@allowed, short)
  if stopped.1 is :year_end and short != unstopped {
    stopped = practice.stopping(@allowed, unstopped)
  }

  (plan, stop) = stopped
  at_most = Candidate { plan, move_ins: practice.voucher_move_ins * plan.sum() }
  candidate = if at_most.beats(@best) { practice.scored(plan) } else { at_most }
  _ = @keep_if_best(candidate)
  Start { delay, candidate, stop }
}

// Adds vouchers, soonest first, until no month is the better for one more. The step doubles while
// they fit, since there may be room for very many.
fn Search.top_up(edit self, edit practice: Practice) {
  proved require @is_sound(practice.sample())
  claim practice.sample() == (old practice).sample()
    and @is_sound(practice.sample())
    and @allowed == old @allowed
  claim every month in 0..12 { is_full(practice.sample(), @allowed, @best.plan, month, 1) }

  loop {
    var has_added = false
    for month in practice.entered.first_month()..12 {
      invariant has_added
        or every done in 0..month { is_full(practice.sample(), @allowed, @best.plan, done, 1) }

      if @top_up_month(edit practice, month) { has_added = true }
    }

    if not has_added { return }
  }
}

// Returns whether any were added.
fn Search.top_up_month(edit self, edit practice: Practice, month: Month) -> Bool {
  proved require @is_sound(practice.sample()) and month >= practice.entered.first_month()
  claim practice.sample() == (old practice).sample()
    and @is_sound(practice.sample())
    and @allowed == old @allowed
  claim result or (self == old self and is_full(practice.sample(), @allowed, @best.plan, month, 1))

  if not @try_adding(edit practice, month, 1) { return false }
  var step = 2
  while step > 0 {
    step = if @try_adding(edit practice, month, step) { step * 2 } else { step / 2 }
  }

  true
}

// Returns whether that made a better plan.
fn Search.try_adding(edit self, edit practice: Practice, month: Month, count: Size) -> Bool {
  proved require @is_sound(practice.sample()) and month >= practice.entered.first_month()
  claim practice.sample() == (old practice).sample()
    and @is_sound(practice.sample())
    and @allowed == old @allowed
  claim result
    or (self == old self and is_full(practice.sample(), @allowed, @best.plan, month, count))

  if @best.plan[month] + count > practice.entered.pace(month) { return false }
  var plan = copy @best.plan
  plan[month] += count
  practice.stopping(@allowed, plan).1 is :year_end and @keep_if_best(practice.scored(plan))
}

// Returns whether any vouchers were moved. One trial proposes the moves, and they're only kept if
// they house as many over all the trials, and overspend in none.
fn Search.bring_forward(edit self, edit practice: Practice) -> Bool {
  proved require @is_sound(practice.sample())
  spec sample = (old practice).sample()
  claim practice.sample() == sample and @is_sound(sample) and @allowed == old @allowed
  claim result or self == old self
  claim if not result and sample.first == 0 {
    is_soonest_if_certain(sample.entered, sample.seed, @best.plan)
  }

  batch = practice.first_batch()
  if not sooner.seems_certain(batch, practice.entered, @best.plan) { return false }
  plan = sooner.brought_forward(batch, practice.entered, @best.plan) else return false
  proof certainty.one_trial_tells(sample, plan, @best.plan, sample.count)
  if practice.stopping(0, plan).1 is not :year_end { return false }
  candidate = practice.scored(plan)
  if candidate.move_ins < @best.move_ins { return false }
  @best = candidate
  true
}

fn Search.keep_if_best(edit self, candidate: Candidate) -> Bool {
  is_best = candidate.beats(@best)
  if is_best { @best = candidate }
  is_best
}
