# How Many Housing Vouchers

Tells a housing program how many rent vouchers it can safely issue each month.

It simulates many random years of apartment searches, expirations, move-outs and rent increases,
thirty-two at a time in SIMD lanes. It looks for the plan that houses the most households, and then
checks that plan's chance of overspending on fresh trials.

    stet build -o vouchers
    ./vouchers examples/riverside.json
    ./vouchers examples/riverside.json --limit 1 --trials 200000 --seed 7

The first report begins:

    Issue this many vouchers each month, or all the free ones if there are fewer.
    On average, 71.5 households move in with them.

    Month    Issue  Average issued
    2027-01      0             0.0
    2027-02      0             0.0
    2027-03     13            13.0
    2027-04     20            20.0

It goes on to how many fresh trials overspent, and to one trial's books, month by month. A trial
**overspends** if it goes over this year's budget, or if next year's couldn't pay twelve months for
everyone it leaves housed, unless [the reserve](#the-reserve) covers it. The year after next isn't
looked at, and rising rents can put that year over budget. Run it again each month with the new
totals.

| Option | Meaning | Default |
|-|-|-|
| `--limit` | The highest chance of overspending to accept, in percent | 5 |
| `--trials` | Fresh trials for each check, from 1,000 to 1,000,000 | 100,000 |
| `--seed` | Another seed gives other trials | 1 |

The exit code is 0 if a plan met the limit (even one that issues nothing, or only the promises), 1
if none did, 2 for a mistake in the file or the options, and 3 if the report couldn't be written.
The exit code speaks only of overspending, so it can be 0 when promises go unfilled.

## What to enter

Copy [examples/riverside.json](examples/riverside.json). Money is in dollars and cents, and a payment
is the program's share of a month's rent, up to $100,000.

| Field | Meaning |
|-|-|
| `year_starts`, `plan_from` | The budget year's first month, and the first month to plan |
| `budget`, `spent_so_far` | The year's budget, and what was spent before `plan_from` |
| `next_year_budget` | Optional. The same as `budget` if it's left out |
| `reserve` | Optional. What was left from earlier years when this one began. 0 if it's left out |
| `vouchers` | All that the program has, up to 1,000,000 |
| `housed`, `monthly_payments` | Households housed now, and the total paid for them each month |
| `searching` | Households searching now: those who have searched for 0 months, 1 month, and so on |
| `search_months` | How long a voucher lasts if it's not used, from 1 to 24 |
| `most_issued_per_month` | Optional. What staff can handle. Without it, a plan may issue all at once |
| `least_issued_per_month` | Optional. How many vouchers are promised for each month. Without it, none are |
| `months` | Optional. Your own `least` and `most` for any month, as described below |
| `new_payment` | The lowest and highest payment for a new lease today |
| `percent_who_find` | Of those given a voucher, how many find an apartment before it expires |
| `percent_who_leave_yearly` | Of those housed, how many move out in a year |
| `percent_rent_increase` | How much payments rise in a year |

After the year's first month, a `spent_so_far` of 0 is refused if any households are housed. If you've
truly paid nothing yet, enter 0.01. Any amount above 0 is taken as entered, so **a total that's out
of date isn't caught,** and can give a plan that's far riskier than its report says.

Each rate has a `low` and a `high`, such as the lowest and highest of past years, and each trial draws
its own from between them, independently of the other two. **The limit holds over the ranges as a
whole, not for each year within them.** The example's plan meets its 5% limit, but overspends in about
18% of the years in which only 9% leave. The advice says nothing about a year outside the ranges.

The advice also supposes that leases renew at random times of year. If most of yours renew in the
next month or two, the real risk can be several times the limit.

### Being more careful

**To be more careful, keep your ranges and lower `--limit`.** With `--limit 1`, the example houses
63.0 households in place of 71.5.

Don't get your advice from just one end of each range. **No one end of a range is the costliest for
every program, as more move-outs can cost more.** Where vouchers run out, each move-out frees one for
a new lease, which may cost far more than the old one did.

To see how a plan fares in one kind of year, [check it as your own](#checking-a-plan-of-your-own),
with that year's rates as both `low` and `high`.

## The reserve

    "reserve": 50000.00,

With this, the example houses 74.7 households in place of 71.5. The reserve can be spent on this
year's payments or on next year's, but **each dollar only once.** So a trial that's $20,000 over this
year's budget may be up to $30,000 over next year's, and a cent more is overspending. Budget that
goes unspent isn't added to the reserve, and a `next_year_budget` that's left out is still just
`budget`. Promises and plans of your own are checked on the same terms.

Enter it **as it stood when the year began,** and leave it so when you run it again, even if you've
drawn on it. What you drew is already in `spent_so_far`, which may be over the budget. The advice
treats all of it as there to spend, so leave out any part that you have to keep.

With a reserve above 0, the report says in how many trials it was needed. That's those that were over
either budget, whether or not the reserve was enough, and it isn't held to the limit. The table still
shows each budget as entered, and its "Trials over" counts the trials above that amount.

**The reserve is spent once, but the households that it pays for may stay for years.** So with a
reserve above 0, if the table's "Owed next year" is higher under "Middle trial" than under "Budget",
even by a cent, the report gives the difference:

    The middle trial owes $120,000.00 more than next year's budget. That can recur after the reserve is gone.

Before you follow such a plan, make sure that later budgets can pay for it. The file doesn't give
them, so the line changes neither the advice nor the exit code. It's there even if no plan met the
limit. **Later years aren't checked, even when the line is absent.**

## Promises, and your own numbers for a month

    "least_issued_per_month": 5,
    "months": [
      {"month": "2027-06", "least": 12, "most": 30},
      {"month": "2027-08", "least": 0, "most": 0}
    ],

This promises 5 vouchers a month, but has from 12 to 30 in June, and closes August. An entry's `least`
and `most` are each optional, and replace `least_issued_per_month` and `most_issued_per_month` for
that month, whether they're higher or lower. Entries come in any order. Those before `plan_from` have
no effect, so you can leave them in when you run it again.

The file is refused, with the month's name, if a month is outside the budget year or listed twice, or
if a month to be planned has a least that's above its most or above `vouchers`. So to close a month
when there's a `least_issued_per_month`, set its `least` to 0 too.

Each month first fills its promise, as far as vouchers are free. What's unfilled isn't carried over,
and isn't overspending. The rest of the month's number comes only from vouchers that are still free
after **keeping back one for each that's promised later.** So with 10 free, and only 4 promised, for
December, September issues at most 6, even if some of those would be back by December.

Promised vouchers count toward move-ins and against both budgets. The advice is never below a
promise, however short the money is. If even issuing only the promises doesn't meet the limit, the
report says that no plan did, and shows how the promises alone would do. With any promise to plan
for, the table has a Promised column, and the line under it says in how many trials some promise went
partly or wholly unfilled. That count isn't held to the limit, so look at it.

### Checking a plan of your own

Make the least and the most the same in every month. For a level 9 a month in the example, replace
its `most_issued_per_month` with:

    "least_issued_per_month": 9,
    "most_issued_per_month": 9,

For a month that's different, add an entry such as `{"month": "2027-06", "least": 12, "most": 12}`.
The exit code is 0 if your plan met the limit, and 1 if it didn't. Either way, the report shows how
many it houses and how often it overspends. A level 9 houses 70.2 and meets the limit, with 3.8% of
trials overspent. A level 10 doesn't, with 11.4%.

## How far short the advice can fall

The advice isn't the best possible plan. To be 99% sure of a 5% limit, it aims for a risk of about
4.6%, and luck in the trials moves that by a few tenths of a point. If a plan fails its check, the
next one aims only a little lower. These are measurements, of programs with no promises or
reserve, and not guarantees. With promises, read "only the promises" for "nothing" and "none".

- **Usually by 1 to 3%,** or a voucher or two in a small program. In the two examples, and three
  copies with tighter budgets, the worst of 150 seeds houses within 2% of the median seed, and
  within 3.5% of the same search with a million trials, aimed at a risk of the full 5%.
- **By up to about 3% for the plan's shape.** In 172 made-up programs of 60 to 400 vouchers, a
  separate search that could move vouchers between any two months housed at most 2.5% more.
- **By more near the limit,** when issuing nothing already overspends in over about 3.5% of years.
  Then many vouchers hang on a tenth of a point. The worst seed often houses 10 to 25% fewer than the
  median. Above about 4.4% it may get only the vouchers that add no risk, which can be under half as
  many. From about 4.7%, some seeds say to issue none, or that no plan met the limit.
- **By more with few trials.** With 1,000, the examples typically house 7% fewer, and up to about 20%
  fewer. Whenever the report allows fewer than 40 trials to overspend, it says "These are few trials
  for this limit, so the advice may be too cautious." **Any report with that line may say to issue
  none** where more trials would give a plan. Very small programs have met that when 8 or 23 may
  overspend. If only one may, or none, a seed of the examples may house under a third of the median,
  and about one in a hundred may say to issue none.

In the last two cases, raise `--trials`. Don't try seeds until one houses more, since the 99% is for
a single run.

## How sure it is

The search picks a plan on **practice trials,** and the plan is then checked on **fresh trials.** The
proofs are about a model, [src/model.stet](src/model.stet), which says what happens to each household
in a trial and what it costs, given its luck.

They start from the numbers as they were read, and end at the advice. **Reading the file and printing
the report are only tested.** So is how many households the advice houses, but for the last three rules
here.

**Proved,** for every run that finishes:
- **Every trial is costed right.** For any plan, this year's spending, what's owed next year and each
  month's vouchers issued are the model's, to the cent and the voucher. That holds in the fast SIMD
  lanes, and in the month-by-month books.
- **Vouchers.** No month of any trial has more out than the program owns. In the books, free,
  searching and housed add up to the program's vouchers in every month, issuing takes none that's in
  use, and the months' payments add up to the total.
- **Promises.** Once a month has issued a voucher beyond its promise, every later promise is filled.
  A plan fills just as much of each promise as issuing only the promises would. Each fresh trial is
  rightly marked if a promise went unfilled in it.
- **Nobody loses help in a trial.** How long a household is paid for, and how much, doesn't depend on
  either budget, on the reserve or on what's been spent. No payment falls. This says nothing of the
  years after next: a plan that leans on the reserve can leave more housed than the budget alone
  pays for.
- **The reserve.** A trial counts as overspent just when there's no way to divide the reserve between
  the two years so that both are paid for. Every plan is checked by that rule. The search uses it
  too, though with few trials it may hold back some of the money.
- **Payments.** A new lease costs today's payment, plus a twelfth of the yearly increase for each
  month from `plan_from` to its first payment, to the nearest cent, with half a cent going up. Those
  already housed start with shares that add up to `monthly_payments`.
- **Next year** is owed twelve months, with their rises, for each household that's still housed or
  that finds an apartment after this year ends. That's never less than twelve months at its last
  payment this year, or at its first if it moves in later.
- **The check.** A plan is recommended only if it ran on the full number of fresh trials, and the
  share of those that it overspends in is within the limit. That's checked on every run, and the
  proof is that the count is the true one and that no plan skips the check. At most four plans are
  checked, each on trials of its own, and none of those is a practice trial.
- **"No plan met the limit"** is the advice only if issuing only the promises, or nothing if there
  are none, failed such a check too. A share that's within the limit, but too near it to be 99% sure,
  counts as failing.
- **The least and the most.** The plan has nothing before `plan_from`, and every other month is
  between its least and its most, even if no plan met the limit.
- **A total of 0.** After the year's first month, a program with households housed gets no advice
  while its `spent_so_far` is 0. That's checked as the file is read.
- **Skipping trials changes nothing.** To save time, the search skips practice trials that a plan
  can't overspend in, and remembers costs. It still stops a plan at the same voucher, and expects the
  same move-ins, as following every practice trial would.
- **No harmless voucher is left out.** No month of a recommended plan could take one more voucher,
  within its most, that would house more and overspend in no more practice trials. That isn't proved
  of advice to issue none, or only the promises, or when the report says that its trials are few.
- **No room is left.** If every trial would turn out the same, no month of the recommended plan could
  take one more voucher, within its most, and so house more households without overspending. Moving
  vouchers between months may still house more.
- **No voucher waits for no reason.** If every trial would turn out the same, no voucher of the
  recommended plan could go out in an earlier month, within every month's least and most, and still
  house as many without overspending. That's about moving one voucher, and leaving the rest alone.

The compiler also checks that the advice and the report read no clock, file or outside randomness.

**Checked on every run:** that no sum overflows, or else the program stops. And, though it's proved
too, that the lanes and the books agree on the trial that's shown.

**Only tested:**
- That the luck is fair. The model takes each trial's rates, and each household's luck and monthly
  odds, from the same code as the lanes do. Tests check that they follow what was entered, and that
  one rent and rates of 0% or 100% make every trial turn out the same. A separate coin-flipping
  simulation gives the example's plan the same risk, with and without promises or a reserve.
- The 99% confidence, which is an exact binomial test.
- Reading the file, with its reserve and each month's least and most, and that good files are
  accepted.
- Printing the report, with its averages, its counts of trials that needed the reserve or left a
  promise unfilled, its line about few trials and its exit code.
- That the same file and options give the same bytes, and that a file without
  `least_issued_per_month`, `months` or `reserve` gets the report that it would if they didn't exist.
- That with nothing left to chance, a month's Issue is what's really issued, or its promise if that's
  more.
- How good the plan is. Beyond the promises, the search tries plans that start in some month, with
  any part of its vouchers, go at full pace and stop. If vouchers may run out, it also builds a plan
  from those that house the most for this year's money, which may be months apart. Then it adds any
  voucher that still fits, in any month. So it isn't sure to find the very best of all plans. In
  small programs it's compared with every plan of the first kind, and has to be within 3% and a
  voucher of plans of other shapes. Beyond about a hundred vouchers to issue, it tries only the
  likeliest starts, and may miss one that's slightly better. The estimates that steer those choices
  are only tested too, and so is that they use no fresh trial.
- That of two plans that house as many, the sooner wins, and that no household is given up to issue
  sooner. Where chance plays a part, ties are settled only among the plans that are tried.
- That bad luck costs only a few vouchers. The advice for generated programs is compared with plans
  that are plainly safe, and `slow/seeds.py` runs ten programs on 150 seeds each.

On four cores with AVX-512, the example takes about a tenth of a second. The 11,000 vouchers of
[examples/city.json](examples/city.json) take about a quarter of a second and 12 MB, or twice as
long with AVX2. A much higher `--limit` can take five to fifteen times as long, and large promises
up to about four times. A program that may run out of vouchers is slower still: up to about 4
seconds with 400 vouchers, and 40 with 11,000, or twice that if next year's money is tight too.
About one run in twenty has to search again, as does a program that's near the limit, and takes two
or three times as long. Time grows with vouchers and trials, so use fewer trials for a much larger
program. Even with the fewest, a million vouchers that may run out can take several minutes. A
million trials need 100 to 140 MB, or about 300 MB if vouchers may run out.
