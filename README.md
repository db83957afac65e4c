# How Many Housing Vouchers

This command tells a housing program how many rent vouchers it can safely issue each month. Some
vouchers are never used, and others turn into years of payments. So it simulates many random years,
called **trials,** of apartment searches, move-outs and rent increases. It looks for the plan that
houses the most households on practice trials, and then checks that plan's chance of overspending on
fresh ones.

## Running it

    stet build -o vouchers
    ./vouchers examples/riverside.json

The report begins with the plan:

    Issue this many vouchers each month, or all the free ones if there are fewer.
    On average, 71.5 households move in with them.

    Month    Issue  Average issued
    2027-01      0             0.0
    2027-02      0             0.0
    2027-03     13            13.0
    2027-04     20            20.0

It goes on to how many fresh trials overspent, and to one trial's books, month by month. Run it again
each month with the new totals.

A trial **overspends** if it goes over this year's budget, or if next year's couldn't pay twelve
months for everyone it leaves housed, unless [the reserve](#the-reserve) covers it. Spending the last
cent isn't overspending. **Later years aren't looked at,** and rising rents can put them over budget.

| Option | Meaning | Default |
|-|-|-|
| `--limit` | The highest chance of overspending to accept, in percent | 5 |
| `--trials` | Fresh trials for each check, from 1,000 to 1,000,000 | 100,000 |
| `--seed` | Another seed gives other trials | 1 |

The exit code is 0 if a plan met the limit (even one that issues nothing), 1 if none did, 2 for a
mistake in the file or the options, and 3 if the report couldn't be written.

## What to enter

Copy [examples/riverside.json](examples/riverside.json). Money is in dollars and cents, and a payment
is the program's share of a month's rent, up to $100,000.

| Field | Meaning |
|-|-|
| `year_starts`, `plan_from` | The budget year's first month, and the first month to plan |
| `budget`, `spent_so_far` | The year's budget, and what was spent before `plan_from` |
| `next_year_budget` | Optional. The same as `budget`, without the reserve, if it's left out |
| `reserve` | Optional. What was left from earlier years when this one began |
| `vouchers` | All that the program has, up to 1,000,000 |
| `housed`, `monthly_payments` | Households housed now, and the total paid for them each month |
| `searching` | Households searching now: those who have searched for 0 months, 1 month, and so on |
| `search_months` | How long a voucher lasts if it's not used, from 1 to 24 |
| `most_issued_per_month` | Optional. What staff can handle. Without it, a plan may issue all at once |
| `least_issued_per_month` | Optional. How many vouchers are promised for each month |
| `months` | Optional. Your own `least` and `most` for any month |
| `new_payment` | The lowest and highest payment for a new lease today |
| `percent_who_find` | Of those given a voucher, how many find an apartment before it expires |
| `percent_who_leave_yearly` | Of those housed, how many move out in a year |
| `percent_rent_increase` | How much payments rise in a year |

After the year's first month, a `spent_so_far` of 0 is refused if any households are housed. If you've
truly paid nothing yet, enter 0.01. Any other total is taken as entered, so **one that's out of date
isn't caught,** and can give a plan that's far riskier than its report says.

The advice supposes that leases renew at random times of year. **If most of yours renew in the next
month or two, the real risk can be several times the limit.**

Each rate has a `low` and a `high`, such as the lowest and highest of past years, and each trial draws
its own from between them, independently of the other two. **The limit holds over the ranges as a
whole, not for each year within them.** The example's plan meets its 5% limit, but overspends in about
18% of the years in which only 9% leave. The advice says nothing about a year outside the ranges.

### Being more careful

**Keep your ranges and lower `--limit`.** With `--limit 1`, the example houses 63.0 households.

Don't get your advice from just one end of each range. **No one end is the costliest for every
program, as more move-outs can cost more.** Where vouchers run out, each move-out frees one for a new
lease, which may cost far more than the old one did. To see how a plan fares in one kind of year,
[check it as your own](#checking-a-plan-of-your-own), with that year's rates as both `low` and `high`.

### The reserve

The reserve can pay for this year or for next, but **each dollar only once.** With a reserve of
$50,000, a trial that's $20,000 over this year's budget may be up to $30,000 over next year's. Budget
that goes unspent isn't added to it.

Enter it **as it stood when the year began,** even if you've drawn on it since. What you drew is
already in `spent_so_far`, which may be over the budget. The advice treats all of it as there to
spend, so leave out any part that you have to keep.

The report says how many trials needed the reserve, whether or not it was enough. That count isn't
held to the limit, and the table's "Trials over" still goes by each budget as entered.

**The reserve is spent once, but the households that it pays for may stay for years.** So if there's a
reserve and the middle trial owes more than next year's budget, the report adds a line like this:

    The middle trial owes $120,000.00 more than next year's budget. That can recur after the reserve is gone.

Before you follow such a plan, make sure that later budgets can pay for it. **They aren't checked,
even when the line is absent.**

### Promises, and your own numbers for a month

    "least_issued_per_month": 5,
    "months": [
      {"month": "2027-06", "least": 12, "most": 30},
      {"month": "2027-08", "least": 0, "most": 0}
    ],

This promises 5 vouchers a month, but has from 12 to 30 in June, and closes August. An entry's `least`
and `most` are each optional, and replace the usual ones, whether they're higher or lower. Entries
come in any order, and those before `plan_from` have no effect. The file is refused if a month is
outside the budget year or listed twice, or if a month to be planned has a least that's above its most
or above `vouchers`. That's why August needs a `least` of 0 here.

Each month first fills its promise, as far as vouchers are free. The rest of its number comes only
from vouchers that are still free after **keeping back one for each that's promised later,** even if
others would be back by then.

Promised vouchers count toward move-ins and against both budgets. The advice is never below a promise,
however short the money is. If even the promises alone don't meet the limit, the report says that no
plan did, and shows how they would do.

What's unfilled isn't carried over, and isn't overspending, so **the exit code can be 0 when promises
go unfilled.** Under the plan and its Promised column, the report says in how many trials one did, so
look at that count.

### Checking a plan of your own

Make the least and the most the same in every month. For a level 9 a month in the example, replace
its `most_issued_per_month` with:

    "least_issued_per_month": 9,
    "most_issued_per_month": 9,

Use `months` for any month that's different. The report shows how many your plan houses and how often
it overspends, and the exit code says whether it met the limit. A level 9 does, with 3.8% of trials
overspent. A level 10 doesn't, with 11.4%.

## How far short the advice can fall

The advice isn't the best possible plan. To be 99% sure of a 5% limit, it aims for a risk of about
4.6%, and a little lower after a plan fails its check. It also tries only some shapes of plan, which
[src/search.stet](src/search.stet) describes. These shortfalls were measured on programs with no
promises or reserve, and aren't guarantees. With promises, issuing "none" means issuing only those.

- **It usually falls 1 to 3% short,** or a voucher or two in a small program. A search that could
  move vouchers between any two months housed at most 2.5% more, in 172 made-up programs.
- **It falls further near the limit,** when issuing none already overspends in over about 3.5% of
  years. The worst seed then often houses 10 to 25% fewer than the median. Above about 4.4% it may
  house under half as many. From about 4.7%, some seeds say to issue none, or that no plan met the
  limit.
- **It falls further with few trials.** With 1,000, the examples typically house 7% fewer, and up to
  about 20% fewer. If the limit lets only one trial overspend, or none, a seed may house under a third
  of the median. **Any report that says "These are few trials for this limit" may say to issue none**
  where more trials would give a plan.

In the last two cases, raise `--trials`. **Don't try seeds until one houses more,** since the 99% is
for a single run.

## How long it takes

These were measured on four cores with AVX-512, with the default options unless they say otherwise.

| Run | Time | Memory |
|-|-|-|
| The example's 560 vouchers | 0.05 s | under 15 MB |
| The 11,000 of [examples/city.json](examples/city.json) | 0.16 s | under 15 MB |
| The example with a million trials | 0.6 s | about 100 MB |

The rest are **estimates,** from runs of earlier versions:
- A processor with only AVX2 takes twice as long. A much higher `--limit` can take five to fifteen
  times as long, and large promises up to four times.
- About one run in twenty has to search again, as does a program that's near the limit. That takes
  two or three times as long.
- A program that may run out of vouchers can take 4 seconds with 400 vouchers, and 40 with 11,000, or
  twice that if next year's money is tight too. On a million trials it can need 300 MB.
- Time grows with vouchers and trials, so use fewer trials for a much larger program. Even with the
  fewest, a million vouchers that may run out can take several minutes.

## What is proved

The proofs are about a model, [src/model.stet](src/model.stet), which says what happens to each
household in a trial and what it costs, given its luck. They start from the numbers as they were read,
end at the advice, and hold for every run that finishes. A sum that overflowed would stop the program.

- **Every trial is costed right.** This year's spending, what's owed next year and each month's
  vouchers issued are the model's, to the cent and the voucher. That holds in the SIMD lanes, which
  follow thirty-two trials at once, and in the month-by-month books.
- **Vouchers add up.** No month has more out than the program owns. In the books, each is free,
  searching or housed, none that's in use is issued, and the months' payments add up to the total.
- **Nobody loses help in a trial.** How long a household is paid for, and how much, doesn't depend on
  either budget, on the reserve or on what's been spent. No payment falls.
- **Payments start right.** A new lease costs today's payment, raised to its first month by rule 7 of
  [NOTES.md](NOTES.md). Those already housed start with shares that add up to `monthly_payments`.
- **Next year is owed twelve months,** with their rises, for each household that's still housed or
  that finds an apartment after this year ends.
- **The reserve is spent once.** A trial overspends just when no way of dividing it pays for both
  years.
- **Promises come first.** A plan fills as much of each as issuing only the promises would, and after
  a voucher beyond a promise, every later one is filled. Each fresh trial is rightly marked if one
  went unfilled.
- **Every month is between its least and its most,** and none before `plan_from` has any vouchers.
- **No plan skips its check.** A recommended plan overspent in no more than the limit's share of the
  full number of fresh trials. That's checked on every run, and the proof is that the count is true.
  At most four plans are checked, each on trials of its own, none of which is a practice trial.
- **"No plan met the limit"** is the advice only if the promises alone, or issuing nothing if there
  are none, failed such a check. A share that's too near the limit to be 99% sure counts as failing.
- **A forgotten total gets no advice.** The rule for a `spent_so_far` of 0 is checked as the file is
  read.
- **Skipping trials changes nothing.** The search skips practice trials that a plan can't overspend
  in, but stops a plan at the same voucher, and expects the same move-ins, as if it hadn't.
- **No harmless voucher is left out.** No month of a recommended plan could take one more, within
  its most, that would house more and overspend in no more practice trials. That isn't proved of
  advice to issue none or only the promises, or when the report says that its trials are few.
- **If every trial would turn out the same, no room is left and no voucher waits.** No month of a
  recommended plan could take one more voucher and so house more, and no one voucher could go out
  sooner and house as many, without overspending or breaking a month's least or most.

The compiler also checks that the advice and the report read no clock, file or outside randomness.

## What is only tested

- **That the luck is fair.** The model takes its luck and odds from the same code as the lanes. Tests
  check that they follow the rates entered, and that one rent and rates of 0% or 100% make every trial
  turn out the same. A separate coin-flipping simulation gives the example's plan the same risk.
- **The 99% confidence,** which is an exact binomial test.
- **Reading the file and printing the report,** with its averages, counts, warnings and exit code, and
  that the same file and options give the same bytes. Tests also check that a reserve or a least of 0
  changes nothing, and that with nothing left to chance, Issue is what's issued or promised.
- **How many households the advice houses,** beyond the last two proofs above. In small programs it
  has to be within 3% and a voucher of rival plans. Bad luck may cost only a few vouchers, which
  `slow/seeds.py` tries on 150 seeds. That the search's estimates use no fresh trial is tested too.
- **That of two plans that house as many, the sooner wins,** and that no household is given up for it.
  Where chance plays a part, that's only among the plans that are tried.

`stet prove --thorough` runs the proofs, and `stet test --thorough --scripts` runs the tests.
