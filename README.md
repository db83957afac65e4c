# How Many Housing Vouchers

Tells a housing program how many rent vouchers it can safely issue each month.

It simulates many random years of apartment searches, expirations, move-outs and rent increases,
thirty-two at a time in SIMD lanes. It looks for the plan that houses the most households, and then
checks that plan's chance of overspending on fresh trials.

    stet build -o vouchers
    ./vouchers examples/riverside.json
    ./vouchers examples/riverside.json --limit 1 --trials 200000 --seed 7

The first report begins:

    Issue this many vouchers each month, or all the free ones if there are fewer.
    On average, 71.5 households move in with them.

    Month    Issue  Average issued
    2027-01      0             0.0
    2027-02      0             0.0
    2027-03     13            13.0
    2027-04     20            20.0

It goes on to how many fresh trials overspent, and to one trial's books, month by month. A trial
**overspends** if it goes over this year's budget, or if next year's couldn't pay twelve months for
everyone it leaves housed. Run it again each month with the new totals.

| Option | Meaning | Default |
|-|-|-|
| `--limit` | The highest chance of overspending to accept, in percent | 5 |
| `--trials` | Fresh trials for each check, from 1,000 to 1,000,000 | 100,000 |
| `--seed` | Another seed gives other trials | 1 |

The exit code is 0 if a plan met the limit (even one that issues nothing), 1 if none did, 2 for a
mistake in the file or the options, and 3 if the report couldn't be written.

## What to enter

Copy [examples/riverside.json](examples/riverside.json). Money is in dollars and cents, and a payment
is the program's share of a month's rent, up to $100,000.

| Field | Meaning |
|-|-|
| `year_starts`, `plan_from` | The budget year's first month, and the first month to plan |
| `budget`, `spent_so_far` | The year's budget, and what was spent before `plan_from` |
| `next_year_budget` | Optional. The same as `budget` if it's left out |
| `vouchers` | All that the program has, up to 1,000,000 |
| `housed`, `monthly_payments` | Households housed now, and the total paid for them each month |
| `searching` | Households searching now: those who have searched for 0 months, 1 month, and so on |
| `search_months` | How long a voucher lasts if it's not used, from 1 to 24 |
| `most_issued_per_month` | Optional. What staff can handle. Without it, a plan may issue all at once |
| `new_payment` | The lowest and highest payment for a new lease today |
| `percent_who_find` | Of those given a voucher, how many find an apartment before it expires |
| `percent_who_leave_yearly` | Of those housed, how many move out in a year |
| `percent_rent_increase` | How much payments rise in a year |

Each rate has a `low` and a `high`, such as the worst and best of past years, and each trial draws
its own from between them. The advice says nothing about a year outside those ranges.

## How sure it is

**Proved,** for every run that finishes:
- In the trial that's shown month by month, free, searching and housed add up to the program's
  vouchers in every month, and the months' payments add up to the total, to the cent.
- In that trial, issuing takes no voucher that's in use, and each month a housed household stays
  housed, for no less, unless it moves out.
- In that trial, a new lease's payment is today's, plus a twelfth of the yearly increase for each
  month from `plan_from` to its first payment, to the nearest cent.
- A recommended plan has a result for each of the full number of trials, none of which the search
  asked for, and the share of those results that are over either budget is within the limit. That's
  checked on every run, and the proof is that no plan gets past the check. That each result is its
  trial's true cost is only tested.

**Checked on every run:** the lanes and the month-by-month ledger agree, to the cent, on what the
trial that's shown spends and owes.

**Only tested:**
- That the lanes agree with the ledger on every other trial. That includes their first payments and
  rises, which they work out in floats, and the months that they settle from 16 bits of luck.
- That the search gets the answers that following every plan through every practice trial would
  give. It passes over the trials that a ceiling on their cost clears, and remembers costs between
  plans. The tests compare it with a plain version that does neither.
- That searches, move-outs and rents follow what was entered, and what's owed next year. A separate
  coin-flipping simulation gives the example's plan the same risk.
- The 99% confidence, which is an exact binomial test.
- Reading the file and printing the report.
- The search. It tries plans that start in some month, with any part of its vouchers, go at full
  pace and stop. Then it adds any voucher that still fits, in any month. So it isn't sure to find the
  very best of all plans. In small programs it's compared with every plan of that kind. Beyond about
  a hundred vouchers to issue, it tries only the likeliest, and may miss one that's slightly better.
- That when nothing is left to chance, no month of the recommended plan could house one more
  household within both budgets.

On four cores with AVX-512, the example takes under a tenth of a second. The 11,000 vouchers of
[examples/city.json](examples/city.json) take about a quarter of a second and 11 MB, or twice as
long with AVX2. A program that may run out of vouchers, or a much higher `--limit`, can take five to
fifteen times as long. Time grows with vouchers and trials, so use fewer trials for a much larger
program. A million trials need about 100 MB, or up to 300 MB if vouchers may run out.
