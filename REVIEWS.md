# Reviews

## 2027-01-08, of bee654b (after the reserve)

**No bug found.**

### What was tried
- All 38 given cases match.
- 6,000 small programs with nothing left to chance, against every possible plan, many with a reserve
  that's exact or a cent short. The exit code, both years' costs and the "was needed" line were
  always right.
- 2,800 programs of 20 to 300 vouchers, with reserves, promises and closed months, against a
  separate simulation. The risk, the move-ins and the unfilled promises agreed. Where a plan was
  recommended, a separate search housed at most about one household or 3.5% more.
- 6,000 extreme files (0% and 100% rates, $100,000 rents, the largest amounts, limits up to 99.99).
  None panicked, the books balanced, and every month was between its least and its most.
- About 300 programs with a reserve, on 25 seeds each, at 1,400 to 10,000 trials. No seed housed
  under 70% of the median. In Riverside, no $20,000 more of reserve, up to $2,000,000, housed fewer.
- Odd and repeated fields, a file cut short or doubled, a pipe, a link, a full disk, and one core.
- 274 variants of the city, of which the slowest took 15 s, and a million vouchers on 1,000 trials.
- Running it again each month of a simulated year, 600 years each of three Riverside variants. They
  overspent in 5.5%, 5.7% and 0.2% of years. The first two are within sampling error of the 5% limit.

### For the owner to decide
These follow the rules as written, but could hurt a user.

1. **Should a one-time reserve pay for households who stay for years?** SPEC.md says that no plan
   relies on ending help, but nothing pays for them once the reserve is gone. The year after next
   was left out before there was a reserve, and README.md warns only of rising rents there.

       {"year_starts": "2027-01", "plan_from": "2027-01", "budget": 120000, "spent_so_far": 0,
        "reserve": 120000, "vouchers": 30, "housed": 10, "monthly_payments": 10000,
        "searching": [], "search_months": 4, "new_payment": {"low": 1000, "high": 1000},
        "percent_who_find": {"low": 100, "high": 100},
        "percent_who_leave_yearly": {"low": 0, "high": 0},
        "percent_rent_increase": {"low": 0, "high": 0}}

   The advice is to issue 10 in December, at a risk of 0.00%. That leaves $240,000 a year to pay from
   a budget of $120,000. Run a month later, for 2028 with those 20 housed, it says that no plan met
   the limit. It happens with likelier rates too. Give Riverside a $600,000 reserve, $6,000,000 for
   next year and 2 to 4% moving out, and its advice leaves the year after next over $6,000,000 in
   about 90% of years, even with move-outs and no more vouchers.
2. **Should the exit code be 0 when the promises can't be kept?** Riverside with 440 vouchers and a
   least of 20 exits with 0, though a promise goes unfilled in every trial, and only 89 of the 240
   are issued on average. The report does say so, but a script that checks a plan wouldn't see it.

### Gaps that the owner has already accepted
They're still as README.md describes them, in Riverside unless it says otherwise.
- A total that's a month out of date: from July, with $5,600,000 this year and $7,500,000 next,
  entering $2,290,000 for $2,750,000 gives a plan whose risk is shown as 0.00%, and is really 72%.
- If every lease renews in January, the risk is 17%. With all three rates at their costliest, 94%.
- `--trials 1000 --limit 0.6 --seed 85` says to issue none, with or without a $50,000 reserve.
- The search can miss the best plan. Of the 6,000 small programs, it was one voucher short in 35, and
  two short in one.

## 2027-01-08, of b3f0e0e (a second look)

**One bug found,** in what README.md tells staff to enter. I saw no wrong sum.

### The bug: planning for "a year that's bad in every way" can give an unsafe plan
README.md says to plan for such a year by entering only the highest `percent_who_find`, the lowest
`percent_who_leave_yearly` and the highest `percent_rent_increase`.

**Input.** A nearly full Riverside, whose new leases cost well over today's average of $1,100. In past
years 55 to 75% found, 5 to 20% left, and rents rose 3 to 4%. Entered as README.md says, and run with
the default options, that's:

    {"year_starts": "2027-01", "plan_from": "2027-01", "budget": 6000000, "spent_so_far": 0,
     "next_year_budget": 6480000, "vouchers": 430, "housed": 410, "monthly_payments": 451230.75,
     "searching": [9, 6, 4], "search_months": 4, "most_issued_per_month": 20,
     "new_payment": {"low": 1700, "high": 2300},
     "percent_who_find": {"low": 75, "high": 75},
     "percent_who_leave_yearly": {"low": 5, "high": 5},
     "percent_rent_increase": {"low": 4, "high": 4}}

**The right answer.** Staff who do as README.md says should get a plan that's within the 5% limit in
any year of their past ranges, or be warned that it may not be. They chose this to be safer.

**What it did.** It exits with 0, and says to issue 1, 9, 12, 13, 13, 10, 11, 11, 13, 10, 10 and 11,
at a risk of 2.42%. Checked as a plan of one's own, and on a separate simulation, that plan overspends:

| Rates | Risk |
|-|-|
| As above, which README.md calls the costliest | 2.4% |
| The past ranges | **24%** (23 to 26% for ten seeds' plans) |
| As above, but with 20% leaving | **95%** |

Just entering the past ranges gives a plan with a true risk of 4.4%, so the cautious way is five times
as risky. Here the costliest year is the one in which the most households leave.

It happens with Riverside's own rates too. With 430 vouchers, new payments of $1,500 to $2,100 and
$6,640,000 next year, the plan for the "costliest" year shows 2.95%. That's 35% if 15% leave in place
of 9%, though only 0.5% over the whole ranges. I saw it only where vouchers run out and new leases cost
more than today's, and never with Riverside's own payments.

### What else was tried
- 904 programs of 60 to 3,000 vouchers, with limits of 1 to 50%, searches of up to 24 months and a
  year that starts in October, each against 14 copies with some months closed. No copy housed over a
  household and 2.5% more. Every plan's risk agreed with a separate simulation.
- 132 programs of up to 60,000 households whose risk is known exactly, far into the tail, most on a
  million trials. The counts were as fair luck would give. For 200 pairs of `--trials` and `--limit`,
  the number that may overspend and the line about few trials were right.
- 347 plans entered again as plans of one's own. 305 gave the same figures and books, and the rest a
  risk within sampling error. One of those, with 8,000 trials and a limit of 1%, then failed its check.
- About 1,900 programs of 9,000 to 12,000 vouchers, timed on 4,000 trials. Five of the slowest took 15
  to 38 s with the default options, where README.md gives about 20. Three, made ten times as large,
  took under 10 s on 1,000 trials.
- Amounts as text or with exponents, nulls, a byte order mark, the program's own inner field names,
  the years 0000 and 9999, and odd options. Each was read rightly or refused.

### For the owner to decide
3. **Should "the one that issues sooner wins" hold for every plan, or only those the search tries?**
   NOTES.md gives it with no exception. In 473 of 2,500 programs with nothing left to chance, a voucher
   could have been issued in an earlier month, housing as many within the same money. This one says
   November and December, though October and December passes as a plan of one's own:

       {"year_starts": "2027-01", "plan_from": "2027-08", "budget": 3000, "spent_so_far": 0,
        "next_year_budget": 42000, "vouchers": 7, "housed": 0, "monthly_payments": 0,
        "searching": [], "search_months": 4, "most_issued_per_month": 1,
        "new_payment": {"low": 1000, "high": 1000},
        "percent_who_find": {"low": 100, "high": 100},
        "percent_who_leave_yearly": {"low": 0, "high": 0},
        "percent_rent_increase": {"low": 5, "high": 5}}

   It isn't counted as a bug, since README.md says that the search can miss the best plan. The first
   review's two questions are still open.
