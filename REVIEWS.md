# Reviews

## 2027-01-08, of bee654b (after the reserve)

**No bug found.**

### What was tried
- All 38 given cases match.
- 6,000 small programs with nothing left to chance, against every possible plan, many with a reserve
  that's exact or a cent short. The exit code, both years' costs and the "was needed" line were
  always right.
- 2,800 programs of 20 to 300 vouchers, with reserves, promises and closed months, against a
  separate simulation. The risk, the move-ins and the unfilled promises agreed. Where a plan was
  recommended, a separate search housed at most about one household or 3.5% more.
- 6,000 extreme files (0% and 100% rates, $100,000 rents, the largest amounts, limits up to 99.99).
  None panicked, the books balanced, and every month was between its least and its most.
- About 300 programs with a reserve, on 25 seeds each, at 1,400 to 10,000 trials. No seed housed
  under 70% of the median. In Riverside, no $20,000 more of reserve, up to $2,000,000, housed fewer.
- Odd and repeated fields, a file cut short or doubled, a pipe, a link, a full disk, and one core.
- 274 variants of the city, of which the slowest took 15 s, and a million vouchers on 1,000 trials.
- Running it again each month of a simulated year, 600 years each of three Riverside variants. They
  overspent in 5.5%, 5.7% and 0.2% of years. The first two are within sampling error of the 5% limit.

### For the owner to decide
These follow the rules as written, but could hurt a user.

1. **Should a one-time reserve pay for households who stay for years?** SPEC.md says that no plan
   relies on ending help, but nothing pays for them once the reserve is gone. The year after next
   was left out before there was a reserve, and README.md warns only of rising rents there.

       {"year_starts": "2027-01", "plan_from": "2027-01", "budget": 120000, "spent_so_far": 0,
        "reserve": 120000, "vouchers": 30, "housed": 10, "monthly_payments": 10000,
        "searching": [], "search_months": 4, "new_payment": {"low": 1000, "high": 1000},
        "percent_who_find": {"low": 100, "high": 100},
        "percent_who_leave_yearly": {"low": 0, "high": 0},
        "percent_rent_increase": {"low": 0, "high": 0}}

   The advice is to issue 10 in December, at a risk of 0.00%. That leaves $240,000 a year to pay from
   a budget of $120,000. Run a month later, for 2028 with those 20 housed, it says that no plan met
   the limit. It happens with likelier rates too. Give Riverside a $600,000 reserve, $6,000,000 for
   next year and 2 to 4% moving out, and its advice leaves the year after next over $6,000,000 in
   about 90% of years, even with move-outs and no more vouchers.
2. **Should the exit code be 0 when the promises can't be kept?** Riverside with 440 vouchers and a
   least of 20 exits with 0, though a promise goes unfilled in every trial, and only 89 of the 240
   are issued on average. The report does say so, but a script that checks a plan wouldn't see it.

### Gaps that the owner has already accepted
They're still as README.md describes them, in Riverside unless it says otherwise.
- A total that's a month out of date: from July, with $5,600,000 this year and $7,500,000 next,
  entering $2,290,000 for $2,750,000 gives a plan whose risk is shown as 0.00%, and is really 72%.
- If every lease renews in January, the risk is 17%. With all three rates at their costliest, 94%.
- `--trials 1000 --limit 0.6 --seed 85` says to issue none, with or without a $50,000 reserve.
- The search can miss the best plan. Of the 6,000 small programs, it was one voucher short in 35, and
  two short in one.
