# Notes

## Rules that must always hold
1. Every voucher is in exactly one state each month: free, searching or housed. The program never
   has more vouchers out than it owns.
2. Spending adds up to the cent.
3. Nobody who is housed loses their help, except by moving out. No budget or reserve changes
   anyone's payment, however short the money is.
4. A plan must be affordable this year and next. Next year is owed twelve months for everyone that a
   trial leaves housed, even if none of them moves out. A trial overspends if what it's over this
   year's budget and what it's over next year's add up to more than the reserve. So no cent of the
   reserve is spent twice, and neither budget pays for the other year. Later years aren't looked at.
5. A plan is recommended only if it met the overspending limit, with 99% confidence, on fresh trials
   that played no part in choosing it. Otherwise the report says that none did. Being within the
   limit but too near it to be sure isn't enough, even for issuing only the promises, which is
   issuing nothing if there are none.
6. The same file and options always give the same report.
7. A lease whose first payment is n months after `plan_from` costs today's payment, plus today's
   payment times the yearly increase times n/12. That's rounded once, to the nearest cent, with half
   a cent going up.
8. When nothing is left to chance, no month of the recommended plan could take one more voucher,
   within what staff can issue, and so house one more household without overspending.
9. When nothing is left to chance, no voucher of the recommended plan could go out in an earlier
   month, within every month's least and most, and still house as many without overspending. No
   household and none of the limit is ever given up to issue sooner.
10. After the year's first month, a program with households housed gets no advice while its spending
    so far is 0.
11. A report has the line about few trials exactly when it allows fewer than 40 to overspend.
12. Every month of the advice is between its least and its most, however short the money is.
13. A voucher issued beyond a promise never leaves a later promise unfilled.
14. A report has the line about a cost that can recur exactly when there's a reserve, and its table's
    middle trial owes more than next year's budget. The line changes no advice and no exit code.

## Other rules
- Vouchers are issued on the first of a month. Payments start the month after an apartment is found,
  and go through the month of a move-out. An expired or returned voucher is free the month after.
- A month's Issue is the most that any practice trial issues, or its promise if that's more.
- A month that's outside the budget year or listed twice is refused even if it's before `plan_from`.
- The chance of finding an apartment is the same in each month of a search, and the chance of moving
  out is the same in each month of a stay.
- Those already housed share `monthly_payments` evenly.
- A payment rises at its lease's yearly renewal. Half a cent rounds up.
- "The most people" is the expected number of households that move in with the plan's vouchers, even
  if the search ends next year. So a plan may wait some months, if that houses more in all.
- A plan may skip months, so that vouchers can expire and be issued again.
- The search uses a quarter as many trials as `--trials`. If its plan fails on fresh trials, it
  searches up to twice more, in any months. Issuing only the promises is tried last.
- If issuing only the promises is near the limit on the search's trials, or over it, it's checked
  first. If it fails, no other plan is tried. If it passes, up to three are, with the risk that its
  check leaves.
- If the trials are too few to aim for less risk, the next search holds back some of each budget,
  and then of the reserve if the budgets are too small for that.
- A limit that's too low for the number of trials to show is refused.
- A file with an unknown field is refused, and so is one with households housed but nothing paid.
