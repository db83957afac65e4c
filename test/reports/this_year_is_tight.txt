Issue this many vouchers each month, or all the free ones if there are fewer.
On average, 9.0 households move in with them.

Month    Issue  Average issued
2027-10      1             1.0
2027-11      4             4.0
2027-12      4             4.0
Total        9             9.0

0 of 1,000 fresh trials overspent (0.00%).
To be 99% sure of the 5% limit, at most 31 may.
These are few trials for this limit, so the advice may be too cautious. Raise --trials.

                      Budget  Middle trial  95% are within  Trials over
Spent this year    $6,000.00     $6,000.00       $6,000.00            0
Owed next year   $360,000.00   $108,000.00     $108,000.00            0

A trial overspends if it's over either budget.
Owed next year is twelve months of payments for everyone left housed, if none of them moves out.

The trial with the middle spending, month by month:

Month    Issued  Free  Searching  Housed       Paid
Earlier                                       $0.00
2027-10       1    29          1       0      $0.00
2027-11       4    25          4       1  $1,000.00
2027-12       4    21          4       5  $5,000.00
Total                                     $6,000.00
