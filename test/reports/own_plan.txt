Issue this many vouchers each month, or all the free ones if there are fewer.
Beyond a month's promise, keep back a free voucher for each one promised later.
On average, 6.0 households move in with them.

Month    Promised  Issue  Average issued
2027-10         2      2             2.0
2027-11         3      3             3.0
2027-12         1      1             1.0
Total           6      6             6.0

A promised voucher wasn't free in 0 of 1,000 fresh trials.

0 of 1,000 fresh trials overspent (0.00%).
To be 99% sure of the 5% limit, at most 31 may.
These are few trials for this limit, so the advice may be too cautious. Raise --trials.

                      Budget  Middle trial  95% are within  Trials over
Spent this year  $139,000.00   $139,000.00     $139,000.00            0
Owed next year   $400,000.00   $204,000.00     $204,000.00            0

A trial overspends if it's over either budget.
Owed next year is twelve months of payments for everyone left housed, if none of them moves out.

The trial with the middle spending, month by month:

Month    Issued  Free  Searching  Housed         Paid
Earlier                                    $99,000.00
2027-10       2    28          2      10   $11,000.00
2027-11       3    25          3      12   $13,000.00
2027-12       1    24          1      15   $16,000.00
Total                                     $139,000.00
