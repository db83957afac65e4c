Issue this many vouchers each month, or all the free ones if there are fewer.
Beyond a month's promise, keep back a free voucher for each one promised later.
On average, 0.0 households move in with them.

Month    Promised  Issue  Average issued
2027-05         2      2             2.0
2027-06         2      2             2.0
2027-07         2      2             0.0
2027-08         2      2             2.0
2027-09         2      2             2.0
Total          10     10             8.0

A promised voucher wasn't free in 2,000 of 2,000 fresh trials.

0 of 2,000 fresh trials overspent (0.00%).
To be 99% sure of the 5% limit, at most 73 may.

                     Budget  Middle trial  95% are within  Trials over
Spent this year  $24,000.12    $24,000.12      $24,000.12            0
Owed next year   $24,000.12    $24,000.12      $24,000.12            0

A trial overspends if it's over either budget.
Owed next year is twelve months of payments for everyone left housed, if none of them moves out.

The trial with the middle spending, month by month:

Month    Issued  Free  Searching  Housed        Paid
Earlier                                   $14,000.07
2027-05       2     0          5       2   $2,000.01
2027-06       2     0          5       2   $2,000.01
2027-07       0     0          5       2   $2,000.01
2027-08       2     1          4       2   $2,000.01
2027-09       2     1          4       2   $2,000.01
Total                                     $24,000.12
