Issue this many vouchers each month, or all the free ones if there are fewer.
Beyond a month's promise, keep back a free voucher for each one promised later.
On average, 5.0 households move in with them.

Month    Promised  Issue  Average issued
2027-10         3      3             3.0
2027-11         3      3             2.0
2027-12         3      3             0.0
Total           9      9             5.0

A promised voucher wasn't free in 2,000 of 2,000 fresh trials.

0 of 2,000 fresh trials overspent (0.00%).
To be 99% sure of the 5% limit, at most 73 may.

                      Budget  Middle trial  95% are within  Trials over
Spent this year  $200,000.00   $140,000.00     $140,000.00            0
Owed next year   $400,000.00   $192,000.00     $192,000.00            0

A trial overspends if it's over either budget.
Owed next year is twelve months of payments for everyone left housed, if none of them moves out.

The trial with the middle spending, month by month:

Month    Issued  Free  Searching  Housed         Paid
Earlier                                    $99,000.00
2027-10       3     2          3      10   $11,000.00
2027-11       2     0          2      13   $14,000.00
2027-12       0     0          0      15   $16,000.00
Total                                     $140,000.00
