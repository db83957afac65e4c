Issue this many vouchers each month, or all the free ones if there are fewer.
Beyond a month's promise, keep back a free voucher for each one promised later.
On average, 16.0 households move in with them.

Month    Promised  Issue  Average issued
2027-09         0      6             6.0
2027-10         0      0             0.0
2027-11         0      6             6.0
2027-12         4      4             4.0
Total           4     16            16.0

A promised voucher wasn't free in 0 of 2,000 fresh trials.

0 of 2,000 fresh trials overspent (0.00%).
To be 99% sure of the 5% limit, at most 73 may.

                      Budget  Middle trial  95% are within  Trials over
Spent this year  $500,000.00    $12,000.00      $12,000.00            0
Owed next year   $500,000.00    $48,000.00      $48,000.00            0

A trial overspends if it's over either budget.
Owed next year is twelve months of payments for everyone left housed, if none of them moves out.

The trial with the middle spending, month by month:

Month    Issued  Free  Searching  Housed        Paid
Earlier                                        $0.00
2027-09       6     4          6       0       $0.00
2027-10       0     4          0       6   $6,000.00
2027-11       6     4          6       0       $0.00
2027-12       4     0          4       6   $6,000.00
Total                                     $12,000.00
