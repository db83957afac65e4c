Issue this many vouchers each month, or all the free ones if there are fewer.
Beyond a month's promise, keep back a free voucher for each one promised later.
On average, 9.0 households move in with them.

Month    Promised  Issue  Average issued
2027-09         1      4             4.0
2027-10         1      3             3.0
2027-11         1      1             1.0
2027-12         1      1             1.0
Total           4      9             9.0

A promised voucher wasn't free in 0 of 2,000 fresh trials.

0 of 2,000 fresh trials overspent (0.00%).
To be 99% sure of the 5% limit, at most 73 may.

                      Budget  Middle trial  95% are within  Trials over
Spent this year  $200,000.00   $151,000.00     $151,000.00            0
Owed next year   $240,000.00   $240,000.00     $240,000.00            0

A trial overspends if it's over either budget.
Owed next year is twelve months of payments for everyone left housed, if none of them moves out.

The trial with the middle spending, month by month:

Month    Issued  Free  Searching  Housed         Paid
Earlier                                    $88,000.00
2027-09       4    26          4      10   $11,000.00
2027-10       3    23          3      14   $15,000.00
2027-11       1    22          1      17   $18,000.00
2027-12       1    21          1      18   $19,000.00
Total                                     $151,000.00
