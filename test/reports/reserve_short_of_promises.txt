No plan met the limit on fresh trials, not even issuing only the promised vouchers, shown below.
On average, 4.0 households move in with them.

Month    Promised  Issue  Average issued
2027-11         2      2             2.0
2027-12         2      2             2.0
Total           4      4             4.0

A promised voucher wasn't free in 0 of 2,000 fresh trials.

2,000 of 2,000 fresh trials overspent (100.00%).
To be 99% sure of the 5% limit, at most 73 may.

                     Budget  Middle trial  95% are within  Trials over
Spent this year  $10,000.00     $2,000.00       $2,000.00            0
Owed next year   $40,000.00    $48,000.00      $48,000.00        2,000

A trial overspends if it's over either budget, unless the reserve covers it.
The $7,999.99 reserve was needed in 2,000 of 2,000 fresh trials.
The middle trial owes $8,000.00 more than next year's budget. That can recur after the reserve is gone.
Owed next year is twelve months of payments for everyone left housed, if none of them moves out.

The trial with the middle spending, month by month:

Month    Issued  Free  Searching  Housed       Paid
Earlier                                       $0.00
2027-11       2     8          2       0      $0.00
2027-12       2     6          2       2  $2,000.00
Total                                     $2,000.00
