No plan met the limit on fresh trials, not even issuing only the promised vouchers, shown below.
On average, 5.0 households move in with them.

Month    Promised  Issue  Average issued
2027-10         0      0             0.0
2027-11         5      5             5.0
2027-12         0      0             0.0
Total           5      5             5.0

A promised voucher wasn't free in 0 of 2,000 fresh trials.

2,000 of 2,000 fresh trials overspent (100.00%).
To be 99% sure of the 5% limit, at most 73 may.

                      Budget  Middle trial  95% are within  Trials over
Spent this year    $8,000.00    $15,000.00      $15,000.00        2,000
Owed next year   $200,000.00         $0.00           $0.00            0

A trial overspends if it's over either budget.
Owed next year is twelve months of payments for everyone left housed, if none of them moves out.

The trial with the middle spending, month by month:

Month    Issued  Free  Searching  Housed        Paid
Earlier                                    $4,500.00
2027-10       0     0          0       5     $500.00
2027-11       5     0          5       0       $0.00
2027-12       0     0          0       5  $10,000.00
Total                                     $15,000.00
