Issue this many vouchers each month, or all the free ones if there are fewer.
On average, 10.0 households move in with them.

Month    Issue  Average issued
2027-01      0             0.0
2027-02      0             0.0
2027-03      0             0.0
2027-04      0             0.0
2027-05      0             0.0
2027-06      0             0.0
2027-07      0             0.0
2027-08      0             0.0
2027-09      0             0.0
2027-10      0             0.0
2027-11      0             0.0
2027-12     10            10.0
Total       10            10.0

0 of 2,000 fresh trials overspent (0.00%).
To be 99% sure of the 5% limit, at most 73 may.

                      Budget  Middle trial  95% are within  Trials over
Spent this year  $120,000.00   $120,000.00     $120,000.00            0
Owed next year   $120,000.00   $240,000.00     $240,000.00        2,000

A trial overspends if it's over either budget, unless the reserve covers it.
The $120,000.00 reserve was needed in 2,000 of 2,000 fresh trials.
The middle trial owes $120,000.00 more than next year's budget. That can recur after the reserve is gone.
Owed next year is twelve months of payments for everyone left housed, if none of them moves out.

The trial with the middle spending, month by month:

Month    Issued  Free  Searching  Housed         Paid
Earlier                                         $0.00
2027-01       0    20          0      10   $10,000.00
2027-02       0    20          0      10   $10,000.00
2027-03       0    20          0      10   $10,000.00
2027-04       0    20          0      10   $10,000.00
2027-05       0    20          0      10   $10,000.00
2027-06       0    20          0      10   $10,000.00
2027-07       0    20          0      10   $10,000.00
2027-08       0    20          0      10   $10,000.00
2027-09       0    20          0      10   $10,000.00
2027-10       0    20          0      10   $10,000.00
2027-11       0    20          0      10   $10,000.00
2027-12      10    10         10      10   $10,000.00
Total                                     $120,000.00
