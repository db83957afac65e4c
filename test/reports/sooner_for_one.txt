Issue this many vouchers each month, or all the free ones if there are fewer.
On average, 8.0 households move in with them.

Month    Issue  Average issued
2027-10      1             1.0
2027-11      3             3.0
2027-12      4             4.0
Total        8             8.0

0 of 2,000 fresh trials overspent (0.00%).
To be 99% sure of the 5% limit, at most 73 may.

                      Budget  Middle trial  95% are within  Trials over
Spent this year    $5,000.00     $5,000.00       $5,000.00            0
Owed next year   $360,000.00    $96,000.00      $96,000.00            0

A trial overspends if it's over either budget.
Owed next year is twelve months of payments for everyone left housed, if none of them moves out.

The trial with the middle spending, month by month:

Month    Issued  Free  Searching  Housed       Paid
Earlier                                       $0.00
2027-10       1    29          1       0      $0.00
2027-11       3    26          3       1  $1,000.00
2027-12       4    22          4       4  $4,000.00
Total                                     $5,000.00
