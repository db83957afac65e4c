Issue this many vouchers each month, or all the free ones if there are fewer.
On average, 6.0 households move in with them.

Month    Issue  Average issued
2027-10      3             3.0
2027-11      2             2.0
2027-12      1             1.0
Total        6             6.0

0 of 2,000 fresh trials overspent (0.00%).
To be 99% sure of the 5% limit, at most 73 may.

                     Budget  Middle trial  95% are within  Trials over
Spent this year  $11,000.00    $20,000.00      $20,000.00        2,000
Owed next year   $60,000.00    $84,000.00      $84,000.00        2,000

A trial overspends if it's over either budget, unless the reserve covers it.
The $33,999.99 reserve was needed in 2,000 of 2,000 fresh trials.
The middle trial owes $24,000.00 more than next year's budget. That can recur after the reserve is gone.
Owed next year is twelve months of payments for everyone left housed, if none of them moves out.

The trial with the middle spending, month by month:

Month    Issued  Free  Searching  Housed        Paid
Earlier                                    $9,000.00
2027-10       3     8          3       1   $1,000.00
2027-11       2     6          2       4   $4,000.00
2027-12       1     5          1       6   $6,000.00
Total                                     $20,000.00
