Issue this many vouchers each month, or all the free ones if there are fewer.
On average, 9.0 households move in with them.

Month    Issue  Average issued
2027-11      7             7.0
2027-12      2             2.0
Total        9             9.0

0 of 2,000 fresh trials overspent (0.00%).
To be 99% sure of the 5% limit, at most 73 may.

                      Budget  Middle trial  95% are within  Trials over
Spent this year   $43,000.00    $43,000.00      $43,000.00            0
Owed next year   $500,000.00   $144,000.00     $144,000.00            0

A trial overspends if it's over either budget.
Owed next year is twelve months of payments for everyone left housed, if none of them moves out.

The trial with the middle spending, month by month:

Month    Issued  Free  Searching  Housed        Paid
Earlier                                   $30,000.00
2027-11       7    10          7       3   $3,000.00
2027-12       2     8          2      10  $10,000.00
Total                                     $43,000.00
