Issue this many vouchers each month, or all the free ones if there are fewer.
On average, 8.0 households move in with them.

Month    Issue  Average issued
2027-10      4             4.0
2027-11      0             0.0
2027-12      4             4.0
Total        8             8.0

0 of 2,000 fresh trials overspent (0.00%).
To be 99% sure of the 5% limit, at most 73 may.

                      Budget  Middle trial  95% are within  Trials over
Spent this year  $200,000.00   $140,000.00     $140,000.00            0
Owed next year   $400,000.00   $228,000.00     $228,000.00            0

A trial overspends if it's over either budget.
Owed next year is twelve months of payments for everyone left housed, if none of them moves out.

The trial with the middle spending, month by month:

Month    Issued  Free  Searching  Housed         Paid
Earlier                                    $99,000.00
2027-10       4    26          4      10   $11,000.00
2027-11       0    26          0      14   $15,000.00
2027-12       4    22          4      14   $15,000.00
Total                                     $140,000.00
