Issue this many vouchers each month, or all the free ones if there are fewer.
On average, 7.0 households move in with them.

Month    Issue  Average issued
2027-10      4             4.0
2027-11      3             3.0
2027-12      0             0.0
Total        7             7.0

0 of 1,000 fresh trials overspent (0.00%).
To be 99% sure of the 5% limit, at most 31 may.
These are few trials for this limit, so the advice may be too cautious. Raise --trials.

                     Budget  Middle trial  95% are within  Trials over
Spent this year  $60,000.00    $11,000.00      $11,000.00            0
Owed next year   $84,000.00    $84,000.00      $84,000.00            0

A trial overspends if it's over either budget.
Owed next year is twelve months of payments for everyone left housed, if none of them moves out.

The trial with the middle spending, month by month:

Month    Issued  Free  Searching  Housed        Paid
Earlier                                        $0.00
2027-10       4    26          4       0       $0.00
2027-11       3    23          3       4   $4,000.00
2027-12       0    23          0       7   $7,000.00
Total                                     $11,000.00
