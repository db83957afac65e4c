Issue this many vouchers each month, or all the free ones if there are fewer.
On average, 40.9 households move in with them.

Month    Issue  Average issued
2027-07      0             0.0
2027-08      0             0.0
2027-09      3             3.0
2027-10     20            20.0
2027-11     20            20.0
2027-12     20            20.0
Total       63            63.0

4,105 of 100,000 fresh trials overspent (4.11%).
To be 99% sure of the 5% limit, at most 4,807 may.

                        Budget   Middle trial  95% are within  Trials over
Spent this year  $5,520,000.00  $5,474,869.11   $5,517,738.21        4,105
Owed next year   $6,600,000.00  $6,044,415.99   $6,277,651.01            0

A trial overspends if it's over either budget.
Owed next year is twelve months of payments for everyone left housed, if none of them moves out.

The trial with the middle spending, month by month:

Month    Issued  Free  Searching  Housed           Paid
Earlier                                   $2,730,000.00
2027-07       0   131         19     410    $452,220.23
2027-08       0   134         16     410    $453,595.07
2027-09       3   136         14     410    $455,342.78
2027-10      20   122         29     409    $456,323.35
2027-11      20   109         39     412    $460,468.71
2027-12      20    94         50     416    $466,918.97
Total                                     $5,474,869.11
