Issue this many vouchers each month, or all the free ones if there are fewer.
On average, 40.2 households move in with them.

Month    Issue  Average issued
2027-01      0             0.0
2027-02      0             0.0
2027-03      0             0.0
2027-04      0             0.0
2027-05      0             0.0
2027-06      0             0.0
2027-07      0             0.0
2027-08      0             0.0
2027-09     12            12.0
2027-10     20            20.0
2027-11     20            20.0
2027-12     10            10.0
Total       62            62.0

0 of 1,000 fresh trials overspent (0.00%).
To be 99% sure of the 1% limit, at most 1 may.
These are few trials for this limit, so the advice may be too cautious. Raise --trials.

                        Budget   Middle trial  95% are within  Trials over
Spent this year  $5,650,000.00  $5,386,787.23   $5,516,010.22            0
Owed next year   $6,600,000.00  $5,812,715.98   $6,123,769.51            0

A trial overspends if it's over either budget, unless the reserve covers it.
The $50,000.00 reserve was needed in 0 of 1,000 fresh trials.
Owed next year is twelve months of payments for everyone left housed, if none of them moves out.

The trial with the middle spending, month by month:

Month    Issued  Free  Searching  Housed           Paid
Earlier                                           $0.00
2027-01       0   131         19     410    $452,940.09
2027-02       0   138         14     408    $452,473.77
2027-03       0   143          8     409    $455,653.13
2027-04       0   152          3     405    $453,275.27
2027-05       0   157          0     403    $452,736.56
2027-06       0   158          0     402    $453,786.46
2027-07       0   163          0     397    $449,496.72
2027-08       0   171          0     389    $442,180.98
2027-09      12   163         12     385    $439,488.08
2027-10      20   151         29     380    $435,790.45
2027-11      20   133         42     385    $443,855.70
2027-12      10   127         41     392    $455,110.02
Total                                     $5,386,787.23
