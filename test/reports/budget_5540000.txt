Issue this many vouchers each month, or all the free ones if there are fewer.
On average, 54.6 households move in with them.

Month    Issue  Average issued
2027-01      0             0.0
2027-02      0             0.0
2027-03      0             0.0
2027-04      0             0.0
2027-05      0             0.0
2027-06      0             0.0
2027-07      0             0.0
2027-08      4             4.0
2027-09     20            20.0
2027-10     20            20.0
2027-11     20            20.0
2027-12     20            20.0
Total       84            84.0

4,745 of 100,000 fresh trials overspent (4.75%).
To be 99% sure of the 5% limit, at most 4,807 may.

                        Budget   Middle trial  95% are within  Trials over
Spent this year  $5,540,000.00  $5,404,470.14   $5,538,141.01        4,745
Owed next year   $6,600,000.00  $6,020,322.23   $6,355,576.22          134

A trial overspends if it's over either budget.
Owed next year is twelve months of payments for everyone left housed, if none of them moves out.

The trial with the middle spending, month by month:

Month    Issued  Free  Searching  Housed           Paid
Earlier                                           $0.00
2027-01       0   131         19     410    $453,172.83
2027-02       0   135         16     409    $454,146.80
2027-03       0   145         10     405    $452,057.86
2027-04       0   150          6     404    $452,322.85
2027-05       0   158          0     402    $452,167.69
2027-06       0   160          0     400    $451,965.76
2027-07       0   164          0     396    $449,162.86
2027-08       4   165          4     391    $445,773.46
2027-09      20   149         24     387    $442,399.38
2027-10      20   133         41     386    $444,186.36
2027-11      20   116         55     389    $449,957.37
2027-12      20   103         65     392    $457,156.92
Total                                     $5,404,470.14
