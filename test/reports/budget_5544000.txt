Issue this many vouchers each month, or all the free ones if there are fewer.
On average, 55.2 households move in with them.

Month    Issue  Average issued
2027-01      0             0.0
2027-02      0             0.0
2027-03      0             0.0
2027-04      0             0.0
2027-05      0             0.0
2027-06      0             0.0
2027-07      0             0.0
2027-08      5             5.0
2027-09     20            20.0
2027-10     20            20.0
2027-11     20            20.0
2027-12     20            20.0
Total       85            85.0

4,557 of 100,000 fresh trials overspent (4.56%).
To be 99% sure of the 5% limit, at most 4,807 may.

                        Budget   Middle trial  95% are within  Trials over
Spent this year  $5,544,000.00  $5,406,672.88   $5,540,485.49        4,555
Owed next year   $6,600,000.00  $6,029,909.77   $6,365,403.79          158

A trial overspends if it's over either budget.
Owed next year is twelve months of payments for everyone left housed, if none of them moves out.

The trial with the middle spending, month by month:

Month    Issued  Free  Searching  Housed           Paid
Earlier                                           $0.00
2027-01       0   131         19     410    $452,005.02
2027-02       0   134         14     412    $456,000.03
2027-03       0   142          9     409    $453,846.73
2027-04       0   153          2     405    $451,248.61
2027-05       0   157          0     403    $450,301.07
2027-06       0   160          0     400    $448,216.08
2027-07       0   162          0     398    $446,936.71
2027-08       5   163          5     392    $441,365.68
2027-09      20   145         23     392    $442,770.53
2027-10      20   128         42     390    $441,939.93
2027-11      20   111         54     395    $449,125.81
2027-12      20    97         51     412    $472,916.68
Total                                     $5,406,672.88
