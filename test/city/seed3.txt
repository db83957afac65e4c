Issue this many vouchers each month, or all the free ones if there are fewer.
On average, 1,364.1 households move in with them.

Month    Issue  Average issued
2027-01      0             0.0
2027-02      0             0.0
2027-03     53            53.0
2027-04    400           400.0
2027-05    400           400.0
2027-06    400           400.0
2027-07    400           400.0
2027-08    400           400.0
2027-09     46            46.0
2027-10      0             0.0
2027-11      0             0.0
2027-12      0             0.0
Total    2,099         2,099.0

4,606 of 100,000 fresh trials overspent (4.61%).
To be 99% sure of the 5% limit, at most 4,807 may.

                          Budget     Middle trial   95% are within  Trials over
Spent this year  $128,000,000.00  $124,870,400.74  $127,686,432.57        3,189
Owed next year   $140,000,000.00  $133,356,133.04  $139,809,713.48        4,467

A trial overspends if it's over either budget.
Owed next year is twelve months of payments for everyone left housed, if none of them moves out.

The trial with the middle spending, month by month:

Month    Issued   Free  Searching  Housed             Paid
Earlier                                              $0.00
2027-01       0  1,620        380   9,000    $9,951,006.56
2027-02       0  1,709        311   8,980    $9,986,093.43
2027-03      53  1,800        256   8,944    $9,997,425.21
2027-04     400  1,565        533   8,902   $10,004,163.77
2027-05     400  1,326        782   8,892   $10,044,487.08
2027-06     400  1,029      1,028   8,943   $10,161,973.55
2027-07     400    741      1,178   9,081   $10,384,113.60
2027-08     400    589      1,187   9,224   $10,616,275.18
2027-09      46    834        824   9,342   $10,815,861.92
2027-10       0  1,098        500   9,402   $10,941,902.68
2027-11       0  1,356        237   9,407   $10,999,785.98
2027-12       0  1,634         25   9,341   $10,967,311.78
Total                                      $124,870,400.74
