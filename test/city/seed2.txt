Issue this many vouchers each month, or all the free ones if there are fewer.
On average, 1,366.2 households move in with them.

Month    Issue  Average issued
2027-01      0             0.0
2027-02      0             0.0
2027-03     52            52.0
2027-04    400           400.0
2027-05    400           400.0
2027-06    400           400.0
2027-07    400           400.0
2027-08    400           400.0
2027-09     50            50.0
2027-10      0             0.0
2027-11      0             0.0
2027-12      0             0.0
Total    2,102         2,102.0

4,747 of 100,000 fresh trials overspent (4.75%).
To be 99% sure of the 5% limit, at most 4,807 may.

                          Budget     Middle trial   95% are within  Trials over
Spent this year  $128,000,000.00  $124,872,636.99  $127,689,540.40        3,223
Owed next year   $140,000,000.00  $133,392,678.16  $139,864,928.83        4,625

A trial overspends if it's over either budget.
Owed next year is twelve months of payments for everyone left housed, if none of them moves out.

The trial with the middle spending, month by month:

Month    Issued   Free  Searching  Housed             Paid
Earlier                                              $0.00
2027-01       0  1,620        380   9,000    $9,943,164.88
2027-02       0  1,703        299   8,998    $9,994,586.53
2027-03      52  1,797        243   8,960   $10,005,375.45
2027-04     400  1,552        544   8,904    $9,991,050.13
2027-05     400  1,322        749   8,929   $10,074,143.66
2027-06     400  1,031        984   8,985   $10,195,504.03
2027-07     400    731      1,171   9,098   $10,386,891.53
2027-08     400    583      1,186   9,231   $10,599,835.26
2027-09      50    798        855   9,347   $10,788,127.55
2027-10       0  1,065        513   9,422   $10,929,070.93
2027-11       0  1,329        247   9,424   $10,983,431.40
2027-12       0  1,591         25   9,384   $10,981,455.64
Total                                      $124,872,636.99
