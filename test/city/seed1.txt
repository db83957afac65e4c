Issue this many vouchers each month, or all the free ones if there are fewer.
On average, 1,363.7 households move in with them.

Month    Issue  Average issued
2027-01      0             0.0
2027-02      0             0.0
2027-03     40            40.0
2027-04    400           400.0
2027-05    400           400.0
2027-06    400           400.0
2027-07    400           400.0
2027-08    400           400.0
2027-09     58            58.0
2027-10      0             0.0
2027-11      0             0.0
2027-12      0             0.0
Total    2,098         2,098.0

4,584 of 100,000 fresh trials overspent (4.59%).
To be 99% sure of the 5% limit, at most 4,807 may.

                          Budget     Middle trial   95% are within  Trials over
Spent this year  $128,000,000.00  $124,822,949.58  $127,617,674.32        2,910
Owed next year   $140,000,000.00  $133,371,637.09  $139,817,868.03        4,518

A trial overspends if it's over either budget.
Owed next year is twelve months of payments for everyone left housed, if none of them moves out.

The trial with the middle spending, month by month:

Month    Issued   Free  Searching  Housed             Paid
Earlier                                              $0.00
2027-01       0  1,620        380   9,000    $9,937,173.18
2027-02       0  1,733        292   8,975    $9,955,647.38
2027-03      40  1,843        204   8,953    $9,972,996.34
2027-04     400  1,599        503   8,898    $9,951,075.17
2027-05     400  1,360        717   8,923   $10,030,026.33
2027-06     400  1,066        940   8,994   $10,165,076.06
2027-07     400    804      1,101   9,095   $10,334,457.57
2027-08     400    638      1,091   9,271   $10,595,677.51
2027-09      58    809        755   9,436   $10,846,714.78
2027-10       0  1,030        442   9,528   $11,006,687.14
2027-11       0  1,295        189   9,516   $11,031,178.08
2027-12       0  1,521         23   9,456   $10,996,240.04
Total                                      $124,822,949.58
