Issue this many vouchers each month, or all the free ones if there are fewer.
On average, 56.8 households move in with them.

Month    Issue  Average issued
2027-01      0             0.0
2027-02      0             0.0
2027-03      0             0.0
2027-04      0             0.0
2027-05      0             0.0
2027-06      0             0.0
2027-07      0             0.0
2027-08     33            33.0
2027-09      0             0.0
2027-10      1             1.0
2027-11      0             0.0
2027-12     87            53.6
Total      121            87.6

315 of 8,000 fresh trials overspent (3.94%).
To be 99% sure of the 5% limit, at most 345 may.

                        Budget   Middle trial  95% are within  Trials over
Spent this year  $5,560,000.00  $5,418,234.73   $5,552,498.82          315
Owed next year   $6,600,000.00  $6,054,208.20   $6,280,328.90            0

A trial overspends if it's over either budget.
Owed next year is twelve months of payments for everyone left housed, if none of them moves out.

The trial with the middle spending, month by month:

Month    Issued  Free  Searching  Housed           Paid
Earlier                                           $0.00
2027-01       0    21         19     410    $454,028.85
2027-02       0    28         12     410    $456,412.84
2027-03       0    38          5     407    $454,869.13
2027-04       0    42          3     405    $455,208.21
2027-05       0    46          0     404    $455,779.06
2027-06       0    51          0     399    $452,266.00
2027-07       0    59          0     391    $445,326.88
2027-08      33    29         33     388    $444,014.95
2027-09       0    32         28     390    $447,609.28
2027-10       1    38         23     389    $449,079.84
2027-11       0    42         19     389    $451,461.56
2027-12      63     0         63     387    $452,178.13
Total                                     $5,418,234.73
