Issue this many vouchers each month, or all the free ones if there are fewer.
On average, 2.0 households move in with them.

Month    Issue  Average issued
2027-08      0             0.0
2027-09      0             0.0
2027-10      1             1.0
2027-11      0             0.0
2027-12      1             1.0
Total        2             2.0

0 of 2,000 fresh trials overspent (0.00%).
To be 99% sure of the 5% limit, at most 73 may.

                     Budget  Middle trial  95% are within  Trials over
Spent this year   $3,000.00     $2,025.00       $2,025.00            0
Owed next year   $42,000.00    $24,501.22      $24,501.22            0

A trial overspends if it's over either budget.
Owed next year is twelve months of payments for everyone left housed, if none of them moves out.

The trial with the middle spending, month by month:

Month    Issued  Free  Searching  Housed       Paid
Earlier                                       $0.00
2027-08       0     7          0       0      $0.00
2027-09       0     7          0       0      $0.00
2027-10       1     6          1       0      $0.00
2027-11       0     6          0       1  $1,012.50
2027-12       1     5          1       1  $1,012.50
Total                                     $2,025.00
