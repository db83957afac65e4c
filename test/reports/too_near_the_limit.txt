No plan met the limit on fresh trials, not even issuing no vouchers, which is shown below.
Paying for everyone who is already housed or searching may take more than is budgeted.

4,912 of 100,000 fresh trials overspent (4.92%).
To be 99% sure of the 5% limit, at most 4,807 may.

                        Budget   Middle trial  95% are within  Trials over
Spent this year  $5,475,000.00  $5,344,669.70   $5,474,341.91        4,912
Owed next year   $6,600,000.00  $5,208,945.17   $5,484,182.50            0

A trial overspends if it's over either budget.
Owed next year is twelve months of payments for everyone left housed, if none of them moves out.

The trial with the middle spending, month by month:

Month    Issued  Free  Searching  Housed           Paid
Earlier                                           $0.00
2027-01       0   131         19     410    $452,116.75
2027-02       0   133         16     411    $454,433.29
2027-03       0   137         10     413    $459,015.00
2027-04       0   144          6     410    $457,580.98
2027-05       0   154          0     406    $454,415.66
2027-06       0   161          0     399    $447,668.58
2027-07       0   167          0     393    $442,193.41
2027-08       0   170          0     390    $440,203.00
2027-09       0   174          0     386    $436,722.19
2027-10       0   177          0     383    $434,838.10
2027-11       0   180          0     380    $432,174.33
2027-12       0   180          0     380    $433,308.41
Total                                     $5,344,669.70
