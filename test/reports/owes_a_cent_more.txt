Issue this many vouchers each month, or all the free ones if there are fewer.
On average, 3.0 households move in with them.

Month    Issue  Average issued
2027-12      3             3.0
Total        3             3.0

0 of 2,000 fresh trials overspent (0.00%).
To be 99% sure of the 5% limit, at most 73 may.

                     Budget  Middle trial  95% are within  Trials over
Spent this year  $50,000.00         $0.00           $0.00            0
Owed next year   $35,999.99    $36,000.00      $36,000.00        2,000

A trial overspends if it's over either budget, unless the reserve covers it.
The $500.00 reserve was needed in 2,000 of 2,000 fresh trials.
The middle trial owes $0.01 more than next year's budget. That can recur after the reserve is gone.
Owed next year is twelve months of payments for everyone left housed, if none of them moves out.

The trial with the middle spending, month by month:

Month    Issued  Free  Searching  Housed   Paid
Earlier                                   $0.00
2027-12       3     0          3       0  $0.00
Total                                     $0.00
