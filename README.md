# How Many Housing Vouchers

Tells a housing program how many rent vouchers it can safely issue each month.
