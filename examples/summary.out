Page        Adds up to  Written total  Result
1r          16 zł 5 gr     16 zł 5 gr  agrees
1v           6 zł 5 gr                 no total
Wages 1765   6 zł 5 gr      6 zł 5 gr  agrees
Balance     18 zł 5 gr     18 zł 5 gr  see line 21

Discrepancies
  Line 21, page Balance: the sum from page 1r is 2 zł too high.
    It's written as 18 zł 5 gr, but page 1r closes at 16 zł 5 gr.

Corrected balances
  Page Balance closes at 18 zł 5 gr, which without the errors is 16 zł 5 gr.

Unreadable figures
  Line 13, page 1v (Wax): `? gr` is 25 gr.

1 discrepancy. 1 of 1 unreadable figure filled.
