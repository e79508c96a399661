Page       Adds up to      Written total  Result
1r        200 zł 7 gr        201 zł 7 gr  see line 16
1v    220 zł 9 1/2 gr       220 zł 9½ gr  agrees as filled
2r                  ?  260 zł 5 gr 1½ sz  can agree

Discrepancies
  Line 16, page 1r: the total is 1 zł too high.
    It's written as 201 zł 7 gr, but the figures before it make 200 zł 7 gr.
    Carrying 20 gr to the zł (not 30) would explain it.
    The error is carried on through page 2r.

Corrected balances
  Page 2r closes at 260 zł 5 gr 1 1/2 sz, which without the errors is 259 zł 5 gr 1 1/2 sz.

Unreadable figures
  Line 20, page 1v (Timber): `1? zł` is 14 zł.
  Line 20, page 1v (Timber): `? gr` is 20 gr.
  Line 27, page 2r (Wool): `? zł` is left open, as both 0 and 1 fit.
  Line 28, page 2r (Hay): `? zł` is left open, as both 38 and 39 fit.

1 discrepancy. 2 of 4 unreadable figures filled.
