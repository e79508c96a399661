# An invented estate ledger.
unit duk dukat
unit zł złoty
unit gr grosz
unit sz szeląg
rate 1 zł = 30 gr
rate 3 sz = 1 gr
rate 1 duk = 18 zł from 1717-02-01
rate 1 duk = 16 3/4 zł from 1766-02-10

page 1r in zł gr
1765-11-11 brought 120:15
1765-11-20 34:25      | Rye
1765-12-06 2 duk      | Rent of the mill
1765-12-24 8:27       | Honey
total 201:7

page 1v
1766-01-01 brought 201:7
1766-01-15 1?:?       | Timber
1766-03-25 1 duk      | Rent of the inn
1766-04-02 -12:10     | Wages
total 220:9½

page 2r in zł gr sz
brought 220:9:1½
1766-05-08 ?:20:1     | Wool
1766-06-24 ?:5:2      | Hay
total 260:5:1½
