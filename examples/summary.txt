# An invented year's balance.
unit zł złoty
unit gr grosz
rate 1 zł = 30 gr

page 1r in zł gr
10:20 | Rye
5:15  | Honey
total 16:5

page 1v
3:10  | Wool
2:?   | Wax

page Wages 1765
4:20
1:15
total 6:5

page Balance
plus page 1r = 18:5
plus page 1v = 6:5
less page Wages 1765 | Expenses
total 18:5
