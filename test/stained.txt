unit duk
unit zł
unit gr
rate 1 zł = 30 gr
rate 1 duk = 16 3/4 zł
page 1 in duk zł gr
100:0:0
total 100:0:0
page 2
brought 700:0:0
58:0?:0?
40:0?:2
?9:8:9
58:1:8
0?:0?:?7
3?:0?:19
54:0?:13
50:0?:1?
3?:1?:2
12:1?:?1
total 491:12:12½
page 3
brought 491:12:12½
total 491:12:12½
