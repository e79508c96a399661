// Coins that many tests share. Each set takes up lines 1 to 9, so a test's first page is on
// line 10.

// The ducat falls on 1766-02-10, and has no rate before 1717-02-01.
pub const polish = """
  unit duk
  unit zł
  unit gr
  unit den
  rate 1 zł = 30 gr
  rate 1 gr = 18 den
  rate 1 duk = 18 zł from 1717-02-01
  rate 1 duk = 16 3/4 zł from 1766-02-10


  """

// No rate changes, so no line needs a date.
pub const steady = """
  # The ducat is 502 1/2 gr.
  unit duk dukat
  unit zł złoty
  unit gr
  unit sz
  rate 1 zł = 30 gr
  rate 3 sz = 1 gr
  rate 1 duk = 16 3/4 zł


  """
