// Coins that many tests share. They take up lines 1 to 9, so a test's first page is on line 10.
pub const polish = """
  unit duk
  unit zł
  unit gr
  unit den
  rate 1 zł = 30 gr
  rate 1 gr = 18 den
  rate 1 duk = 18 zł from 1717-02-01
  rate 1 duk = 16 3/4 zł from 1766-02-10


  """
