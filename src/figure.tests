fn describe(figure: Figure) -> Text {
  var text = "{figure.legible}"
  for gap in figure.gaps {
    high = if gap.high is some(high) { "{high}" } else { "" }
    text.add(" + {gap.place} x {gap.low}..{high}")
  }

  text
}

fn read(text: Str) -> Text { describe(parse(text) else return "refused") }

test read {
  "12"                      => "12"
  "007"                     => "7"
  "7 1/2"                   => "7 1/2"
  "7½"                      => "7 1/2"
  "¾"                       => "3/4"
  "2/6"                     => "1/3"
  "99999999999999999999999" => "99999999999999999999999"
  "?"                       => "0 + 1 x 0.."
  "?½"                      => "1/2 + 1 x 0.."
  "0?"                      => "0 + 1 x 0..9"
  "??"                      => "0 + 1 x 10..99"
  "?2??"                    => "200 + 1000 x 1..9 + 1 x 0..99"
}

test "what isn't a figure is refused" {
  expect parse(each("", "-1", "+1", "1.5", "1,000", "1 000", "71/2", "1/0", "1/?", "½½", "1 2 ½"))
    is none
}

fn read_below(text: Str, top: Int, bottom: Int) -> Text {
  figure = parse(text) else return "refused"
  describe(figure.kept_below(ratio.of(top).div(ratio.of(bottom))))
}

test read_below {
  "?", 30, 1    => "0 + 1 x 0..29"
  "?", 67, 4    => "0 + 1 x 0..16"
  "?¾", 67, 4   => "3/4 + 1 x 0..15"
  "1?", 18, 1   => "10 + 1 x 0..7"
  "1?", 30, 1   => "10 + 1 x 0..9"
  "?5", 30, 1   => "5 + 10 x 1..2"
  "?0", 30, 1   => "0 + 10 x 1..2"
  "3?", 30, 1   => "30 + 1 x 0..9"
  "45", 30, 1   => "45"
  "?4?", 240, 1 => "40 + 100 x 1..1 + 1 x 0..9"
}

fn needs_a_ceiling(text: Str, top: Int, bottom: Int) -> Bool {
  base = ratio.of(top).div(ratio.of(bottom))
  (parse(text) else panic("it's a figure")).kept_below(base).straddles(base)
}

test needs_a_ceiling {
  "?0?", 1005, 2  => true
  "?0?", 509, 1   => true
  "?0?", 510, 1   => false
  "?0?½", 1019, 2 => true
  "?0?", 500, 1   => false
  "?0?", 101, 1   => true
  "?0?", 100, 1   => false
  "1?0?", 1005, 2 => false
  "50?", 1005, 2  => false
  "?", 1005, 2    => false
  "?¾", 1, 2      => false
}
