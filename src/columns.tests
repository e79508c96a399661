type Bottom = u8 where it > 0

// A ducat of 16 3/4 złoty isn't a whole number of any coin here.
fn polish() -> List<Column> {
  [
    Column { unit: 0, name: "duk", weight: ratio.of(1005).div(ratio.of(2)) },
    Column { unit: 1, name: "zł", weight: ratio.of(30) },
    Column { unit: 2, name: "gr", weight: ratio.of(1) },
  ]
}

test "a sum is written in the page's coins" {
  expect in_full(ratio.of(510), polish()) == "1 duk 0 zł 7 1/2 gr"
  expect in_brief(ratio.of(510), polish()) == "1 duk 7 1/2 gr"
  expect in_brief(ratio.of(-31), polish()) == "-1 zł 1 gr"
  expect in_full(ratio.of(0), polish()) == "0 duk 0 zł 0 gr"
}

test "setting a sum out in columns loses nothing, and carries all it can" (
  top: Int,
  bottom: Bottom,
) {
  value = ratio.of(top).div(ratio.of(bottom))
  page = polish()
  counts = split(value, page)
  var below = ratio.of(0)
  for at in reverse 0..3 {
    expect below.abs().is_below(page[at].weight)
    expect at == 2 or counts[at].is_whole()
    below = below.add(counts[at].mul(page[at].weight))
  }

  expect below == value
}
