fn read(text: Str) -> Text {
  var coins = Coinage.new()
  for names in [["zł", "florin"], ["gr", "grosz"], ["duk", "dukat"]] { coins.declare(names) }
  found = parse(text.words().list(), [0, 1], coins) catch e { return e.message }
  found.describe(coins)
}

test read {
  "12 zł 15 gr"   => "12 zł 15 gr"
  "2 Dukat 7½ gr" => "2 duk 7½ gr"
  "-3 florin"     => "-3 zł"
  "- 12 : 7 1/2"  => "-12 zł 7 1/2 gr"
  "1?:?"          => "1? zł ? gr"
  "12"            => "name the coins, or give the page's 2 columns with `:` between them"
  "1:2:3"         => "name the coins, or give the page's 2 columns with `:` between them"
  "1:"            => "expected a figure such as 12, 7 1/2, 1? or ?, but found ``"
  "12 15 gr"      => "expected a figure such as 12, 7 1/2, 1? or ?, but found `12 15`"
  "12 zł 15"      => "expected a figure, a space and a coin's name, as in `12 zł`"
  "12 zł rye"     => "expected a figure, but found `rye`. A description goes after a `|`"
  "12 talar"      => "no `unit` line above declares the coin `talar`"
  "1 zł 2 florin" => "the coin `florin` is in the amount twice"
}
