part of sums

proof fn one_more_coin(
  before: Linear,
  after: Linear,
  unit: Unit,
  counts: [(Unit, Linear)],
  rate: Ratio,
  tariff: Tariff,
) {
  require counts.size > 0, is_worth(before, unit, counts[..counts.size - 1], tariff)

  spec coin = counts[counts.size - 1]

  require rate.value().times(tariff.worth(unit)) == tariff.worth(coin.0)
  require every values: Values {
    after.at(values) == before.at(values).plus(coin.1.at(values).times(rate.value()))
  }

  claim is_worth(after, unit, counts, tariff)

  prove every values: Values {
    after.at(values).times(tariff.worth(unit)) == exact_worth(counts, tariff, values)
  } by {
    exact.distributes(before.at(values), coin.1.at(values).times(rate.value()), tariff.worth(unit))
    exact.times_associates(coin.1.at(values), rate.value(), tariff.worth(unit))
  }
}

proof fn no_more_coins(sum: Linear, unit: Unit, counts: [(Unit, Linear)], tariff: Tariff) {
  require counts.size > 0, is_worth(sum, unit, counts[..counts.size - 1], tariff)

  spec coin = counts[counts.size - 1]

  require every values: Values { coin.1.at(values) == exact.whole(0) }

  claim is_worth(sum, unit, counts, tariff)

  prove every values: Values {
    sum.at(values).times(tariff.worth(unit)) == exact_worth(counts, tariff, values)
  } by {
    exact.identities(tariff.worth(coin.0))
    exact.identities(sum.at(values).times(tariff.worth(unit)))
  }
}
