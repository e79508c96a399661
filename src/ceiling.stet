// Keeps a figure below its base where a range for each run of digits can't. Below 503, `?0?` may
// end in 9 if it begins with 4, but not if it begins with 5.
import ./exact { Fraction }
import ./linear { Linear, Unknown, Values, value_in }
import ./ratio { Ratio }

// The search only solves equations, so there's one more unknown, `room`, for how many whole coins
// could be added to the figure without reaching its base.
pub type Ceiling {
  pub readonly figure: Linear,
  pub readonly base: Ratio,
  pub readonly room: Unknown,
  // Is 0 when `room` has that value.
  pub readonly sum: Linear,
}

// Each is listed under the first unknown of its figure. A sum has all of those or none.
pub type Ceilings = Map<Unknown, Ceiling>

// The figure's factors have to be whole.
pub fn Ceiling.new(figure: Linear, base: Ratio, room: Unknown) -> Ceiling {
  claim identical(result.figure, figure) and result.base == base and result.room == room
  claim every values: Values {
    if result.sum.at(values) == exact.whole(0) {
      result.is_figure_below(values) == (value_in(values, room) >= 0)
    }
  }

  one = ratio.of(1)
  steps = base.sub(figure.constant).steps_below(one)
  spec most = steps.value()
  var sum = figure.minus(linear.of(figure.constant.add(ratio.whole(steps))))
  sum.add_unknown(room, one)
  prove every values: Values {
    if sum.at(values) == exact.whole(0) {
      figure.at(values).is_below(base.value()) == (value_in(values, room) >= 0)
    }
  } by {
    (least, left) = (figure.constant.value(), value_in(values, room))
    used = exact.Whole { value: most - left }
    exact.identities(exact.whole(left))
    exact.identities(exact.whole(used.value))
    fills_up(figure.at(values), least, most, left)
    exact.below_difference(least, exact.whole(used.value), base.value())
  }

  Ceiling { figure, base, room, sum }
}

proof fn fills_up(figure: Fraction, least: Fraction, most: Int, left: Int) {
  spec highest = least.plus(exact.whole(most))

  require figure.minus(highest).plus(exact.whole(left)) == exact.whole(0)

  claim figure == least.plus(exact.whole(most - left))

  exact.plus_swaps(figure.minus(highest), exact.whole(left), highest)
  exact.identities(highest)
  exact.wholes(most - left, left)
  exact.plus_associates(least, exact.whole(most - left), exact.whole(left))
  exact.minus_undoes_plus(figure, exact.whole(left))
  exact.minus_undoes_plus(least.plus(exact.whole(most - left)), exact.whole(left))
}

spec fn Ceiling.is_figure_below(self, values: Values) -> Bool {
  @figure.at(values).is_below(@base.value())
}

// Says that each figure that has been given a value is below its base.
pub spec fn are_figures_below(ceilings: Ceilings, values: Values) -> Bool {
  every unknown, _ in values {
    if ceilings.get(unknown) is some(ceiling) { ceiling.is_figure_below(values) }
  }
}

pub fn all_figures_below(ceilings: Ceilings, values: Values) -> Bool {
  claim if result { are_figures_below(ceilings, values) }

  values.all((unknown, _) => {
    ceiling = ceilings.get(unknown) else return true
    ceiling.figure.given(values).value() is some(value) and value.is_below(ceiling.base)
  })
}

// Says that every figure is below its base, and that its room is what's left.
pub spec fn leave_room(ceilings: Ceilings, values: Values) -> Bool {
  every _, ceiling in ceilings {
    ceiling.sum.at(values) == exact.whole(0) and value_in(values, ceiling.room) >= 0
  }
}
