// Looks for a wrong base that would explain a wrong sum. A column's base is how many of its coin
// make one of the column before, and a *layout* is the columns that the clerk may have added in.
import ./accounts { Account, Check }
import ./coinage { Coinage, Unit }
import ./columns { Column }
import ./linear { Values }
import ./ratio { Ratio }

// The clerk carried out of `column` at `used`, and not at `right`.
pub data Slip { column: Size, used: Ratio, right: Ratio }

pub type Explanation =
  // These slips together give what was written, and each uses a base that the clerk would know.
  | carried(List<Slip>)
  // This slip gives what was written, but so would some base for many an error.
  | by_chance(Slip)
  // The columns were added rightly, as if the coins in them had never changed in worth.
  | rate_change_ignored

// Those of counting, and of the most widespread moneys of account.
const common_bases = [10, 12, 20, 60, 100]

// Returns the book's own rates, which a clerk might have used as bases.
pub fn rates_in(coins: Coinage, book: [Account]) -> List<Ratio> {
  coins.quoted_rates() + coins.rates_ever(neighboring_coins(book))
}

// Returns each pair of coins that a balance may have been carried between.
fn neighboring_coins(book: [Account]) -> Set<(Unit, Unit)> {
  var pairs = Set<(Unit, Unit)>()
  for account in book {
    for check in account.checks {
      for layout in layouts(check) {
        for at in 1..layout.size { pairs.add((layout[at - 1].unit, layout[at].unit)) }
      }
    }
  }

  pairs
}

// The balance may have been carried in its page's columns, or in its own.
fn layouts(check: Check) -> [[Column]; 2] { [check.columns[..], check.own_columns[..]] }

// Some explanations, and the layout whose columns their slips are in.
pub data Explained { layout: [Column], explanations: List<Explanation> }

// Explains a check that fails, given these values for its blots and the book's own rates. A likely
// base in any layout comes before one that may be chance.
pub fn explain_check(
  account: Account,
  check: Check,
  values: Values,
  quoted: [Ratio],
) -> Explained? {
  var unlikely: Explained? = none
  for layout in layouts(check) {
    added = what_was_carried(account, check, layout, values) else continue
    written = written_figures(check, layout) else continue
    var explanations = explain(layout, added.sums, written, quoted)
    if added.needs_likely_base { explanations.retain(one => one is :carried(_)) }
    if explanations.any(one => one is not :by_chance(_)) {
      return Explained { layout, explanations }
    }

    if unlikely is none and not explanations.is_empty() {
      unlikely = Explained { layout, explanations }
    }
  }

  unlikely
}

// What the clerk had in each column before he carried.
data Uncarried { sums: List<Ratio>, needs_likely_base: Bool = false }

// Returns none if the clerk had nothing to carry, or if that depends on an unknown with no value.
fn what_was_carried(
  account: Account,
  check: Check,
  layout: [Column],
  values: Values,
) -> Uncarried? {
  added = try column_sums(check, layout, values)
  copied = copied_figures(account, check, layout, values) else return Uncarried { sums: added }
  copy_to_carry(copied, added, layout)
}

// The rules for a copy of a total, which has `copied` in the columns, and `added` once its other
// coins are set out in them too.
fn copy_to_carry(copied: [Ratio], added: [Ratio], layout: [Column]) -> Uncarried? {
  whole_sum = columns.worth(added, layout)
  if copied != added and columns.need_carrying(copied, layout) {
    // The total has a coin with no column, so `added` is carried already, but the clerk had the
    // total's figures. Some odd base would then fit many a plain miscopy.
    others = columns.split(whole_sum.sub(columns.worth(copied, layout)), layout)
    sums = List.filled_by(layout.size, at => copied[at].add(others[at]))
    return Uncarried { sums, needs_likely_base: true }
  }

  // Nothing is carried in copying a total that's already set out.
  if added == columns.split(whole_sum, layout) { none } else { Uncarried { sums: added } }
}

// Returns what was added in each column before any carrying, with the amounts that are in other
// coins set out in the columns first. Returns none if that depends on an unknown that has no value.
fn column_sums(check: Check, layout: [Column], values: Values) -> List<Ratio>? {
  var found = layout.map(_ => ratio.of(0)), others = copy check.added.converted
  for at, sum in check.added.by_column {
    if layout.find(check.columns[at]) is some(position) {
      found[position] = try sum.given(values).value()
    } else {
      others.push(sum.times(check.columns[at].weight))
    }
  }

  for value in others {
    for at, count in columns.split(try value.given(values).value(), layout) {
      found[at] = found[at].add(count)
    }
  }

  found
}

// Returns the balance's figure for each column, or none if it has one in another coin, or one that
// can't be read.
fn written_figures(check: Check, layout: [Column]) -> List<Ratio>? {
  var found = layout.map(_ => ratio.of(0))
  written = check.amount()
  for term in written.terms {
    if not term.figure.gaps.is_empty() { return none }
    at = try layout.find_where(column => column.unit == term.unit)
    found[at] = if written.is_negative { term.figure.legible.neg() } else { term.figure.legible }
  }

  found
}

// If the balance is a copy of a total, returns that total's figure for each column. Returns none if
// one depends on an unknown that has no value.
fn copied_figures(
  account: Account,
  check: Check,
  layout: [Column],
  values: Values,
) -> List<Ratio>? {
  source = account.pages[try check.copy_of]
  if source.total is none { return none }
  var found = layout.map(_ => ratio.of(0))
  for (unit, count) in account.handovers[source.handover else panic("its sum is copied")].counts {
    at = layout.find_where(column => column.unit == unit) else continue
    found[at] = try count.given(values).value()
  }

  found
}

// `sums` has each column's sum before any carrying, and `written` has the figures of a balance
// that's wrong. `quoted` has the rates that the ledger gives.
fn explain(
  layout: [Column],
  sums: [Ratio],
  written: [Ratio],
  quoted: [Ratio],
) -> List<Explanation> {
  require not layout.is_empty()

  if columns.worth(sums, layout) == columns.worth(written, layout) { return [:rate_change_ignored] }
  known = common_bases.map(base => ratio.of(base))
    + quoted
    + lower_columns(layout).map(at => base_of(layout, at))
  single = lower_columns(layout)
    .filter_map(at => balancing_slip(layout, at, sums, written))
    .filter(slip => gives_written(layout, [slip], sums, written))

  likely = single.filter(slip => known.has(slip.used))
  if not likely.is_empty() { return likely.map(slip => Explanation.carried([slip])) }
  several = habits(layout).filter(slips => gives_written(layout, slips, sums, written))
  if not several.is_empty() { return several.map(slips => Explanation.carried(slips)) }
  single.filter(slip => slip.used.is_whole()).map(slip => Explanation.by_chance(slip))
}

// Returns the columns that have a base, which are all but the first.
fn lower_columns(layout: [Column]) -> List<Size> { List.filled_by(layout.size - 1, at => at + 1) }

fn base_of(layout: [Column], column: Int) -> Ratio {
  layout[column - 1].weight.div(layout[column].weight)
}

fn slip_at(layout: [Column], column: Size, take used: Ratio) -> Slip {
  Slip { column, used, right: base_of(layout, column) }
}

// Returns the one base for this column at which the sums and the written figures are worth the
// same. What was written too high above the column has to make up for what's too low from it down.
fn balancing_slip(layout: [Column], column: Size, sums: [Ratio], written: [Ratio]) -> Slip? {
  excess = List.filled_by(layout.size, at => written[at].sub(sums[at]))
  above = columns.worth(excess[..column], layout[..column]).div(layout[column - 1].weight)
  below = columns.worth(excess[column..], layout[column..]).div(layout[column].weight)
  if above.is_zero() { return none }
  base = below.neg().div(above)
  if ratio.of(1).is_below(base) { slip_at(layout, column, base) } else { none }
}

// Returns the ways to get several columns wrong at once: adding them all as decimals, and mixing up
// the bases of two neighbors.
fn habits(layout: [Column]) -> List<List<Slip>> {
  var found = List<List<Slip>>()
  for base in [10, 100] {
    found.push(lower_columns(layout).map(at => slip_at(layout, at, ratio.of(base))))
  }

  for at in 2..layout.size {
    found.push([
      slip_at(layout, at - 1, base_of(layout, at)),
      slip_at(layout, at, base_of(layout, at - 1)),
    ])
  }

  found.map(slips => slips.filter(slip => slip.used != slip.right)).filter(slips => slips.size > 1)
}

// Adds the columns as a clerk who made these slips would, and compares the figures.
fn gives_written(layout: [Column], slips: [Slip], sums: [Ratio], written: [Ratio]) -> Bool {
  var believed = copy layout
  for slip in slips {
    for edit larger in believed[..slip.column] {
      larger.weight = larger.weight.mul(slip.used).div(slip.right)
    }
  }

  columns.split(columns.worth(sums, believed), believed) == written
}
