// Looks for a wrong base that would explain a wrong sum. A column's base is how many of its coin
// make one of the column before.
import ./columns { Column }
import ./ratio { Ratio }

// The clerk carried out of `column` at `used`, and not at `right`.
pub data Slip { column: Size, used: Ratio, right: Ratio }

pub type Explanation =
  // These slips together give what was written, and each uses a base that the clerk would know.
  | carried(List<Slip>)
  // This slip gives what was written, but so would some base for many an error.
  | by_chance(Slip)
  // The columns were added rightly, as if the coins in them had never changed in worth.
  | rate_change_ignored

// Those of counting, and of the most widespread moneys of account.
const common_bases = [10, 12, 20, 60, 100]

// `sums` has each column's sum before any carrying, and `written` has the figures of a balance
// that's wrong. `quoted` has the rates that the ledger gives.
pub fn explain(
  page: [Column],
  sums: [Ratio],
  written: [Ratio],
  quoted: [Ratio],
) -> List<Explanation> {
  require not page.is_empty()

  if columns.worth(sums, page) == columns.worth(written, page) { return [:rate_change_ignored] }
  known = common_bases.map(base => ratio.of(base))
    + quoted
    + lower_columns(page).map(at => base_of(page, at))
  single = lower_columns(page)
    .filter_map(at => balancing_slip(page, at, sums, written))
    .filter(slip => gives_written(page, [slip], sums, written))

  likely = single.filter(slip => known.has(slip.used))
  if not likely.is_empty() { return likely.map(slip => Explanation.carried([slip])) }
  several = habits(page).filter(slips => gives_written(page, slips, sums, written))
  if not several.is_empty() { return several.map(slips => Explanation.carried(slips)) }
  single.filter(slip => slip.used.is_whole()).map(slip => Explanation.by_chance(slip))
}

// Returns the columns that have a base, which are all but the first.
fn lower_columns(page: [Column]) -> List<Size> { List.filled_by(page.size - 1, at => at + 1) }

fn base_of(page: [Column], column: Int) -> Ratio {
  page[column - 1].weight.div(page[column].weight)
}

fn slip_at(page: [Column], column: Size, take used: Ratio) -> Slip {
  Slip { column, used, right: base_of(page, column) }
}

// Returns the one base for this column at which the sums and the written figures are worth the
// same. What was written too high above the column has to make up for what's too low from it down.
fn balancing_slip(page: [Column], column: Size, sums: [Ratio], written: [Ratio]) -> Slip? {
  excess = List.filled_by(page.size, at => written[at].sub(sums[at]))
  above = columns.worth(excess[..column], page[..column]).div(page[column - 1].weight)
  below = columns.worth(excess[column..], page[column..]).div(page[column].weight)
  if above.is_zero() { return none }
  base = below.neg().div(above)
  if ratio.of(1).is_below(base) { slip_at(page, column, base) } else { none }
}

// Returns the ways to get several columns wrong at once: adding them all as decimals, and mixing up
// the bases of two neighbors.
fn habits(page: [Column]) -> List<List<Slip>> {
  var found = List<List<Slip>>()
  for base in [10, 100] {
    found.push(lower_columns(page).map(at => slip_at(page, at, ratio.of(base))))
  }

  for at in 2..page.size {
    found.push([slip_at(page, at - 1, base_of(page, at)), slip_at(page, at, base_of(page, at - 1))])
  }

  found.map(slips => slips.filter(slip => slip.used != slip.right)).filter(slips => slips.size > 1)
}

// Adds the columns as a clerk who made these slips would, and compares the figures.
fn gives_written(page: [Column], slips: [Slip], sums: [Ratio], written: [Ratio]) -> Bool {
  var believed = copy page
  for slip in slips {
    for edit larger in believed[..slip.column] {
      larger.weight = larger.weight.mul(slip.used).div(slip.right)
    }
  }

  columns.split(columns.worth(sums, believed), believed) == written
}
