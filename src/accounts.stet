// An account once it's been added up: its pages, the checks to be decided, and its blots.
import ./amount { Amount, Term }
import ./ceiling { Ceilings, leave_room }
import ./columns { Column }
import ./exact { Fraction }
import ./figure { Gap }
import ./ledger { Line, Page }
import ./linear { Linear, Unknown, Values, value_in }
import ./ratio { Ratio }
import ./revaluation { Revaluation }
import ./tallies { Counts, Tally }

// A written balance, and the figures that should make it. `own_columns` has the balance's coins,
// and those of the page's `columns` that are smaller than its largest.
pub data Check {
  line: Line,
  page: Size,
  columns: List<Column>,
  own_columns: List<Column>,
  written: Tally,
  added: Tally,
  // The page whose closing sum this balance is a copy of, unless it's a total.
  copy_of: Size? = none,
  // The check that goes on from this balance.
  next: Size? = none,
}

// How a page ends. `total` is the check of its last line, if that's a total.
pub data PageSum {
  name: Text,
  line_number: Int,
  columns: List<Column>,
  total: Size?,
  // What the page hands on, which is its written total if it has one.
  closing: Linear,
  // The handovers whose sums come on top of `closing`, as nobody wrote them down. Otherwise each of
  // a run of pages with no written balance would keep all the blots before it.
  on_top: List<Size>,
  // The grain of this page alone.
  grain: Ratio,
  // The handover that takes this page's sum.
  handover: Size? = none,
}

// How one page's sum passes to a later one.
pub data Handover {
  from: Size,
  to: Size,
  line_number: Int,
  // Says that the sum is taken away there.
  is_less: Bool,
  // What the first page's smallest coin is worth on the other.
  rate: Ratio,
  // What its total is worth there, if it has one.
  total: Linear? = none,
  // How many of each coin that total has.
  counts: Counts = [],
  revaluation: Revaluation? = none,
}

// A figure that can't be read in full.
pub data Blot { line: Line, page: Size, term: Term, value: Linear }

// Its unknowns are numbered in a row, from this one.
pub fn Blot.first_unknown(self) -> Unknown {
  @value.factors.keys().first() else panic("a blot has a gap")
}

// Returns what the figure would have to be for a sum to come to 0. All of the sum's unknowns
// are the figure's, and `known` has those that were put in already.
pub fn Blot.needed_by(self, sum: Linear, known: Values) -> Ratio {
  // The sum changes by `factor / place` for each 1 that's added to the figure.
  (value, unknown) = (@value.given(known), sum.factors.keys()[0])
  (factor, place) = (sum.factor_of(unknown), value.factor_of(unknown))
  value.constant.sub(sum.constant.mul(place).div(factor))
}

// Some pages whose sums all pass, in the end, into the last of them. Everything is in the book's
// order. `gaps` has an item for each unknown, even a ceiling's room.
pub data Account {
  pages: List<PageSum> = [],
  handovers: List<Handover> = [],
  checks: List<Check> = [],
  blots: List<Blot> = [],
  gaps: List<Gap> = [],
  ceilings: Ceilings = Map(),
  // Says that one of its pages has a `plus` or a `less`.
  has_summary: Bool = false,
}

// Returns the positions of each account's pages.
pub fn group_pages(pages: [Page]) -> List<List<Size>> {
  var last_reached = List.filled_by(pages.size, at => Size(at))
  for at, page in reverse pages {
    for line in page.lines {
      if line.source is some(source) { last_reached[source] = last_reached[at] }
    }
  }

  var groups = Map<Size, List<Size>>()
  for at, last in last_reached { groups.get_or_insert(last, []).push(at) }
  groups.values()
}

// Says that the balance can't be read in full.
pub fn Check.is_blotted(self) -> Bool { not @written.value.factors.is_empty() }

pub fn Check.amount(self) -> read Amount {
  @line.amount else panic("only a line with an amount is checked")
}

// Is 0 when the check holds, and positive when too much was written.
pub fn Check.excess(self) -> Linear {
  claim every values: Values { result.at(values) == @excess_at(values) }

  @written.value.minus(@added.value)
}

pub spec fn Check.excess_at(self, values: Values) -> Fraction {
  opaque

  claim (result == exact.whole(0)) == @holds(values) by {
    exact.minus_undoes_plus(@written.value.at(values), @added.value.at(values))
    exact.minus_undoes_plus(exact.whole(0), @added.value.at(values))
    exact.identities(@added.value.at(values))
  }

  @written.value.at(values).minus(@added.value.at(values))
}

pub spec fn Check.holds(self, values: Values) -> Bool {
  @written.value.at(values) == @added.value.at(values)
}

// Says that the checks at these positions all hold.
pub spec fn Account.holds(self, checks: [Size], values: Values) -> Bool {
  every at in checks { @checks.get(at) is some(check) and check.holds(values) }
}

// Says that each unknown has a value that its blot could hide, with the rest of its figure.
pub spec fn Account.allows(self, values: Values) -> Bool {
  leave_room(@ceilings, values)
    and every unknown, gap in @gaps { gap.holds(value_in(values, unknown)) }
}

// Says that a check's `next` is always a later one, which has its balance among its amounts.
pub spec fn are_linked(checks: [Check]) -> Bool {
  every at, check in checks {
    if check.next is some(next) {
      at < next < checks.size and checks[next].added.sources.has(at)
    }
  }
}

pub fn Account.blot_of(self, unknown: Unknown) -> read Blot {
  @blots[@blots.partition_point(blot => blot.first_unknown() <= unknown) - 1]
}

// Returns what each page hands on, or none where that depends on an unknown that has no value.
pub fn Account.closings(self, values: Values) -> List<Ratio?> {
  var found = List<Ratio?>()
  for page in @pages {
    var closing = page.closing.given(values).value()
    for at in page.on_top {
      handover = @handovers[at]
      closing = handover.added_to(closing, found[handover.from], values)
    }

    found.push(closing)
  }

  found
}

fn Handover.added_to(self, sum: Ratio?, closing: Ratio?, values: Values) -> Ratio? {
  worth = if @total is some(total) {
    try total.given(values).value()
  } else {
    (try closing).mul(@rate)
  }

  if @is_less { (try sum).sub(worth) } else { (try sum).add(worth) }
}

// Returns the handovers between a check and the next. Only the first can follow a total.
pub fn Account.handovers_after(self, check: Size) -> List<read Handover> {
  var found = List<read Handover>(), page = @checks[check].page
  next = @checks[check].next else return found
  while page != @checks[next].page {
    handover = @handovers[@pages[page].handover else panic("its sum reaches the next check")]
    page = handover.to
    found.push(handover)
  }

  found
}
