// Works out which values a blot may hide, from its base and its grain.
//
// A *grain* is the least amount that some coins and written fractions can make, in a page's
// smallest coin. A lone ? that counts that coin can be any multiple of its account's grain.
part of sums

// Gives each run of unreadable digits an unknown, with the values that it can have where it stands,
// and returns the figure's value. Only the page's smallest coin can have a hidden fraction.
fn Clerk.add_blot(edit self, term: Term, written: Amount, line: Line, page: Page) -> Linear {
  base = @base_of(term, written, line, page)
  unbounded = if term.unit == page.smallest_coin() {
    term.figure.in_steps_of(@grains[@account.pages.size])
  } else {
    term.figure
  }

  blotted = if base is some(limit) { unbounded.kept_below(limit) } else { unbounded }
  first = @account.gaps.size
  var value = linear.of(blotted.legible)
  for gap in blotted.gaps { value.add_unknown(@add_gap(gap), gap.place) }
  if base is some(limit) and blotted.straddles(limit) {
    room = @add_gap(figure.any_whole())
    @account.ceilings[first] = Ceiling(value, limit, room)
  }

  @account.blots.push(Blot { line, page: @account.pages.size, term, value })
  value
}

fn Clerk.add_gap(edit self, take gap: Gap) -> Unknown {
  @account.gaps.push(gap)
  @account.gaps.size - 1
}

// An unreadable figure is less than one coin of the nearest larger column that its amount has a
// figure in. If that depends on the day, it may be the day on which that coin is worth most.
fn Clerk.base_of(edit self, term: Term, written: Amount, line: Line, page: Page) -> Ratio? {
  position = try page.columns.find(term.unit)
  larger =
    try page.columns[..position].last_where(unit => written.terms.any(other => other.unit == unit))
  var allowed = rates.allowed(edit @exchange, larger, term.unit, line)
  allowed.sort_with((a, b) => b.is_below(a))
  base = allowed[0]
  @base_before_fall(larger, term.unit, base, line) else base
}

// A sum that's taken from a page may be a copy of its total. Returns the base that a coin had in
// that total, if it has since fallen to `base`, and may have left the total's figure above it.
fn Clerk.base_before_fall(edit self, larger: Unit, unit: Unit, base: Ratio, line: Line) -> Ratio? {
  total = copy @account.checks[try @account.pages[try @source_of(line)].total]
  terms = total.amount().terms
  copied = (try terms.first_where(term => term.unit == unit)).figure
  if not (terms.any(term => term.unit == larger) or total.columns.any(one => one.unit == larger)) {
    return none
  }

  earlier = rates.between(edit @exchange, larger, unit, total.line)
  is_between = not copied.legible.is_below(base) and copied.legible.is_below(earlier)
  if base.is_below(earlier) and (is_between or not copied.gaps.is_empty()) { earlier } else { none }
}

// The grain starts as one coin, so a whole worth can't change it.
fn Clerk.refine_grain(edit self, worth: Ratio) {
  if not worth.is_whole() { @page_grain = @page_grain.common_measure(worth) }
}

// Returns the grain of the whole account, in each page's smallest coin. It passes between two pages
// at the rate at which the sum was handed over.
fn grains_of(account: Account) -> List<Ratio> {
  var grains = account.pages.map(page => page.grain)
  for handover in account.handovers {
    passed = grains[handover.from].mul(handover.rate)
    grains[handover.to] = grains[handover.to].common_measure(passed)
  }

  for handover in reverse account.handovers {
    grains[handover.from] = grains[handover.to].div(handover.rate)
  }

  grains
}
