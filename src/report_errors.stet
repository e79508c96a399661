// The words for a discrepancy.
part of report

fn Audited.describe(self, found: Discrepancy) -> Item {
  finding = if found.excess is some(excess) { @difference(found, excess) } else { @misfit(found) }
  var item = finding + @assumptions(found) + @aftermath(found)
  if found.is_cut_short {
    item.push("The search for more about it gave up, as {too_many_readings}")
  }

  item
}

fn Audited.difference(self, found: Discrepancy, excess: Ratio) -> Item {
  check = @account.checks[found.last]
  size = in_brief(excess.abs(), check.columns)
  added = in_full(check.added.value.given(found.assumed).constant, check.columns)
  origin: Text = if @gathered_page(check) is some(name) {
    "page {name} closes at"
  } else {
    "the figures before it make"
  }

  [
    "{@heading(check)} is {size} too {if excess.sign() > 0 { "high" } else { "low" }}.",
    "It's written as {@as_written(check)}, but {origin} {added}.",
  ] + @explanations(check, found.assumed)
}

fn Audited.misfit(self, found: Discrepancy) -> Item {
  check = @account.checks[found.last]
  var item: Item = ["{@heading(check)} agrees with no reading of the unreadable figures."]
  excess = check.excess().given(found.assumed)
  blots = @blots_in(excess.factors.keys())
  if blots is [blot] {
    // The excess changes by `factor / place` for each 1 that's added to the figure.
    (value, unknown) = (blot.value.given(found.assumed), excess.factors.keys()[0])
    (factor, place) = (excess.factor_of(unknown), value.factor_of(unknown))
    needed = value.constant.sub(excess.constant.mul(place).div(factor))
    item.push("{@figure_on_line(blot)} would have to be {needed}.")
  }

  item
}

fn Audited.assumptions(self, found: Discrepancy) -> List<Text> {
  var lines = List<Text>()
  for blot in @blots_in(found.assumed.keys()) {
    value = blot.value.given(found.assumed).value() else continue
    lines.push("That takes {@figure_on_line(blot)} to be {value}, as the earlier sums make it.")
  }

  if found.checks.min() is some(first) and first < found.last and found.mended_at() is none {
    earliest = @line_of(first)
    lines.push(
      "The error may be in any sum from line {earliest} to here, as unreadable figures link them."
    )
  }

  lines
}

fn Audited.blots_in(self, unknowns: [Unknown]) -> List<read Blot> {
  var blots = unknowns.sorted().map(unknown => @account.blot_of(unknown))
  blots.dedup_by(blot => blot.first_unknown())
  blots
}

fn Audited.figure_on_line(self, blot: Blot) -> Text { "{@figure(blot)} on line {blot.line.number}" }

// A likely base in any layout comes before one that may be chance.
fn Audited.explanations(self, check: Check, assumed: Values) -> List<Text> {
  var unlikely = List<Text>()
  for layout in check.layouts() {
    found = @explanations_in(layout, check, assumed)
    lines = found.map(one => describe_explanation(one, layout))
    if found.any(one => one is not :by_chance(_)) { return lines }
    if unlikely.is_empty() { unlikely = lines }
  }

  unlikely
}

fn Audited.explanations_in(
  self,
  layout: [Column],
  check: Check,
  assumed: Values,
) -> List<Explanation> {
  added = check.column_sums(layout, assumed) else return []
  written = check.figures(layout) else return []
  figures = @account.copied_figures(check, layout, assumed)
    else return bases.explain(layout, added, written, @own_rates)
  worth = columns.worth(added, layout)
  if figures != added and columns.need_carrying(figures, layout) {
    // The total has a coin with no column, so `added` is carried already. The clerk had its
    // figures.
    others = columns.split(worth.sub(columns.worth(figures, layout)), layout)
    uncarried = List.filled_by(layout.size, at => figures[at].add(others[at]))
    return bases.explain(layout, uncarried, written, @own_rates).filter(one => one is :carried(_))
  }

  // Nothing is carried in copying a total that's already set out.
  if added == columns.split(worth, layout) { return [] }
  bases.explain(layout, added, written, @own_rates)
}

fn describe_explanation(explanation: Explanation, page: [Column]) -> Text {
  match explanation {
    :carried(slips) =>
      "Carrying {slips.map(slip => describe_slip(slip, page)).join(" and ")} would explain it."
    :by_chance(slip) => "Carrying {describe_slip(slip, page)} would explain it, but that's an unusual base, and may be chance."
    :rate_change_ignored =>
      "The columns add up as they stand, so ignoring a change of rate would explain it."
  }
}

fn describe_slip(slip: Slip, page: [Column]) -> Text {
  "{slip.used} {page[slip.column].name} to the {page[slip.column - 1].name} (not {slip.right})"
}

// Says what became of an error.
fn Audited.aftermath(self, found: Discrepancy) -> List<Text> {
  if found.mended_at() is some(at) {
    return ["Line {@line_of(at)} goes on from the right sum, so only this figure is wrong."]
  }

  if @trail.unsure.has(found.last) { return [] }
  if @trail.cancellations[found.last] == found.last {
    return ["This cancels what was being carried in error, so it may be the clerk's correction."]
  }

  if @trail.cancellations[found.last] is some(at) {
    return ["The error is carried on as far as line {@line_of(at)}."]
  }

  last_page = @account.pages.size - 1
  if @account.checks[found.last].page == last_page { return [] }
  ["The error is carried on through page {@account.pages[last_page].name}."]
}

fn Audited.correction(self) -> Text? {
  excess = try @trail.closing_excess
  if excess.is_zero() { return none }
  page = try @account.pages.last()
  closing = try @account.closings(@recoveries.values)[@account.pages.size - 1]
  (written, corrected) =
    (in_full(closing, page.columns), in_full(closing.sub(excess), page.columns))
  "Page {page.name} closes at {written}, which without the errors is {corrected}."
}
