// The words for a discrepancy.
part of report

fn Audited.describe(self, found: Discrepancy) -> Item {
  finding = if found.excess is some(excess) { @difference(found, excess) } else { @misfit(found) }
  var item = finding + @assumptions(found) + @aftermath(found)
  if found.gave_up {
    item.push("The search for more about it gave up, as {too_many_readings}")
  }

  item
}

fn Audited.difference(self, found: Discrepancy, excess: Ratio) -> Item {
  check = @account.checks[found.last]
  size = in_brief(excess.abs(), check.columns)
  added = in_full(check.added.value.given(found.assumed).constant, check.columns)
  origin: Text = if @gathered_page(check) is some(name) {
    "page {name} closes at"
  } else {
    "the figures before it make"
  }

  [
    "{@heading(check)} is {size} too {if excess.sign() > 0 { "high" } else { "low" }}.",
    "It's written as {@as_written(check)}, but {origin} {added}.",
  ] + @explanations(check, found.assumed)
}

fn Audited.misfit(self, found: Discrepancy) -> Item {
  check = @account.checks[found.last]
  var item: Item = ["{@heading(check)} agrees with no reading of the unreadable figures."]
  excess = check.excess().given(found.assumed)
  blots = @blots_in(excess.factors.keys())
  if blots is [blot] {
    needed = blot.needed_by(excess, found.assumed)
    item.push("{@figure_on_line(blot)} would have to be {needed}.")
  }

  item
}

fn Audited.assumptions(self, found: Discrepancy) -> List<Text> {
  var lines = List<Text>()
  for blot in @blots_in(found.assumed.keys()) {
    value = blot.value.given(found.assumed).value() else continue
    lines.push("That takes {@figure_on_line(blot)} to be {value}, as the earlier sums make it.")
  }

  if found.checks.min() is some(first) and first < found.last and found.mended_at() is none {
    earliest = @line_of(first)
    lines.push(
      "The error may be in any sum from line {earliest} to here, as unreadable figures link them."
    )
  }

  lines
}

fn Audited.blots_in(self, unknowns: [Unknown]) -> List<read Blot> {
  var blots = unknowns.sorted().map(unknown => @account.blot_of(unknown))
  blots.dedup_by(blot => blot.first_unknown())
  blots
}

fn Audited.figure_on_line(self, blot: Blot) -> Text { "{@figure(blot)} on line {blot.line.number}" }

fn Audited.explanations(self, check: Check, assumed: Values) -> List<Text> {
  found = bases.explain_check(@account, check, assumed, @own_rates) else return []
  found.explanations.map(one => describe_explanation(one, found.layout))
}

fn describe_explanation(explanation: Explanation, layout: [Column]) -> Text {
  match explanation {
    :carried(slips) =>
      "Carrying {slips.map(slip => describe_slip(slip, layout)).join(" and ")} would explain it."
    :by_chance(slip) => "Carrying {describe_slip(slip, layout)} would explain it, but that's an unusual base, and may be chance."
    :rate_change_ignored =>
      "The columns add up as they stand, so ignoring a change of rate would explain it."
  }
}

fn describe_slip(slip: Slip, layout: [Column]) -> Text {
  "{slip.used} {layout[slip.column].name} to the {layout[slip.column - 1].name} (not {slip.right})"
}

// Says what became of an error.
fn Audited.aftermath(self, found: Discrepancy) -> List<Text> {
  if found.mended_at() is some(at) {
    return ["Line {@line_of(at)} goes on from the right sum, so only this figure is wrong."]
  }

  if @trail.unsure.has(found.last) { return [] }
  if @trail.cancellations[found.last] == found.last {
    return ["This cancels what was being carried in error, so it may be the clerk's correction."]
  }

  if @trail.cancellations[found.last] is some(at) {
    return ["The error is carried on as far as line {@line_of(at)}."]
  }

  last_page = @account.pages.size - 1
  if @account.checks[found.last].page == last_page { return [] }
  ["The error is carried on through page {@account.pages[last_page].name}."]
}

fn Audited.correction(self) -> Text? {
  excess = try @trail.closing_excess
  if excess.is_zero() { return none }
  page = try @account.pages.last()
  closing = try @account.closings(@recoveries.values)[@account.pages.size - 1]
  (written, corrected) =
    (in_full(closing, page.columns), in_full(closing.sub(excess), page.columns))
  "Page {page.name} closes at {written}, which without the errors is {corrected}."
}
