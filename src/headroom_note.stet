// The note on how far each figure can move before the advice changes.
import ./advice { Comparison }
import ./figures { Figures, Lever }
import ./label { Label }
import ./money { Figure, percent, rupees }
import ./page { Page, Snippet, snippet }
import ./plan { Plan }
import ./schemes { Rulebook, TurnoverLimit }
import ./span { Way }
import ./study { Headroom, Study }
import ./switching { Switch }

// What's said about a scheme's turnover limits, when it's the advice.
data Limits { line: Snippet<128>, has_cash_condition: Bool }

pub type Wording {
  labels: List<Label>,
  limits: List<Limits?>,  // for each scheme, if it has any
  deductions: List<Snippet<32>>,
}

pub fn Wording.new(book: Rulebook) -> Wording {
  Wording {
    labels: label.all(book.schemes.size),
    limits: List.filled_by(book.schemes.size, i => limits_for(i, book.schemes[i].turnover_limits)),
    deductions: book.deductions.map(name => snippet<32>("{name}, now ₹")),
  }
}

fn limits_for(scheme: Size, limits: [TurnoverLimit]) -> Limits? {
  if limits.is_empty() { return none }
  terms = limits.map(limit => limit_term(limit)).join(", or ")
  Limits {
    line: snippet<128>("  {label.of(scheme)} needs turnover of {terms}.\n"),
    has_cash_condition: limits.any(limit => limit.has_cash_condition()),
  }
}

fn limit_term(limit: TurnoverLimit) -> Text {
  most = "at most {rupees(limit.up_to)}"
  if not limit.has_cash_condition() { return most }
  "{most} if cash is at most {percent(limit.max_cash_share)}"
}

// `switch` is only scratch space.
pub simd fn Wording.write(
  self,
  edit out: Page,
  plans: [Plan],
  entered: Figures,
  study: Study,
  edit switch: Switch,
) {
  proved require study.standing.is_for(plans, entered)

  out.add("\nHow far each figure can move, by itself, before the advice changes\nTurnover, now ₹")
  @write_headroom(edit out, plans, entered, study, :turnover, study.turnover, edit switch)
  if study.standing.today.advice is some(advised) { @write_limits(edit out, advised, entered) }

  for head, headroom in study.deductions {
    out.add_snippet(@deductions[head])
    @write_headroom(edit out, plans, entered, study, :deduction(head), headroom, edit switch)
  }
}

// Writes today's figure, its range, and what's at each end of that.
inline fn Wording.write_headroom(
  self,
  edit out: Page,
  plans: [Plan],
  entered: Figures,
  study: Study,
  lever: Lever,
  headroom: Headroom,
  edit switch: Switch,
) {
  proved require study.standing.is_for(plans, entered)

  // A deduction is searched over every amount, so only turnover's search stops short.
  is_turnover = lever is :turnover
  Headroom { searched, exact, shown } = headroom
  out.add_amount(entered.value_of(lever))
  if not is_turnover and exact == searched {
    out.add(": no amount changes the advice.\n")
    return
  }

  out.add(": the advice holds from ₹")
  out.add_amount(shown.from)
  if is_turnover or exact.ends_at_change(1, searched) {
    out.add(" to ₹")
    out.add_amount(shown.to)
    out.add(".\n")
  } else {
    out.add(" up.\n")
  }

  for way in [Way(-1), 1] {
    end = exact.end(way)
    if exact.ends_at_change(way, searched) {
      @write_switch(edit out, plans, entered, study, lever, end + way, edit switch)
    } else if is_turnover and end > 0 {
      out.add("  The search stopped at ₹")
      out.add_amount(end)
      out.add(", the end of the spread.\n")
    }
  }
}

// The search may never reach a limit, and never moves the share of cash, so both are spelled out.
inline fn Wording.write_limits(self, edit out: Page, advised: Size, entered: Figures) {
  limits = @limits[advised] else return
  out.add_snippet(limits.line)
  if limits.has_cash_condition and entered.cash_share() is some(share) {
    out.add("  Cash is ")
    out.add_percent(share)
    out.add(" of turnover, and is taken to keep that share.\n")
  }
}

simd fn Wording.write_switch(
  self,
  edit out: Page,
  plans: [Plan],
  entered: Figures,
  study: Study,
  lever: Lever,
  changes_at: Figure,
  edit switch: Switch,
) {
  proved require study.standing.is_for(plans, entered)

  // No side of a switching point is printed unless the point has just been confirmed.
  claim before Wording.write_side(_, _, _, _, _) {
    last Switch.confirm(goal: :advice) returned true
  }

  if not switch.confirm(plans, entered, study.standing, :advice, lever, changes_at) {
    panic("the whole-number calculation doesn't confirm a switching point")
  }

  move = changes_at - entered.value_of(lever)
  if move > 0 { out.add("  After a rise of ₹") } else { out.add("  After a fall of ₹") }
  out.add_amount(move.abs())
  if switch.after.best() is some((next, tax)) {
    out.add(", use ")
    out.add_snippet(@labels[next].text)
    if switch.before.advice is some(previous) and switch.after.taxes[previous] == tax {
      out.add(", which costs the same and is listed first")
    }
  } else {
    out.add(", no scheme can be used")
  }

  out.add(".\n")
  @write_side(edit out, switch, switch.holds_at, switch.before)
  @write_side(edit out, switch, switch.changes_at, switch.after)
}

// Shows the scheme that's left and the one that's taken up, on one side of the switch.
inline fn Wording.write_side(
  self,
  edit out: Page,
  switch: Switch,
  value: Figure,
  side: Comparison,
) {
  out.add("    At ₹")
  out.add_amount(value)
  out.add(": ")
  if switch.before.advice is some(left) {
    @write_cost(edit out, left, side)
    if switch.after.advice is not none { out.add(", ") }
  }

  if switch.after.advice is some(taken_up) { @write_cost(edit out, taken_up, side) }
  out.add("\n")
}

inline fn Wording.write_cost(self, edit out: Page, scheme: Size, side: Comparison) {
  out.add_snippet(@labels[scheme].text)
  if side.taxes[scheme] is some(tax) {
    out.add(" costs ₹")
    out.add_amount(tax)
  } else {
    out.add(" can't be used")
  }
}
