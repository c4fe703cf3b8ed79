// All that's calculated for a client's row of the summary. One Findings serves for client after
// client.
import ./advice { compare_plainly }
import ./clients { Client }
import ./decision { Decision }
import ./exact_lanes
import ./figures { Figures, Lever }
import ./money { Entered, Figure, max_entered }
import ./outcomes { Grid, Spread }
import ./plan { Plan }
import ./schemes { Rulebook, Scheme }
import ./search { Changes }
import ./standing { Standing }
import ./switching { Switch }
import ./duel

// An end is none if the decision stands as far as the search goes.
pub data Range { from: Figure? = none, to: Figure? = none }

pub type Findings {
  pub readonly standing: Standing,
  pub readonly decision: Decision,
  pub readonly turnover: Range,
  pub readonly deductions: List<Range>,

  // These are only scratch space.
  grid: Grid,
  changes: List<Changes>,
  switch: Switch,
}

pub fn Findings.new(book: Rulebook, spread: Spread) -> Findings {
  Findings {
    standing: Standing(book.schemes.size),
    decision: Decision { action: :no_scheme, scheme: none, worth: 0 },
    turnover: Range {},
    deductions: List.filled(book.deductions.size, Range {}),
    grid: Grid(book.schemes.size, spread),
    changes: List.filled(book.deductions.size, Changes {}),
    switch: Switch(book.schemes.size),
  }
}

pub simd fn Findings.calculate(
  edit self,
  schemes: [Scheme],
  plans: [Plan],
  client: Client,
  worth: Entered,
) {
  proved require plan.are_for(plans, schemes)
  require @deductions.size == client.figures.deductions.size

  spec entered = client.figures
  claim @standing.schemes == schemes, @standing.client == client

  // The taxes and the cheapest scheme are the plain comparison's, as the report's are.
  claim @standing.today.is_on(schemes, client, entered)
  claim if compare_plainly(schemes, client, entered) returns plain { @standing.today == plain }

  claim @decision.is_for(@standing.today, client.present_scheme, worth)

  // Each end has been confirmed: the decision stands there, and fails a rupee further out.
  claim @turnover.has_true_ends(@decision, @standing, :turnover, entered.turnover)
  claim @deductions.size == entered.deductions.size and every head, range in @deductions {
    range.has_true_ends(@decision, @standing, :deduction(head), entered.deductions[head])
  }

  // It stands at every rupee of each range, if the lanes' arithmetic is exact.
  spec is_exact = exact_lanes.are_exact(plans, entered)
  spec reach = entered.turnover * (old @grid.spread) / 100
  claim if is_exact {
    lowest = @turnover.from else (entered.turnover - reach)
    highest = @turnover.to else (entered.turnover + reach)
    every turnover in lowest..=highest { @decision.stands_at(@standing, :turnover, turnover) }
  }

  claim if is_exact {
    every head, range in @deductions {
      every amount in (range.from else 0)..=(range.to else max_entered) {
        @decision.stands_at(@standing, :deduction(head), amount)
      }
    }
  }

  figures = client.figures
  @standing.assess(schemes, plans, client)
  @decision = decision.decide(@standing.today, client.present_scheme, worth)
  @grid.calculate(plans, figures, @standing)
  turnover_changes = search.in_turnover(plans, figures, @standing, @grid, :decision(@decision))
  search.in_deductions(plans, figures, @standing, :decision(@decision), edit @changes)

  ends = Ends { plans, entered: figures, standing: @standing, decision: @decision }
  @turnover = ends.range(:turnover, turnover_changes, edit @switch)
  for head, changes in @changes {
    @deductions[head] = ends.range(:deduction(head), changes, edit @switch)
  }
}

pub spec fn Range.has_true_ends(
  self,
  decision: Decision,
  standing: Standing,
  lever: Lever,
  now: Int,
) -> Bool {
  (if @from is some(from) {
    from <= now
      and decision.stands_at(standing, lever, from)
      and not decision.stands_at(standing, lever, from - 1)
  })
    and if @to is some(to) {
      to >= now
        and decision.stands_at(standing, lever, to)
        and not decision.stands_at(standing, lever, to + 1)
    }
}

// What's needed to confirm the ends of one client's ranges.
data Ends { plans: [Plan], entered: read Figures, standing: read Standing, decision: Decision }

inline fn Ends.range(self, lever: Lever, changes: Changes, edit switch: Switch) -> Range {
  proved require @standing.is_for(@plans, @entered)
  proved require if lever is :deduction(head) { head < @entered.deductions.size }
  claim result.has_true_ends(@decision, @standing, lever, @entered.value_of(lever))
  claim result.is_between(changes)

  var range = Range {}
  if changes.below is some(value) { range.from = @confirmed(lever, -1, value, edit switch) }
  if changes.above is some(value) { range.to = @confirmed(lever, 1, value, edit switch) }
  range
}

spec fn Range.is_between(self, changes: Changes) -> Bool {
  (if changes.below is some(value) { @from == value + 1 } else { @from is none })
    and if changes.above is some(value) { @to == value - 1 } else { @to is none }
}

// Returns the last value at which the decision stands, on the way from today's to `fails_at`.
simd fn Ends.confirmed(
  self,
  lever: Lever,
  way: duel.Way,
  fails_at: Figure,
  edit switch: Switch,
) -> Figure {
  proved require @standing.is_for(@plans, @entered)
  claim result == fails_at - way, (fails_at - @entered.value_of(lever)).sign() == way
  claim @decision.stands_at(@standing, lever, result)
  claim not @decision.stands_at(@standing, lever, fails_at)

  if (fails_at - @entered.value_of(lever)).sign() != way
      or not switch.confirm(@plans, @entered, @standing, :decision(@decision), lever, fails_at) {
    panic("the whole-number calculation doesn't confirm the end of a range")
  }

  switch.holds_at
}
