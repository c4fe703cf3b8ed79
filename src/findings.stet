// All that's calculated for a client's row of the summary. One Findings serves for client after
// client.
import ./advice { compare_plainly }
import ./clients { Client }
import ./decision { Decision }
import ./exact_lanes
import ./figures { Figures, Lever }
import ./money { Entered }
import ./outcomes { Grid, Spread }
import ./plan { Plan }
import ./schemes { Rulebook, Scheme }
import ./search
import ./span { Span, Way, every_amount }
import ./standing { Standing }
import ./switching { Switch }

pub type Findings {
  pub readonly standing: Standing,
  pub readonly decision: Decision,
  pub readonly turnovers_searched: Span,

  // These are the ranges in which the decision stands.
  pub readonly turnover: Span,
  pub readonly deductions: List<Span>,

  // These are only scratch space.
  grid: Grid,
  switch: Switch,
}

pub fn Findings.new(book: Rulebook, spread: Spread) -> Findings {
  Findings {
    standing: Standing(book.schemes.size),
    decision: Decision { action: :no_scheme, scheme: none, worth: 0 },
    turnovers_searched: every_amount,
    turnover: every_amount,
    deductions: List.filled(book.deductions.size, every_amount),
    grid: Grid(book.schemes.size, spread),
    switch: Switch(book.schemes.size),
  }
}

pub simd fn Findings.calculate(
  edit self,
  schemes: [Scheme],
  plans: [Plan],
  client: Client,
  worth: Entered,
) {
  proved require plan.are_for(plans, schemes)
  require @deductions.size == client.figures.deductions.size

  spec entered = client.figures
  claim @standing.schemes == schemes, @standing.client == client

  // The taxes and the cheapest scheme are the plain comparison's, as the report's are.
  claim @standing.today.is_on(schemes, client, entered)
  claim if compare_plainly(schemes, client, entered) returns plain { @standing.today == plain }

  claim @decision.is_for(@standing.today, client.present_scheme, worth)

  // Turnover is searched over the whole spread.
  spec reach = entered.turnover * (old @grid.spread) / 100
  claim @turnovers_searched == Span { from: entered.turnover - reach, to: entered.turnover + reach }

  // Each end that's short of the search's has been confirmed.
  claim has_true_ends(
    @turnover, @turnovers_searched, @decision, @standing, :turnover, entered.turnover,
  )
  claim @deductions.size == entered.deductions.size and every head, range in @deductions {
    has_true_ends(
      range,
      every_amount,
      @decision,
      @standing,
      :deduction(head),
      entered.deductions[head],
    )
  }

  // The decision stands at every rupee of each range, if the lanes' arithmetic is exact.
  spec is_exact = exact_lanes.are_exact(plans, entered)
  claim if is_exact {
    every turnover in @turnover.from..=@turnover.to {
      @decision.stands_at(@standing, :turnover, turnover)
    }
  }

  claim if is_exact {
    every head, range in @deductions {
      every amount in range.from..=range.to {
        @decision.stands_at(@standing, :deduction(head), amount)
      }
    }
  }

  figures = client.figures
  @standing.assess(schemes, plans, client)
  @decision = decision.decide(@standing.today, client.present_scheme, worth)
  @grid.calculate(plans, figures, @standing)
  @turnovers_searched = @grid.span()
  @turnover = search.in_turnover(plans, figures, @standing, @grid, :decision(@decision))
  search.in_deductions(plans, figures, @standing, :decision(@decision), edit @deductions)

  ends = Ends { plans, entered: figures, standing: @standing, decision: @decision }
  ends.confirm_both(:turnover, @turnover, @turnovers_searched, edit @switch)
  for head, range in @deductions {
    ends.confirm_both(:deduction(head), range, every_amount, edit @switch)
  }
}

// Says that the decision stands at each end that's at a change, and fails a rupee further out.
pub spec fn has_true_ends(
  range: Span,
  searched: Span,
  decision: Decision,
  standing: Standing,
  lever: Lever,
  now: Int,
) -> Bool {
  (if range.from != searched.from {
    range.from <= now
      and decision.stands_at(standing, lever, range.from)
      and not decision.stands_at(standing, lever, range.from - 1)
  })
    and if range.to != searched.to {
      range.to >= now
        and decision.stands_at(standing, lever, range.to)
        and not decision.stands_at(standing, lever, range.to + 1)
    }
}

// What's needed to confirm the ends of one client's ranges.
data Ends { plans: [Plan], entered: read Figures, standing: read Standing, decision: Decision }

inline fn Ends.confirm_both(self, lever: Lever, range: Span, searched: Span, edit switch: Switch) {
  proved require @standing.is_for(@plans, @entered)
  proved require if lever is :deduction(head) { head < @entered.deductions.size }
  claim has_true_ends(range, searched, @decision, @standing, lever, @entered.value_of(lever))

  if range.ends_at_change(-1, searched) { @confirm(lever, -1, range.from, edit switch) }
  if range.ends_at_change(1, searched) { @confirm(lever, 1, range.to, edit switch) }
}

// Panics unless the decision stands at `end`, and fails a rupee further from today's figure.
simd fn Ends.confirm(self, lever: Lever, way: Way, end: Int, edit switch: Switch) {
  proved require @standing.is_for(@plans, @entered)
  claim (end + way - @entered.value_of(lever)).sign() == way
  claim @decision.stands_at(@standing, lever, end)
  claim not @decision.stands_at(@standing, lever, end + way)

  fails_at = end + way
  if (fails_at - @entered.value_of(lever)).sign() != way
      or not switch.confirm(@plans, @entered, @standing, :decision(@decision), lever, fails_at) {
    panic("the whole-number calculation doesn't confirm the end of a range")
  }
}
