// All that's calculated for one client. One Study serves for client after client.
import ./clients { Client }
import ./exact_lanes
import ./figures { Figures }
import ./money { max_entered }
import ./outcomes { Grid, Spread, are_levels_of, column_count, level_count }
import ./plan { Plan }
import ./schemes { Rulebook, Scheme }
import ./search { Changes }
import ./span { Span, Unit }
import ./standing { Standing }

pub type Study {
  pub readonly standing: Standing,
  pub readonly grid: Grid,
  pub readonly turnover_changes: Changes,
  pub readonly deduction_changes: List<Changes>,

  // These are the ranges as the note shows them.
  pub readonly turnover_span: Span,
  pub readonly deduction_spans: List<Span>,
}

pub fn Study.new(book: Rulebook, spread: Spread) -> Study {
  Study {
    standing: Standing(book.schemes.size),
    grid: Grid(book.schemes.size, spread),
    turnover_changes: Changes {},
    deduction_changes: List.filled(book.deductions.size, Changes {}),
    turnover_span: Span { from: 0, to: 0 },
    deduction_spans: List.filled(book.deductions.size, Span { from: 0, to: 0 }),
  }
}

pub inline fn Study.calculate(
  edit self,
  schemes: [Scheme],
  plans: [Plan],
  client: Client,
  unit: Unit,
) {
  proved require plan.are_for(plans, schemes)
  require @deduction_spans.size == @deduction_changes.size

  claim @standing.schemes == schemes, @standing.client == client
  claim @standing.is_for(plans, client.figures)
  claim are_levels_of(@grid.turnovers, client.figures.turnover, old @grid.spread)

  // No outcome advises a scheme that the client can't use there.
  claim every column in 0..column_count {
    every level in 0..level_count { @grid.is_open_in(@standing, column, level) }
  }

  // The rest are proved if the lanes' arithmetic is exact, which is only tested.
  spec is_exact = exact_lanes.are_exact(plans, client.figures)

  // In each outcome, no scheme that they can use costs less than the one that's advised.
  claim if is_exact {
    every column in 0..column_count {
      every level in 0..level_count { @grid.is_cheapest_in(@standing, column, level) }
    }
  }

  // The advice holds at every rupee of each exact range.
  claim if is_exact {
    lowest = @turnover_changes.lowest(@grid.turnovers[0])
    highest = @turnover_changes.highest(@grid.turnovers[level_count - 1])
    every turnover in lowest..=highest { @standing.advice_holds_at(:turnover, turnover) }
  }

  claim if is_exact {
    every head, changes in @deduction_changes {
      every amount in changes.lowest(0)..=changes.highest(max_entered) {
        @standing.advice_holds_at(:deduction(head), amount)
      }
    }
  }

  // It also holds at every rupee of each range that's shown, in round figures.
  claim if is_exact {
    every turnover in @turnover_span.from..=@turnover_span.to {
      @standing.advice_holds_at(:turnover, turnover)
    }
  }

  claim @deduction_spans.size == @deduction_changes.size and every head, shown in @deduction_spans {
    changes = @deduction_changes[head]
    changes.lowest(0) <= shown.from and shown.to <= changes.highest(max_entered)
  }

  // Each of those has today's figure in it, whether or not the lanes are exact.
  claim @turnover_span.from <= client.figures.turnover <= @turnover_span.to
  claim every head, shown in @deduction_spans {
    shown.from <= client.figures.deductions[head] <= shown.to
  }

  @standing.assess(schemes, plans, client)
  @grid.calculate(plans, client.figures, @standing)
  @turnover_changes = search.in_turnover(plans, client.figures, @standing, @grid, :advice)
  search.in_deductions(plans, client.figures, @standing, :advice, edit @deduction_changes)

  for head, changes in @deduction_changes {
    exact = Span { from: changes.lowest(0), to: changes.highest(max_entered) }
    @deduction_spans[head] = exact.rounded(client.figures.deductions[head], unit)
  }

  @turnover_span =
    @turnovers_searched(plans, client.figures, unit).rounded(client.figures.turnover, unit)
}

// Returns the exact range of turnover. But where an end is only that of the spread, and its nearest
// multiple is further out, the range reaches that too if the advice holds so far.
inline fn Study.turnovers_searched(self, plans: [Plan], entered: Figures, unit: Unit) -> Span {
  proved require @standing.is_for(plans, entered)

  var from = @turnover_changes.lowest(@grid.turnover(0))
  var to = @turnover_changes.highest(@grid.turnover(level_count - 1))
  if unit == 1 { return Span { from, to } }
  (lower, higher) = (span.nearest(from, unit), span.nearest(to, unit))
  if @turnover_changes.below is none
      and lower < from
      and search.advice_holds_over(plans, entered, @standing, lower, from) {
    from = lower
  }

  // No tax is calculated on more than twice today's turnover.
  if @turnover_changes.above is none
      and to < higher <= 2 * entered.turnover
      and search.advice_holds_over(plans, entered, @standing, to, higher) {
    to = higher
  }

  Span { from, to }
}
