// All that's calculated for one client. One Study serves for client after client.
import ./clients { Client }
import ./exact_lanes
import ./figures { Figures }
import ./outcomes { Grid, Spread, are_levels_of, column_count, level_count }
import ./plan { Plan }
import ./schemes { Rulebook, Scheme }
import ./search
import ./span { Span, Unit, every_amount }
import ./standing { Standing }

// How far one figure can move before the advice changes.
pub data Headroom {
  searched: Span,
  exact: Span,  // the part of that in which the advice holds
  shown: Span,  // the same, in round figures
}

pub type Study {
  pub readonly standing: Standing,
  pub readonly grid: Grid,
  pub readonly turnover: Headroom,
  pub readonly deductions: List<Headroom>,
  found: List<Span>,  // only scratch space for the search
}

pub fn Study.new(book: Rulebook, spread: Spread) -> Study {
  unsearched = Headroom { searched: every_amount, exact: every_amount, shown: every_amount }
  Study {
    standing: Standing(book.schemes.size),
    grid: Grid(book.schemes.size, spread),
    turnover: unsearched,
    deductions: List.filled(book.deductions.size, unsearched),
    found: List.filled(book.deductions.size, every_amount),
  }
}

pub inline fn Study.calculate(
  edit self,
  schemes: [Scheme],
  plans: [Plan],
  client: Client,
  unit: Unit,
) {
  proved require plan.are_for(plans, schemes)
  require @deductions.size == @found.size

  claim @standing.schemes == schemes, @standing.client == client
  claim @standing.is_for(plans, client.figures)
  claim are_levels_of(@grid.turnovers, client.figures.turnover, old @grid.spread)

  // The search covers the whole spread, and every amount of each deduction.
  claim @turnover.searched == @grid.span(), @deductions.size == client.figures.deductions.size
  claim every headroom in @deductions { headroom.searched == every_amount }

  // No outcome advises a scheme that the client can't use there.
  claim every column in 0..column_count {
    every level in 0..level_count { @grid.is_open_in(@standing, column, level) }
  }

  // The rest are proved if the lanes' arithmetic is exact, which is only tested.
  spec is_exact = exact_lanes.are_exact(plans, client.figures)

  // In each outcome, no scheme that they can use costs less than the one that's advised.
  claim if is_exact {
    every column in 0..column_count {
      every level in 0..level_count { @grid.is_cheapest_in(@standing, column, level) }
    }
  }

  // The advice holds at every rupee of each exact range.
  claim if is_exact {
    every turnover in @turnover.exact.from..=@turnover.exact.to {
      @standing.advice_holds_at(:turnover, turnover)
    }
  }

  claim if is_exact {
    every head, headroom in @deductions {
      every amount in headroom.exact.from..=headroom.exact.to {
        @standing.advice_holds_at(:deduction(head), amount)
      }
    }
  }

  // It also holds at every rupee of each range that's shown, in round figures.
  claim if is_exact {
    every turnover in @turnover.shown.from..=@turnover.shown.to {
      @standing.advice_holds_at(:turnover, turnover)
    }
  }

  claim every headroom in @deductions { headroom.shown.is_within(headroom.exact) }

  // Each of those has today's figure in it, whether or not the lanes are exact.
  claim @turnover.shown.from <= client.figures.turnover <= @turnover.shown.to
  claim every head, headroom in @deductions {
    headroom.shown.from <= client.figures.deductions[head] <= headroom.shown.to
  }

  entered = client.figures
  @standing.assess(schemes, plans, client)
  @grid.calculate(plans, entered, @standing)
  turnovers = search.in_turnover(plans, entered, @standing, @grid, :advice)
  @turnover = Headroom {
    searched: @grid.span(),
    exact: turnovers,
    shown: @widened(turnovers, plans, entered, unit).rounded(entered.turnover, unit),
  }

  search.in_deductions(plans, entered, @standing, :advice, edit @found)
  for head, exact in @found {
    shown = exact.rounded(entered.deductions[head], unit)
    @deductions[head] = Headroom { searched: every_amount, exact, shown }
  }
}

// Where an end of the range of turnover is only that of the spread, and its nearest multiple is
// further out, this takes the range there too if the advice holds so far.
inline fn Study.widened(self, exact: Span, plans: [Plan], entered: Figures, unit: Unit) -> Span {
  proved require @standing.is_for(plans, entered)

  if unit == 1 { return exact }
  var wide = exact
  (lower, higher) = (span.nearest(exact.from, unit), span.nearest(exact.to, unit))
  if not exact.ends_at_change(-1, @grid.span())
      and lower < exact.from
      and search.advice_holds_over(plans, entered, @standing, lower, exact.from) {
    wide.from = lower
  }

  // No tax is calculated on more than twice today's turnover.
  if not exact.ends_at_change(1, @grid.span())
      and exact.to < higher <= 2 * entered.turnover
      and search.advice_holds_over(plans, entered, @standing, exact.to, higher) {
    wide.to = higher
  }

  wide
}
