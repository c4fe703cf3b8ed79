// All that's calculated for one client. One Study serves for client after client.
import ./clients { Client }
import ./exact_lanes
import ./money { max_entered }
import ./outcomes { Grid, Spread, are_levels_of, column_count, level_count }
import ./plan { Plan }
import ./schemes { Rulebook, Scheme }
import ./search { Changes }
import ./standing { Standing }

pub type Study {
  pub readonly standing: Standing,
  pub readonly grid: Grid,
  pub readonly turnover_changes: Changes,
  pub readonly deduction_changes: List<Changes>,
}

pub fn Study.new(book: Rulebook, spread: Spread) -> Study {
  Study {
    standing: Standing(book.schemes.size),
    grid: Grid(book.schemes.size, spread),
    turnover_changes: Changes {},
    deduction_changes: List.filled(book.deductions.size, Changes {}),
  }
}

pub inline fn Study.calculate(edit self, schemes: [Scheme], plans: [Plan], client: Client) {
  proved require plan.are_for(plans, schemes)

  claim @standing.schemes == schemes, @standing.client == client
  claim @standing.is_for(plans, client.figures)
  claim are_levels_of(@grid.turnovers, client.figures.turnover, old @grid.spread)

  // No outcome advises a scheme that the client can't use there.
  claim every column in 0..column_count {
    every level in 0..level_count { @grid.is_open_in(@standing, column, level) }
  }

  // The rest are proved if the lanes' arithmetic is exact, which is only tested.
  spec is_exact = exact_lanes.are_exact(plans, client.figures)

  // In each outcome, no scheme that they can use costs less than the one that's advised.
  claim if is_exact {
    every column in 0..column_count {
      every level in 0..level_count { @grid.is_cheapest_in(@standing, column, level) }
    }
  }

  // The advice holds at every rupee of each range that the note gives.
  claim if is_exact {
    lowest = @turnover_changes.lowest(@grid.turnovers[0])
    highest = @turnover_changes.highest(@grid.turnovers[level_count - 1])
    every turnover in lowest..=highest { @standing.advice_holds_at(:turnover, turnover) }
  }

  claim if is_exact {
    every head, changes in @deduction_changes {
      every amount in changes.lowest(0)..=changes.highest(max_entered) {
        @standing.advice_holds_at(:deduction(head), amount)
      }
    }
  }

  @standing.assess(schemes, plans, client)
  @grid.calculate(plans, client.figures, @standing)
  @turnover_changes = search.in_turnover(plans, client.figures, @standing, @grid, :advice)
  search.in_deductions(plans, client.figures, @standing, :advice, edit @deduction_changes)
}
