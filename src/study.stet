// All that's calculated for one client. One Study serves for client after client.
import ./clients { Client }
import ./outcomes { Grid, Spread }
import ./plan { Plan }
import ./schemes { Rulebook, Scheme }
import ./search { Changes }
import ./standing { Standing }

pub type Study {
  pub readonly standing: Standing,
  pub readonly grid: Grid,
  pub readonly turnover_changes: Changes,
  pub readonly deduction_changes: List<Changes>,
}

pub fn Study.new(book: Rulebook, spread: Spread) -> Study {
  Study {
    standing: Standing(book.schemes.size),
    grid: Grid(book.schemes.size, spread),
    turnover_changes: Changes {},
    deduction_changes: List.filled(book.deductions.size, Changes {}),
  }
}

pub inline fn Study.calculate(edit self, schemes: [Scheme], plans: [Plan], client: Client) {
  proved require plan.are_for(plans, schemes)

  claim @standing.schemes == schemes, @standing.client == client
  claim @standing.is_for(plans, client.figures)

  @standing.assess(schemes, plans, client)
  @grid.calculate(plans, client.figures, @standing)
  @turnover_changes = search.in_turnover(plans, client.figures, @standing, @grid)
  search.in_deductions(plans, client.figures, @standing, edit @deduction_changes)
}
