// Switching points. Only `confirm` can fill in a Switch, so none is reported on the search's word.
import ./advice { Comparison, compare_plainly }
import ./figures { Figures, Lever }
import ./goal { Goal }
import ./money { Figure }
import ./plan { Plan }
import ./standing { Standing }

// One Switch serves for point after point.
pub type Switch {
  pub readonly holds_at: Figure,
  pub readonly changes_at: Figure,
  pub readonly before: Comparison,
  pub readonly after: Comparison,
}

pub fn Switch.new(scheme_count: Size) -> Switch {
  Switch {
    holds_at: 0,
    changes_at: 0,
    before: Comparison(scheme_count),
    after: Comparison(scheme_count),
  }
}

// Calculates both sides of a point, a rupee apart. Returns true if the goal holds on the side
// nearer to the client's figure, and doesn't on the other.
pub inline fn Switch.confirm(
  edit self,
  plans: [Plan],
  entered: Figures,
  standing: Standing,
  goal: Goal,
  lever: Lever,
  changes_at: Figure,
) -> Bool {
  proved require standing.is_for(plans, entered)

  spec schemes = standing.schemes
  spec client = standing.client
  claim @changes_at == changes_at

  // Both sides have the formula's tax under each scheme, and are what the plain comparison gives.
  claim @before.is_on(schemes, client, entered.moved(lever, @holds_at))
  claim @after.is_on(schemes, client, entered.moved(lever, changes_at))
  claim if compare_plainly(schemes, client, entered.moved(lever, @holds_at)) returns plain {
    @before == plain
  }

  claim if compare_plainly(schemes, client, entered.moved(lever, changes_at)) returns plain {
    @after == plain
  }

  claim match goal {
    :advice =>
      result == (@before.advice == standing.today.advice and @after.advice != standing.today.advice)
    :decision(decision) => result
      == (decision.stands_at(standing, lever, @holds_at)
        and not decision.stands_at(standing, lever, changes_at))
  }

  claim if changes_at != entered.value_of(lever) { (@changes_at - @holds_at).abs() == 1 }
  claim (@holds_at - entered.value_of(lever)).abs() <= (changes_at - entered.value_of(lever)).abs()

  @changes_at = changes_at
  @holds_at = changes_at - (changes_at - entered.value_of(lever)).sign()
  standing.compare_moved(plans, entered, lever, @holds_at, edit @before)
  standing.compare_moved(plans, entered, lever, @changes_at, edit @after)
  proof if goal is :decision(decision) {
    decision.is_judged_by(standing, lever, @holds_at, @before)
    decision.is_judged_by(standing, lever, changes_at, @after)
  }

  goal.holds_in(standing.today, @before) and not goal.holds_in(standing.today, @after)
}
