// Switching points. Only `confirm` can fill in a Switch, so none is reported on the search's word.
import ./advice { Comparison }
import ./figures { Figures, Lever }
import ./money { Figure }
import ./plan { Plan }
import ./standing { Standing }

// One Switch serves for point after point.
pub type Switch {
  pub readonly holds_at: Figure,
  pub readonly changes_at: Figure,
  pub readonly before: Comparison,
  pub readonly after: Comparison,
}

pub fn Switch.new(scheme_count: Size) -> Switch {
  Switch {
    holds_at: 0,
    changes_at: 0,
    before: Comparison(scheme_count),
    after: Comparison(scheme_count),
  }
}

// Calculates both sides of a point, a rupee apart. Returns true if the advice is today's on the
// side nearer to the client's figure, and isn't on the other.
pub inline fn Switch.confirm(
  edit self,
  plans: [Plan],
  entered: Figures,
  standing: Standing,
  lever: Lever,
  changes_at: Figure,
) -> Bool {
  claim @changes_at == changes_at
  claim if result {
    @before.advice == standing.today.advice and @after.advice != standing.today.advice
  }

  claim if changes_at != entered.value_of(lever) { (@changes_at - @holds_at).abs() == 1 }

  @changes_at = changes_at
  @holds_at = changes_at - (changes_at - entered.value_of(lever)).sign()
  standing.compare_moved(plans, entered, lever, @holds_at, edit @before)
  standing.compare_moved(plans, entered, lever, @changes_at, edit @after)
  @before.advice == standing.today.advice and @after.advice != standing.today.advice
}
