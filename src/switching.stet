// Switching points. Only `confirm` can make a Switch, so none is reported on the search's word.
import ./advice { Comparison, compare_plainly }
import ./clients { Client }
import ./figures { Lever }
import ./money { Figure }
import ./schemes { Scheme }
import ./search
import ./vector_tax { Plan }

pub type Switch {
  pub readonly holds_at: Figure,
  pub readonly changes_at: Figure,
  pub readonly before: Comparison,
  pub readonly after: Comparison,
}

// Returns the nearest switching point from the entered value to `end`, if there is one.
pub fn nearest(
  schemes: [Scheme],
  plans: [Plan],
  client: Client,
  today: Comparison,
  lever: Lever,
  end: Figure,
) -> Switch? {
  changes_at = try search.first_change(schemes, plans, client, today.advice, lever, end)
  holds_at = if end > client.figures.value_of(lever) { changes_at - 1 } else { changes_at + 1 }
  confirm(schemes, client, today.advice, lever, holds_at, changes_at)
    else panic("the plain calculation doesn't confirm a switching point")
}

fn confirm(
  schemes: [Scheme],
  client: Client,
  advised: Size?,
  lever: Lever,
  holds_at: Figure,
  changes_at: Figure,
) -> Switch? {
  // The two sides are a rupee apart, and are both calculated plainly. The advice is as it was on
  // one side, and isn't on the other.
  claim if result is some(switch) {
    (switch.changes_at - switch.holds_at).abs() == 1
      and switch.before
        == compare_plainly(schemes, client, client.figures.moved(lever, switch.holds_at))
      and switch.after
        == compare_plainly(schemes, client, client.figures.moved(lever, switch.changes_at))
      and switch.before.advice == advised
      and switch.after.advice != advised
  }

  if (changes_at - holds_at).abs() != 1 { return none }
  before = compare_plainly(schemes, client, client.figures.moved(lever, holds_at))
  after = compare_plainly(schemes, client, client.figures.moved(lever, changes_at))
  if before.advice != advised or after.advice == advised { return none }
  Switch { holds_at, changes_at, before, after }
}
