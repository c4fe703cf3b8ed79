// The note on how far each figure can move before the advice changes.
import ./advice { Comparison }
import ./clients { Client }
import ./figures { Lever }
import ./money { Figure, max_entered, rupees }
import ./outcomes { level_count }
import ./plan { Plan }
import ./schemes { Rulebook }
import ./switching { Switch }
import ./study { Study }
import ./worked_comparison { label }

pub fn write(edit out: Text, book: Rulebook, plans: [Plan], client: Client, study: Study) {
  out.add("\nHow far each figure can move, by itself, before the advice changes\n")

  var levers: List<(Text, Lever)> = [("Turnover", :turnover)]
  for head, name in book.deductions { levers.push((name, :deduction(head))) }
  for (name, lever) in levers {
    start = client.figures.value_of(lever)
    (lowest, highest) = match lever {
      :turnover => (study.grid.turnover(0), study.grid.turnover(level_count - 1))
      :deduction(_) => (0, max_entered)
    }

    changes = match lever {
      :turnover => study.turnover_changes
      :deduction(head) => study.deduction_changes[head]
    }

    below = changes.below.map(value => confirmed(plans, client, study, lever, value))
    above = changes.above.map(value => confirmed(plans, client, study, lever, value))
    out.add("{name}, now {rupees(start)}: ")
    if lever is :deduction(_) and below is none and above is none {
      out.add("no amount changes the advice.\n")
      continue
    }

    out.add("the advice holds from {rupees(below?.holds_at else lowest)} ")
    out.add(match (above, lever) {
      (some(switch), _) => "to {rupees(switch.holds_at)}.\n"
      (none, :turnover) => "to {rupees(highest)}.\n"
      (none, :deduction(_)) => "up.\n"
    })

    for (found, end) in [(below, lowest), (above, highest)] {
      if found is some(switch) {
        write_switch(edit out, start, switch)
      } else if lever is :turnover and end > 0 {
        out.add("  The search stopped at {rupees(end)}, the end of the spread.\n")
      }
    }
  }
}

fn confirmed(plans: [Plan], client: Client, study: Study, lever: Lever, value: Figure) -> Switch {
  var switch = Switch(plans.size)
  if not switch.confirm(plans, client.figures, study.standing, lever, value) {
    panic("the whole-number calculation doesn't confirm a switching point")
  }

  switch
}

fn write_switch(edit out: Text, start: Figure, switch: Switch) {
  move = switch.changes_at - start
  way = if move > 0 { "rise" } else { "fall" }
  out.add("  After a {way} of {rupees(move.abs())}, {new_advice(switch)}.\n")
  out.add("    At {rupees(switch.holds_at)}: {both_taxes(switch, switch.before)}\n")
  out.add("    At {rupees(switch.changes_at)}: {both_taxes(switch, switch.after)}\n")
}

fn new_advice(switch: Switch) -> Text {
  (next, tax) = switch.after.best() else return "no scheme can be used"
  is_tied = switch.before.advice is some(previous) and switch.after.taxes[previous] == tax
  if is_tied {
    "use {label(next)}, which costs the same and is listed first"
  } else {
    "use {label(next)}"
  }
}

// Shows the scheme that's left and the one that's taken up, on one side of the switch.
fn both_taxes(switch: Switch, side: Comparison) -> Text {
  var parts = List<Text>()
  for advised in [switch.before.advice, switch.after.advice] {
    scheme = advised else continue
    cost = if side.taxes[scheme] is some(tax) { "costs {rupees(tax)}" } else { "can't be used" }
    parts.push("{label(scheme)} {cost}")
  }

  parts.join(", ")
}
