// Puts together what each client is told.
import parallel
import ./clients { Client }
import ./headroom_note
import ./outcome_table
import ./outcomes { Spread }
import ./plan { Plan }
import ./schemes { Rulebook }
import ./study { Study }
import ./worked_comparison

// A batch is shared among the cores. Only one batch's reports are in memory at a time.
const group_size = 16
const batch_size = 128 * group_size

// Passes the report to `print` in pieces, with the clients in order.
pub fn write<E>(book: Rulebook, clients: [Client], spread: Spread, print: fn(Str) fails E) {
  plans = plan.for_schemes(book.schemes)
  for batch in clients.chunks(batch_size) {
    groups = batch.chunks(group_size).list()
    for text in parallel.map(groups, group => for_group(book, plans, group, spread)) { print(text) }
  }
}

fn for_group(book: Rulebook, plans: [Plan], clients: [Client], spread: Spread) -> Text {
  var out = "", study = Study(book, spread)
  for client in clients {
    study.calculate(book.schemes, plans, client)
    out.add("== {client.name} ==\n")
    worked_comparison.write(edit out, book, client, study.standing.today)
    headroom_note.write(edit out, book, plans, client, study)
    outcome_table.write(edit out, study.standing.today, study.grid, spread)
    out.add("\n")
  }

  out
}
