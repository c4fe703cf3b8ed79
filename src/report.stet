// Puts together what each client is told.
import parallel
import ./advice
import ./block { lanes }
import ./clients { Client }
import ./headroom_note
import ./outcome_table
import ./outcomes { Spread }
import ./schemes { Rulebook }
import ./vector_tax { Plan }
import ./worked_comparison

// A batch is shared among the cores. Only one batch's reports are in memory at a time.
const batch_size = 128 * lanes

// Passes the report to `print` in pieces, with the clients in order.
pub fn write<E>(book: Rulebook, clients: [Client], spread: Spread, print: fn(Str) fails E) {
  plans = book.schemes.map(scheme => Plan(scheme.rules))
  for batch in clients.chunks(batch_size) {
    groups = batch.chunks(lanes).list()
    for text in parallel.map(groups, group => for_group(book, plans, group, spread)) { print(text) }
  }
}

fn for_group(book: Rulebook, plans: [Plan], clients: [Client], spread: Spread) -> Text {
  payable = vector_tax.payable_for_each(plans, clients.map(client => client.figures))

  var out = ""
  for i, client in clients {
    today = advice.compare(book.schemes, client, client.figures.turnover, payable[i])
    out.add("== {client.name} ==\n")
    worked_comparison.write(edit out, book, client, today)
    headroom_note.write(edit out, book, plans, client, today, spread)
    outcome_table.write(edit out, today, outcomes.calculate(book.schemes, plans, client, spread))
    out.add("\n")
  }

  out
}
