// Puts together what each client is told.
import ./advice
import ./clients { Client }
import ./headroom_note
import ./outcome_table
import ./outcomes { Spread }
import ./schemes { Rulebook }
import ./vector_tax { Plan }
import ./worked_comparison

pub fn for_clients(book: Rulebook, clients: [Client], spread: Spread) -> Text {
  plans = book.schemes.map(scheme => Plan(scheme.rules))
  payable = vector_tax.payable_for_each(plans, clients.map(client => client.figures))

  var out = ""
  for i, client in clients {
    today = advice.compare(book.schemes, client, client.figures.turnover, payable[i])
    out.add("== {client.name} ==\n")
    worked_comparison.write(edit out, book.schemes, client, today)
    headroom_note.write(edit out, book, plans, client, today, spread)
    outcome_table.write(edit out, today, outcomes.calculate(book.schemes, plans, client, spread))
    out.add("\n")
  }

  out
}
