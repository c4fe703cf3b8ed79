// Puts together what each client is told.
import ./advice
import ./clients { Client }
import ./schemes { Rulebook }
import ./worked_comparison

pub fn for_clients(book: Rulebook, clients: [Client]) -> Text {
  var out = ""
  for client in clients {
    today = advice.compare_plainly(book.schemes, client, client.figures)
    out.add("== {client.name} ==\n")
    worked_comparison.write(edit out, book.schemes, client, today)
    out.add("\n")
  }

  out
}
