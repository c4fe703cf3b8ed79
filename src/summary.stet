// The summary, which is CSV with a row for each client.
import ./clients { Client }
import ./findings { Findings }
import ./page { Page }
import ./schemes { Rulebook }
import ./span { Span, Way, every_amount }

pub type Wording { pub readonly header: Text, schemes: List<Text> }

pub fn Wording.new(book: Rulebook) -> Wording {
  var header = "name,present scheme,present tax,cheapest scheme,cheapest tax,saving,action"
  header.add(",turnover from,turnover to")
  for name in book.deductions { header.add(",{cell("{name} from")},{cell("{name} to")}") }
  Wording { header: "{header}\n", schemes: book.schemes.map(scheme => cell(scheme.name)) }
}

// Both readers replace any line break in a name, so it never needs quotes for that.
fn cell(text: Str) -> Text {
  if text.has(',') or text.has('"') { "\"{text.replace("\"", "\"\"")}\"" } else { text }
}

pub fn Wording.write(self, edit out: Page, client: Client, findings: Findings) {
  (today, present) = (findings.standing.today, client.present_scheme)
  out.add(cell(client.name))
  for scheme in [present, today.advice] {
    out.add(",")
    if scheme is some(position) { out.add(@schemes[position]) }
    write_amount(edit out, if scheme is some(position) { today.taxes[position] } else { none })
  }

  write_amount(edit out, if present is some(scheme) { today.saving_from(scheme) } else { none })
  out.add(",")
  out.add(findings.decision.action.label)
  write_range(edit out, findings.turnover, findings.turnovers_searched)
  for range in findings.deductions { write_range(edit out, range, every_amount) }
  out.add("\n")
}

// An end is blank if the decision stands as far as the search goes.
inline fn write_range(edit out: Page, range: Span, searched: Span) {
  for way in [Way(-1), 1] {
    write_amount(edit out, if range.ends_at_change(way, searched) { range.end(way) } else { none })
  }
}

// Starts a new cell, which stays blank if there's no amount.
inline fn write_amount(edit out: Page, amount: Int?) {
  out.add(",")
  if amount is some(rupees) { out.add("{rupees}") }
}
