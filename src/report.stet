// Puts together what each client is told.
import ./clients { Client }
import ./findings { Findings }
import ./headroom_note
import ./money { Entered }
import ./outcome_table
import ./outcomes { Spread }
import ./page { Page }
import ./plan { Plan }
import ./schemes { Rulebook }
import ./span { Unit }
import ./study { Study }
import ./summary
import ./switching { Switch }
import ./worked_comparison

// The ends of the note's ranges are shown as multiples of `unit`. `worth` is the largest saving
// that isn't worth changing for.
pub type Form = full(unit: Unit) | summary(worth: Entered)

// All that's the same for every client, which the cores share.
pub type Report {
  pub readonly book: Rulebook,
  spread: Spread,
  form: Form,
  plans: List<Plan>,
  comparison: worked_comparison.Wording,
  note: headroom_note.Wording,
  outcomes: outcome_table.Wording,
  summary: summary.Wording,
}
  claim plan.are_for(@plans, @book.schemes)

pub fn Report.new(book: Rulebook, spread: Spread, form: Form = :full(1)) -> Report {
  Report {
    book,
    spread,
    form,
    plans: plan.for_schemes(book.schemes),
    comparison: worked_comparison.Wording(book),
    note: headroom_note.Wording(book),
    outcomes: outcome_table.Wording(book.schemes.size, spread),
    summary: summary.Wording(book),
  }
}

// One core's scratch space, so that a client's report allocates nothing.
pub type Desk {
  study: Study,
  switch: Switch,
  columns: List<worked_comparison.WorkingColumn>,
  findings: Findings,
}

pub fn Report.new_desk(self) -> Desk {
  Desk {
    study: Study(@book, @spread),
    switch: Switch(@plans.size),
    columns: worked_comparison.scratch_columns(@plans.size),
    findings: Findings(@book, @spread),
  }
}

// Writes what comes before the first client, even if there's none.
pub fn Report.write_header(self, edit out: Page) {
  if @form is :summary(_) { out.add(@summary.header) }
}

pub fn Report.write(self, edit out: Page, client: Client, edit desk: Desk) {
  match @form {
    :full(unit) => @write_in_full(edit out, client, unit, edit desk)
    :summary(worth) => {
      desk.findings.calculate(@book.schemes, @plans, client, worth)
      @summary.write(edit out, client, desk.findings)
    }
  }
}

fn Report.write_in_full(self, edit out: Page, client: Client, unit: Unit, edit desk: Desk) {
  desk.study.calculate(@book.schemes, @plans, client, unit)
  out.add("== ")
  out.add(client.name)
  out.add(" ==\n")
  @comparison.write(edit out, @book.schemes, @plans, client, desk.study.standing, edit desk.columns)
  @note.write(edit out, @plans, client.figures, desk.study, edit desk.switch)
  @outcomes.write(edit out, desk.study.standing.today.advice, desk.study.grid)
  out.add("\n")
}

// Returns roughly how many bytes a client's full report takes. Their row of the summary is far
// shorter but about as much work, so this sizes its pieces too.
pub fn Report.usual_size(self) -> Size { 1700 + 220 * @plans.size + 70 * @book.deductions.size }
