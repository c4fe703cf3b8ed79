// twoways SCHEMES CLIENTS [--spread PERCENT] [--round AMOUNT | --summary [--worth AMOUNT]]
//
// Reads both files, and prints nothing but an error unless all of both is valid.
import cli
import io
import system
import ./client_file
import ./client_lines { Irregular }
import ./input { BadLine }
import ./money { Entered }
import ./outcomes { Spread }
import ./printing { Incomplete, Source }
import ./report { Form, Report }
import ./scheme_file

// No report is made from schemes of which one requires a tag that it also excludes.
claim before Report.new(book, _, _) { book.has_no_clash() }

// Compares each client's income tax under each scheme.
data Options {
  schemes: cli.File,
  clients: cli.File,
  spread: Spread = 50,   // how far turnover may move either way, as a percentage
  round: UnitOption?,    // round the note's ranges to multiples of this, as far as the advice holds
  summary: Bool,         // print CSV with a row for each client, in place of the report
  worth: AmountOption?,  // the largest saving that isn't worth changing for, or else 0
}
  where summary or worth is none, "--worth needs --summary",
    not summary or round is none, "--round can't be used with --summary"

Options is cli.Cli {
  schemes as "SCHEMES",
  clients as "CLIENTS",
  spread as "--spread PERCENT",
  round as "--round AMOUNT",
  worth as "--worth AMOUNT"
}

// An option that's written like an amount in the files.
data AmountOption { rupees: Entered }

type UnitOption = AmountOption where it.rupees >= 1, "must be at least 1"

AmountOption is Shown {
  fn text(self) -> Text { "{@rupees}" }
}

AmountOption is FromText {
  misfit = "must be a whole number of rupees, up to 1,000 crore"
  fn read(text: Str) -> AmountOption? { AmountOption { rupees: try money.parse_amount(text) } }
}

data Failure { exit_code: u8, message: Text }

fn read_text(file: cli.File) -> Text {
  io.read_text(file.path()) catch e { fail Failure { exit_code: 2, message: "{e}" } }
}

fn invalid(file: cli.File, bad: BadLine) -> Failure {
  Failure { exit_code: 1, message: "{file.text()}, line {bad.line}: {bad.message}" }
}

// A clients file that's larger than this is read in pieces.
const most_to_hold = 16 * 1024

fn open_if_large(file: cli.File) -> Source? {
  // A pipe can only be opened once. Any failure comes up again when the file is read whole.
  {
    stat = try io.stat(file.path())
    if stat.kind is not :file or stat.size <= most_to_hold { return none }
    opened = io.open(file.path())
    opened_stat = opened.stat()
    some(:file(opened, opened_stat))
  } catch _ {
    none
  }
}

fn print_report(report: Report, file: cli.File) {
  source = open_if_large(file) else :text(read_text(file))
  printing.print_lines(report, source) catch Irregular(_) {
    text = if take source is :text(held) { held } else { read_text(file) }
    clients = client_file.parse(text, report.book) catch BadLine(bad) { fail invalid(file, bad) }
    printing.print_clients(report, clients)
  }
}

fn run(options: Options) {
  book = scheme_file.parse(read_text(options.schemes)) catch BadLine(bad) {
    fail invalid(options.schemes, bad)
  }

  form: Form = if options.summary {
    :summary(options.worth?.rupees else 0)
  } else {
    :full(options.round?.rupees else 1)
  }

  print_report(Report(book, options.spread, form), options.clients) catch Incomplete(e) {
    fail Failure { exit_code: 3, message: "the report is incomplete: {e.reason}" }
  }
}

fn main() -> u8 {
  options = cli.read<Options>("twoways") catch e { return cli.report(e) }
  run(options) catch failure {
    return io.report(failure.exit_code, "twoways: {system.unquoted_line(failure.message)}")
  }

  0
}
