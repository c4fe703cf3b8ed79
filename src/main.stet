// twoways SCHEMES CLIENTS [--spread PERCENT]
//
// Reads both files, and prints nothing but an error unless all of both is valid.
import cli
import io
import system
import ./client_file
import ./input { BadLine }
import ./outcomes { Spread }
import ./report
import ./scheme_file

// Compares each client's income tax under each scheme.
data Options {
  schemes: cli.File,
  clients: cli.File,
  spread: Spread = 50,  // how far turnover may move either way, as a percentage
}

Options is cli.Cli {
  schemes as "SCHEMES", clients as "CLIENTS", spread as "--spread PERCENT"
}

data Failure { exit_code: u8, message: Text }

fn read_text(file: cli.File) -> Text {
  io.read_text(file.path()) catch e { fail Failure { exit_code: 2, message: "{e}" } }
}

fn invalid(file: cli.File, bad: BadLine) -> Failure {
  Failure { exit_code: 1, message: "{file.text()}, line {bad.line}: {bad.message}" }
}

fn run(options: Options) {
  book = scheme_file.parse(read_text(options.schemes)) catch BadLine(bad) {
    fail invalid(options.schemes, bad)
  }

  clients = client_file.parse(read_text(options.clients), book) catch BadLine(bad) {
    fail invalid(options.clients, bad)
  }

  report.write(book, clients, options.spread, text => io.write_stdout(text)) catch e {
    fail Failure { exit_code: 3, message: "the report is incomplete: {e}" }
  }
}

fn main() -> u8 {
  options = cli.read<Options>("twoways") catch e { return cli.report(e) }
  run(options) catch failure {
    return io.report(failure.exit_code, "twoways: {system.unquoted_line(failure.message)}")
  }

  0
}
