// These tests print from a simulated machine's file, in pieces of a few bytes.
import sim
import server/scenarios { CommandResult, run_command, start_command, write_file }
import ./client_file
import ./plain_report
import ./samples { header }
import ./scheme_file

const schemes = "scheme: Flat\nprofit: books\nbands: 10% above 0"

// The argument is how many bytes to check at a time.
fn print_in_small_pieces() -> u8 {
  check = PieceSize.of(Env.args().first()?.to_int() else 0) else return 2
  sizes = Sizes { check, least_print: 1, most_print: 1, overhang: 1 }
  {
    file = io.open("clients")
    stat = file.stat()
    print_lines(Report(scheme_file.parse(schemes), 50), :file(file, stat), sizes)
  } catch e {
    return match e {
      Irregular(_) => 1
      Incomplete(_) => 3
      else => 2
    }
  }

  0
}

// These are all that a valid file can have before its header.
fn any_header() -> Text {
  blank_lines = List.filled_by(Sim.below(4), _ => "{sim.one_of(["", "\r"])}\n").join("")
  "{sim.one_of(["", "\u{feff}"])}{blank_lines}{header}\n"
}

fn any_rows(count: Int) -> Text {
  List
    .filled_by(count, i => {
      "Shop {i}{"x".repeat(sim.one_of([0, 1, 2, 200]))},,{Sim.below(1000)},0,0,0,0{sim.one_of(["\n", "\r\n", "\n\n"])}"
    })
    .join("")
}

fn on_three_cores(scene: fn()) {
  scenarios.run(print_in_small_pieces, autostart: false, settings: ["STET_CORES=3"], scene)
}

test "each client is printed once and in order, wherever the pieces end" (count: u8)
    with scenarios {
  text = any_header() + any_rows(count % 7) + sim.one_of(["", "Last,,1,0,0,0,0"])
  book = scheme_file.parse(schemes)
  stdout =
    client_file.parse(text, book).map(each => plain_report.for_client(book, each, 50)).join("")
  on_three_cores(() => {
    write_file("clients", text)
    expect run_command("{1 + Sim.below(60)}") == CommandResult { stdout }
  })
}

test "a file that begins with a blank line is still read in pieces" with scenarios {
  on_three_cores(() => {
    write_file("clients", "\n".repeat(each(1, 4095, 4096, 4097)) + "{header}\nA,,1,0,0,0,0\n")
    expect run_command("8").exit_code == 0
  })
}

test "nothing is printed if any piece has a mistake" (count: u8) with scenarios {
  text = any_header() + any_rows(count % 5) + "Wrong,,1,2,0,0,0\n" + any_rows(Sim.below(3))
  on_three_cores(() => {
    write_file("clients", text)
    expect run_command("{1 + Sim.below(60)}") == CommandResult { exit_code: 1 }
  })
}
