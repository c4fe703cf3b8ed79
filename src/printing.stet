// Checks the whole clients file and then prints the report, both in pieces on all cores.
//
// A large file is read twice, so that only a piece of it and of the report are in memory on each
// core. Each core prints its own piece, which is still in its cache.
import cores
import io
import ./client_lines { Irregular, Layout }
import ./clients { Client }
import ./page { Page }
import ./report { Desk, Report }
import ./turns { Jobs }

pub type Source = text(Text) | file(io.File, io.Stat)

// The failure for a report that was cut short.
pub data Incomplete { reason: Text }

pub type PieceSize = Int where 1 <= it <= 1 << 30

// These are sizes in bytes. The tests use small ones.
pub data Sizes {
  check: PieceSize = 32 * 1024,
  least_print: PieceSize = 48 * 1024,
  most_print: PieceSize = 256 * 1024,
  overhang: PieceSize = 256,
}

fn Source.size(self) -> Size {
  match self {
    :text(text) => text.size
    :file(_, stat) => stat.size
  }
}

// Replaces `buffer` with a range of the source, which has to be as it was when it was opened.
fn Source.read(self, from: Size, to: Size, edit buffer: List<u8>) {
  match self {
    :text(text) => {
      buffer.clear()
      buffer.extend(text.bytes[from..to])
    }
    :file(file, stat) => {
      buffer.grow_to(to - from, 0)
      buffer.truncate(to - from)
      if file.read_at(from, edit buffer) < to - from or file.stat() != stat {
        fail file.error(:changed)
      }
    }
  }
}

// Reads from `from` to the end of the line that has the byte before `to`, and perhaps further.
fn Source.read_whole_lines(self, from: Size, to: Size, overhang: Size, edit buffer: List<u8>) {
  var extra = overhang
  loop {
    end = min(to + extra, @size())
    @read(from, end, edit buffer)
    if end == @size() or buffer[to - 1 - from..].has('\n') { return }
    extra *= 4
  }
}

const line_endings = ascii_set("\r\n")

// Reads the first few kilobytes, and at least the header. Returns where the line after that starts.
fn Source.read_sample(self, overhang: Size, edit sample: List<u8>) -> Size {
  var to = min(4096, @size())
  loop {
    @read_whole_lines(0, to, overhang, edit sample)
    header_start = sample.skip(if sample.starts_with("\u{feff}") { 3 } else { 0 }, line_endings)
    if header_start < to or to == @size() {
      return min(header_start + sample[header_start..].find_or_end('\n') + 1, sample.size)
    }

    to = min(4 * to, @size())
  }
}

// Visits the client on each line that starts in a range of the source, which is after the header.
fn Source.each_client(
  self,
  layout: Layout,
  from: Size,
  size: Size,
  overhang: Size,
  edit buffer: List<u8>,
  visit: fn(Client),
) {
  before = from - 1
  to = min(from + size, @size())
  @read(before, min(to + overhang, @size()), edit buffer)
  line_break = buffer[..to - 1 - before].find('\n') else return
  if not buffer[to - 1 - before..].has('\n') {
    @read_whole_lines(before, to, overhang, edit buffer)
  }

  layout.each_client(buffer[line_break + 1..], to - before - line_break - 1, visit)
}

// Prints nothing, and fails with Irregular, unless every line of the source is valid by itself.
pub fn print_lines(report: Report, source: Source, sizes: Sizes = Sizes {}) {
  var sample = List<u8>()
  if source.size() == 0 { fail Irregular {} }
  rows_start = source.read_sample(sizes.overhang, edit sample) catch _ { fail Irregular {} }
  rows_size = source.size() - rows_start
  layout = Layout(sample[..rows_start], report.book)

  line_size = sample.size / (1 + sample.count(byte => byte == '\n')) + 1
  piece_size = line_size * clients_per_piece(report, rows_size / line_size, sizes)
  checks = rows_size.ceil_div(sizes.check)
  pieces = max(rows_size.ceil_div(piece_size), 1)  // The first has the header.

  // A check finishes out of turn, but they all come before the first turn to print.
  with Jobs = turns.Counts() {
    cores.each(min(cores.count(), pieces), _ => {
      var buffer = List<u8>(), job = turns.next_job()
      while job < checks {
        source.each_client(
          layout,
          rows_start + job * sizes.check,
          sizes.check,
          sizes.overhang,
          edit buffer,
          _ => {},
        ) catch _ {
          fail Irregular {}
        }

        turns.finish_job()
        job = turns.next_job()
      }

      var out = Page(0), desk = report.new_desk()
      while job < checks + pieces {
        out.clear()
        if job == checks { report.write_header(edit out) }
        var problem: Text? = none
        source.each_client(
          layout,
          rows_start + (job - checks) * piece_size,
          piece_size,
          sizes.overhang,
          edit buffer,
          client => { report.write(edit out, client, edit desk) },
        ) catch e {
          problem = match e {
            io.Error(error) => "{error}"
            Irregular(_) => "the clients file has changed"
          }
        }

        // If the problem was there all along, a check will fail first.
        if not turns.wait_for_turn(job) { return }
        if problem is some(reason) { fail Incomplete { reason } }
        print(out)
        job = turns.next_job()
      }
    })
  }
}

// Prints the report on clients that have all been read.
pub fn print_clients(report: Report, clients: [Client], sizes: Sizes = Sizes {}) {
  count = clients_per_piece(report, clients.size, sizes)
  pieces = max(clients.size.ceil_div(count), 1)
  with Jobs = turns.Counts() {
    cores.each(cores.count(), _ => {
      var out = Page(0), desk = report.new_desk(), job = turns.next_job()
      while job < pieces {
        out.clear()
        if job == 0 { report.write_header(edit out) }
        for client in clients.chunk_up_to(job, count) { report.write(edit out, client, edit desk) }
        if not turns.wait_for_turn(job) { return }
        print(out)
        job = turns.next_job()
      }
    })
  }
}

fn print(out: Page) {
  io.write_stdout(out.text()) catch e { fail Incomplete { reason: "{e}" } }
  turns.finish_job()
}

// Large pieces are quicker to print, but a short report is done sooner in small ones.
fn clients_per_piece(report: Report, client_count: Size, sizes: Sizes) -> Size {
  each = report.usual_size()
  (client_count * each / 256).clamp(sizes.least_print, sizes.most_print).ceil_div(each)
}
