// Reads a schemes file, whose format is in README.md.
import printf
import ./input { BadLine, Mistake }
import ./rules { Rules }
import ./scheme_settings
import ./schemes { Rulebook, Scheme }

data Entry { line: Int, key: Text, value: Text }

pub fn parse(text: Str) -> Rulebook {
  claim if succeeds { result.has_no_clash() }

  // The first section has the declarations, and each later one begins with a scheme's name.
  var sections: List<List<Entry>> = [[]]
  for index, line in text.trim_prefix("\u{feff}").lines() {
    entry = parse_entry(index + 1, line) else continue
    if entry.key == "scheme" { sections.push([]) }
    edit section = sections[sections.size - 1]
    if section.any(earlier => earlier.key == entry.key) {
      fail entry.error("\"{entry.key}\" is given twice")
    }

    section.push(entry)
  }

  var book = parse_declarations(sections[0])
  for section in sections[1..] {
    book.schemes.push(parse_scheme(section[0], section[1..], book))
  }

  if book.schemes.is_empty() { fail BadLine { line: 1, message: "the file has no schemes" } }
  book
}

fn Entry.error(self, take message: Text) -> BadLine { BadLine { line: @line, message } }

// An editor may start a new line at these too, so what follows one mustn't join a comment or a
// name.
fn is_line_break(c: Char) -> Bool {
  c is '\r' | '\u{b}' | '\u{c}' | '\u{85}' | '\u{2028}' | '\u{2029}'
}

// Returns none for a blank line or a comment.
fn parse_entry(line: Int, text: Str) -> Entry? {
  if text.trim().chars.any(c => is_line_break(c)) {
    fail BadLine { line, message: "there's a line break here that isn't LF or CR LF" }
  }

  tidy = printf.replace_control_chars(text.words().list().join(" "))
  if tidy.is_empty() or tidy.starts_with("#") { return none }
  if tidy.cut(':') is (key, some(value)) and not value.is_blank() {
    return Entry { line, key: key.trim(), value: value.trim() }
  }

  fail BadLine { line, message: "expected a setting, a colon and a value" }
}

fn parse_declarations(entries: [Entry]) -> Rulebook {
  var book = Rulebook {}
  for entry in entries {
    match entry.key {
      "tags" => book.tags = declared_names(entry)
      "deductions" => book.deductions = declared_deductions(entry)
      else => fail entry.error("only \"tags\" and \"deductions\" can come before the first scheme")
    }
  }

  book
}

fn declared_names(entry: Entry) -> List<Text> {
  names = input.items(entry.value)
  for i, name in names {
    if name.is_empty() or name == "none" { fail entry.error("\"{name}\" can't be a name") }
    if names[..i].has(name) { fail entry.error("\"{name}\" is listed twice") }
  }

  names
}

// In "allows", a name ends where its cap begins.
fn declared_deductions(entry: Entry) -> List<Text> {
  names = declared_names(entry)
  for name in names {
    if "{name} ".contains(scheme_settings.cap_marker) {
      fail entry.error("\"{name}\" can't be a name, as \"up to\" begins a cap")
    }
  }

  names
}

fn parse_scheme(title: Entry, settings: [Entry], book: Rulebook) -> Scheme {
  name = title.value
  if book.schemes.any(earlier => earlier.name == name) {
    fail title.error("there's already a scheme called \"{name}\"")
  }

  var scheme = Scheme { name, rules: Rules { caps: List.filled(book.deductions.size, 0) } }
  for i, entry in settings {
    if entry.key == "like" {
      if i > 0 {
        fail entry.error("\"like\" has to be a scheme's first setting")
      }

      model = book.schemes.first_where(earlier => earlier.name == entry.value)
        else fail entry.error("no earlier scheme is called \"{entry.value}\"")
      scheme = Scheme { ..model, name }
    } else {
      scheme_settings.apply(edit scheme, entry.key, entry.value, book) catch Mistake(mistake) {
        fail entry.error(mistake.message)
      }
    }
  }

  for needed in ["profit", "bands"] {
    if not settings.any(entry => entry.key == needed or entry.key == "like") {
      fail title.error("this scheme has no \"{needed}\" setting")
    }
  }

  // This waits for the last setting, which may replace a list that was copied.
  if scheme.requires.first_where(tag => scheme.excludes.has(tag)) is some(both) {
    fail title.error("this scheme both requires and excludes \"{book.tags[both]}\"")
  }

  scheme
}
