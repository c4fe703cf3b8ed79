// What the readers of the two files share.
import ./clients { Tag }
import ./money { Entered }

// A mistake, before the reader has added which line it's on.
pub data Mistake { message: Text }
pub data BadLine { line: Int, message: Text }

pub fn amount(text: Str) -> Entered {
  money.parse_amount(text) else fail Mistake {
    message: "\"{text}\" isn't a whole number of rupees from 0 to {money.grouped(money.max_entered)}",
  }
}

// Splits a list at its semicolons. The word "none" is the empty list.
pub fn items(text: Str) -> List<Text> {
  if text == "none" { return [] }
  text.split(';').map(item => "{item.trim()}")
}

// Only declared names are accepted, since a misspelled tag could let a client into a scheme.
pub fn position_among(declared: [Text], name: Str, kind: Str) -> Size {
  declared.find_where(each => each == name) else fail Mistake {
    message: "\"{name}\" isn't one of the {kind} that the schemes file declares",
  }
}

pub fn tags(declared: [Text], text: Str) -> List<Tag> {
  items(text).map(name => position_among(declared, name, "tags"))
}
