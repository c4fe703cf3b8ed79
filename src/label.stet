// The report numbers the schemes from 1.
import ./numeral { Field }
import ./page { Snippet }

// A scheme's number, ready to go in a sentence or a table.
pub data Label { text: Snippet<8>, field: Field }

pub fn of(scheme: Size) -> Text { "#{scheme + 1}" }

pub fn all(scheme_count: Size) -> List<Label> {
  List.filled_by(scheme_count, scheme => {
    Label { text: page.snippet<8>(of(scheme)), field: Field.of(of(scheme)) }
  })
}
