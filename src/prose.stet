// Helpers for the sentences that the game prints.
import unicode/wrapping

// Fits the text to an 80-column terminal. `indent` begins each line after the first.
pub fn paragraph(text: Str, indent: Str = "") -> Text {
  wrapping.at_spaces(text, 76.0, part => F64(part.char_count())).join("\n{indent}")
}

// As in "A1, B2 and C3".
pub fn listed<T: Shown>(items: [T]) -> Text {
  var text = ""
  for i, item in items {
    if i > 0 {
      text.add(if i == items.size - 1 { " and " } else { ", " })
    }

    text.add("{item}")
  }

  text
}
