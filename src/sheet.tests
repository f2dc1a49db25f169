// The first three functions are how every test reads a sheet as one text.

// Keeps the layout.
pub fn as_printed(sheet: Sheet) -> Text { sheet.lines.join("\n") }

// Undoes the wrapping, so that a sentence is found wherever it breaks. Columns keep their padding,
// and a blank line leaves a second space.
pub fn unwrapped(sheet: Sheet) -> Text { sheet.lines.map(line => line.trim()).join(" ") }

// Keeps only the words, with one space between them.
pub fn single_spaced(sheet: Sheet) -> Text { unwrapped(sheet).words().list().join(" ") }

test "a paragraph wraps under its lead" {
  var sheet = Sheet()
  sheet.say("{"a".repeat(73)} b c", lead: "1. ")
  expect sheet.lines == ["1. {"a".repeat(73)} b", "   c"]
}

test "wrapping keeps every word, in order" (lengths: List<u8>, indent: u8) {
  words = lengths.map(length => "{length}".pad_end(length % 90, 'x'))
  lines = paragraph(words.join(" "), lead: " ".repeat(indent % 20))
  expect lines.flat_map(line => line.words().map(word => "{word}")) == words
}
