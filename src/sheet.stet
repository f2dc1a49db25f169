// Lays out the lines that the program prints.
import unicode { Align }
import unicode/wrapping

const width = 78

pub type Sheet { pub readonly lines: List<Text> = [] }

pub fn Sheet.new() -> Sheet { Sheet {} }

pub fn Sheet.gap(edit self) { @lines.push("") }

pub fn Sheet.banner(edit self, title: Str) { @lines += ["", "== {title} ".pad_end(width, '=')] }

pub fn Sheet.heading(edit self, title: Str) { @lines += ["", "-- {title} ".pad_end(width, '-')] }

// Wraps a paragraph. Its later lines are indented to clear the `lead`.
pub fn Sheet.say(edit self, text: Str, lead: Str = "") {
  for at, row in wrapping.at_spaces(text, F64(width - lead.size), word => F64(word.size)) {
    @lines.push(if at == 0 { lead + row } else { " ".repeat(lead.size) + row })
  }
}

pub fn Sheet.columns(edit self, rows: [List<Text>], alignments: [Align] = []) {
  for line in unicode.format_table(rows, alignments).lines() { @lines.push("  {line.trim_end()}") }
}

test "a paragraph wraps under its lead" {
  var sheet = Sheet()
  sheet.say("{"a".repeat(73)} b c", lead: "1. ")
  expect sheet.lines == ["1. {"a".repeat(73)} b", "   c"]
}
