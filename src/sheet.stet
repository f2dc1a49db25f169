// Lays out the lines that the program prints.
import unicode { Align }
import unicode/wrapping

const width = 78

pub type Sheet { pub readonly lines: List<Text> = [] }

pub spec fn Sheet.ends_with(self, last: [Text]) -> Bool {
  last.size <= @lines.size and @lines[@lines.size - last.size..] == last
}

pub fn Sheet.new() -> Sheet { Sheet {} }

pub fn Sheet.gap(edit self) { @lines.push("") }

pub fn Sheet.banner(edit self, title: Str) { @lines += ["", "== {title} ".pad_end(width, '=')] }

pub fn Sheet.heading(edit self, title: Str) { @lines += ["", ruled(title)] }

pub fn ruled(title: Str) -> Text { "-- {title} ".pad_end(width, '-') }

pub fn Sheet.add(edit self, take lines: List<Text>) { @lines += lines }

pub fn Sheet.say(edit self, text: Str, lead: Str = "") { @add(paragraph(text, lead)) }

// Wraps a paragraph. Its later lines are indented to clear the `lead`.
pub fn paragraph(text: Str, lead: Str) -> List<Text> {
  var rows = wrapping.at_spaces(text, F64(width - lead.size), word => F64(word.size))
  for at, edit row in rows {
    row = if at == 0 { lead + row } else { " ".repeat(lead.size) + row }
  }

  rows
}

pub fn Sheet.columns(edit self, rows: [List<Text>], alignments: [Align] = []) {
  for line in unicode.format_table(rows, alignments).lines() { @lines.push("  {line.trim_end()}") }
}
