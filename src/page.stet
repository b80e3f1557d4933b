// Lays out text for a terminal of 80 columns.
import unicode
import unicode/wrapping
import ./geometry { Point }

const width = 80

// Whole lines, without their line endings.
pub data Page { lines: List<Text> = [] }

pub fn Page.of(paragraph: Str) -> Page {
  var page = Page {}
  page.say(paragraph)
  page
}

pub fn Page.blank(edit self) { @lines.push("") }
pub fn Page.add_lines(edit self, lines: [Text]) { @lines.extend(lines) }

pub fn Page.add_text(edit self, text: Str) {
  for line in text.lines() { @lines.push(line) }
}

// Wraps a paragraph, which hangs to the right of its label.
pub fn Page.say(edit self, paragraph: Str, label: Str = "") {
  for index, row in wrapping.at_spaces(paragraph, F64(width - label.size), word => F64(word.size)) {
    margin: Text = if index == 0 { label } else { " ".repeat(label.size) }
    @lines.push("{margin}{row}")
  }
}

pub fn Page.heading(edit self, title: Str) { @lines.push("== {title} ".pad_end(width - 1, '=')) }

pub fn Page.add_table(edit self, rows: [List<Text>]) {
  for line in unicode.format_table(rows, []).lines() { @lines.push("  {line}".trim_end()) }
}

pub fn Page.text(self) -> Text { @lines.join("\n") }

pub fn place_label(point: Point) -> Text { point.square()?.label() else "off map" }

test "a paragraph hangs beside its label" {
  var page = Page {}
  page.say("word ".repeat(16), "Ada: ")
  expect page.lines == ["Ada: {"word ".repeat(14)}word", "     word"]
}
