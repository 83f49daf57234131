// Text that's waiting to be printed, as whole lines that fit an 80-column terminal.
import unicode/wrapping

pub const width = 78

pub type Page { pub readonly lines: List<Text> = [] }

pub fn Page.new() -> Page { Page {} }

// Adds one line as it is.
pub fn Page.line(edit self, text: Str) { @lines.push(text.trim_end()) }

pub fn Page.gap(edit self) { @lines.push("") }

pub fn Page.paragraph(edit self, text: Str) { @wrap("", "", text) }

// Adds a speech or an entry in a list, whose later rows are indented further than its first.
pub fn Page.item(edit self, text: Str) { @wrap("  ", "    ", text) }

fn Page.wrap(edit self, first_indent: Str, indent: Str, text: Str) {
  rows = wrapping.at_spaces(text, F64(width - indent.size), word => F64(word.char_count()))
  for at, row in rows {
    @lines.push("{if at == 0 { first_indent } else { indent }}{row}")
  }
}

test "an item wraps with a hanging indent" {
  var page = Page.new()
  page.item("hiss ".repeat(16))
  expect page.lines == ["  {"hiss ".repeat(15).trim()}", "    hiss"]
}
