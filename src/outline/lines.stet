// A document's lines, each with its number in the upload.
part of outline

// A line that has text. `page` is none if the document isn't read in pages.
pub data Line { number: Int, text: Str, page: Int? = none }

pub fn has_text(line: Str) -> Bool { line.chars.any(c => not c.is_space()) }

// The words of these lines, with single spaces.
pub fn text_of(lines: [Line]) -> Text {
  lines.map(line => unicode.words(line.text).join(" ")).join(" ")
}

// The blank lines around a page break don't count.
fn is_after_blank(lines: [Line], index: Int) -> Bool {
  previous = lines.get(index - 1) else return true
  previous.page == lines[index].page and previous.number + 1 < lines[index].number
}

// A page break ends a line too, but doesn't add one where a line ends anyway.
fn with_plain_line_ends(document: Str) -> Text {
  var text: Text = document
  for line_end in ["\r\n", "\r", "\n\u{c}", "\u{c}\n", "\u{c}"] {
    text = text.replace(line_end, "\n")
  }

  text
}
