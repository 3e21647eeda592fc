// Reads a plain text document as numbered paragraphs. A paragraph runs from its number to the next
// one, so no text after the first number is left out.
part outline/appendices, outline/candidates, outline/heading_form, outline/lines
part outline/numbers, outline/openings, outline/sentences

import unicode
import ./vocabulary

pub const max_paragraphs = 10_000

// `text` has single spaces between its words, and doesn't include the number.
pub data Paragraph { number: Text, text: Text, is_heading: Bool = false }

// `front_text` is what comes before the first number, with single spaces too.
pub data Outline { front_text: Text, paragraphs: List<Paragraph> }

pub type Fault =
  | out_of_order
  | mid_sentence
  | no_text
  | unnumbered_requirement
  | no_requirements
  | too_long
  | bad_contents

pub data Unreadable { line: Int, fault: Fault }

// The letter of the appendix that this paragraph is, or is in.
pub fn Paragraph.letter(self) -> u8? {
  if @number[0].is_letter() { @number[0] } else { none }
}

// A paragraph that's being read.
type Pending {
  line: Int,  // the one that it began on
  parts: Parts,
  section: Parts,   // what the numbers under it begin with, which may be 3 for a 3.0
  has_point: Bool,  // whether its number is written as "3.2."
  paragraph: Paragraph,
  last_item: Int? = none,  // the number of the latest item of a list in it
}

pub fn read(document: Str) -> Outline {
  text = with_plain_line_ends(document)
  var lines = List<Line>()
  for index, line in text.lines() {
    if has_text(line) { lines.push(Line { number: index + 1, text: line }) }
  }

  body = body_of(lines)
  Outline { front_text: text_of(lines[..body.start]), paragraphs: body.paragraphs }
}

// The paragraphs, which have every line from the one at `start` on.
pub data Body { start: Size, paragraphs: List<Paragraph> }

pub fn body_of(lines: [Line]) -> Body {
  var start: Size = 0, found = List<Pending>()
  for index, line in lines {
    if opening(lines, index, found.last()) is some(pending) {
      if found.size == max_paragraphs { fail Unreadable { line: pending.line, fault: :too_long } }
      found.push(pending)
    } else if edit found.last() is some(current) {
      current.add(line.text)
    } else if states_obligation(line.text) {
      fail Unreadable { line: line.number, fault: :unnumbered_requirement }
    } else {
      start = index + 1
    }
  }

  paragraphs = finish(found)
  if paragraphs.all(paragraph => paragraph.is_heading) {
    fail Unreadable { line: lines.last()?.number else 1, fault: :no_requirements }
  }

  Body { start, paragraphs }
}

fn Pending.add(edit self, line: Str) {
  words = unicode.words(line).join(" ")
  if not @paragraph.text.is_empty() {
    @paragraph.text.add(" {words}")
  } else {
    @paragraph.text = if @is_appendix() { title_in(words) else words } else { words }
  }

  if numbered(line) is some(item) and item.may_be_item { @last_item = item.parts[0] }
}

fn finish(found: [Pending]) -> List<Paragraph> {
  var paragraphs = List<Paragraph>()
  for at, pending in found {
    is_heading = found.get(at + 1) is some(next) and pending.is_heading_of(next.parts)
    if pending.paragraph.text.is_empty() and not (is_heading and pending.is_appendix()) {
      fail Unreadable { line: pending.line, fault: :no_text }
    }

    paragraphs.push(Paragraph { ..pending.paragraph, is_heading })
  }

  paragraphs
}
