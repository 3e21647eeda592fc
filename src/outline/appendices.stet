// Finds where an appendix begins, which only a paged document can show.
part of outline

// Returns the appendix that the line at `index` begins, which has to be its page's first.
fn appendix_at(lines: [Line], index: Int) -> Pending? {
  line = lines[index]
  if line.page is none or (index > 0 and lines[index - 1].page == line.page) { return none }

  name = try appendix_named(line.text)
  paragraph = Paragraph { number: "{Char(name.letter)}", text: try title_in(name.rest) }
  parts: Parts = [part_for(name.letter)]
  Pending { line: line.number, parts, section: parts, has_point: false, paragraph }
}

fn Pending.is_appendix(self) -> Bool { @parts.size == 1 and @paragraph.letter() is not none }

// A line that starts with "Appendix A" or "Annex A". `rest` has single spaces.
type AppendixName { letter: u8, rest: Text }

fn appendix_named(line: Str) -> AppendixName? {
  words = unicode.words(line)
  if not vocabulary.is_appendix(try words.first()) { return none }

  text = words[1..].join(" ")
  letter = try text.get(0)
  if not letter.is_letter() or (text[1..].chars.first() is some(c) and not is_separator(c)) {
    return none
  }

  AppendixName { letter: letter.upper_ascii(), rest: text[1..] }
}

fn is_separator(c: Char) -> Bool { c is ' ' | ':' | '-' | '\u{2010}'..='\u{2015}' | '\u{2212}' }

// The text without a leading dash or colon, if that leaves nothing or a word with a capital. So a
// minus sign is never dropped.
fn title_in(text: Str) -> Str? {
  title = unicode.split_prefix_where(text, c => is_separator(c)).1
  if title.is_empty() or starts_with_capital(title.cut(' ').0) { title } else { none }
}
