// What can be seen of a line that starts with a number, for the rules in openings.stet to judge.
part of outline

type Candidate {
  number: Str,
  parts: Parts,
  has_point: Bool,
  may_be_item: Bool,
  words: List<Str>,  // those after the number, on its own line
  follows_blank: Bool,

  // These look ahead, as far as the line that starts with the `next` number.
  first_word: Text,
  is_sentence: Bool,
  is_title: Bool,  // whether the next number is beneath this one, as 7.1 is beneath 7 or 7.0
  next: Parts?,
}

// Within an appendix, a number may begin with its `letter`.
fn candidate_at(lines: [Line], index: Int, letter: u8?) -> Candidate? {
  line = try numbered(lines[index].text, letter)
  (text, next) = look_ahead(line, lines[index..], letter)
  Numbered { number, parts, has_point, words, may_be_item } = take line
  section = if parts is [_, .., 0] { parts[..parts.size - 1] } else { parts[..] }
  is_title =
    next is some(it) and is_beneath(it, section) and not ends_sentence(words.last() else "")
  Candidate {
    number,
    parts,
    has_point,
    may_be_item,
    words,
    follows_blank: is_after_blank(lines, index),
    first_word: bare(text.first() else ""),
    is_sentence: begins_sentence(text),
    is_title,
    next,
  }
}

// The words up to the next number, and that number. `lines` begins with this one's own.
fn look_ahead(line: Numbered, lines: [Line], letter: u8?) -> (List<Str>, Parts?) {
  var words = copy line.words
  for index in 1..lines.size {
    if appendix_at(lines, index) is some(appendix) { return (words, appendix.parts) }

    text = lines[index].text
    if numbered(text, letter) is some(other) and (line.may_be_item or not other.may_be_item) {
      return (words, other.parts)
    }

    words.extend(unicode.words(text))
  }

  (words, none)
}

// Whether the next number would follow `previous`, but couldn't follow this one.
fn Candidate.is_overtaken(self, previous: Parts) -> Bool {
  @next is some(next) and previous < next <= @parts
}

// Whether it starts with a word such as "The". That shows nothing in a text that's all in capitals,
// or after a point, which may be the full stop of a sentence that ends in the number.
fn Candidate.has_opener(self) -> Bool {
  is_opener(@first_word) and @first_word != @first_word.upper_ascii() and not @has_point
}

fn Candidate.has_unit(self) -> Bool { vocabulary.is_unit_expression(@first_word) }

// Where paragraphs' numbers have no point after them, one that has ends a sentence.
fn Candidate.has_full_stop(self, current: Pending) -> Bool { @has_point and not current.has_point }

fn Candidate.is_in_chapter(self, current: Pending) -> Bool { @parts[0] == current.parts[0] }

// Whether another number that's beneath the current paragraph comes next.
fn Candidate.has_later_item(self, current: Pending) -> Bool {
  @next is some(next) and next > @parts and is_beneath(next, current.section)
}
