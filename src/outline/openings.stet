// Decides whether a line begins a paragraph.
part of outline

// Returns the paragraph that the line at `index` begins, or none if it continues the current one.
fn opening(lines: [Line], index: Int, current: read Draft?) -> Draft? {
  previous: Parts = current?.parts else []
  if appendix_at(lines, index) is some(appendix) {
    if appendix.parts <= previous {
      fail Unreadable { line: appendix.line, fault: :out_of_order }
    }

    return appendix
  }

  letter = current?.paragraph.letter()
  line = try numbered(lines[index].text, letter)
  (line_number, follows_blank) = (lines[index].number, is_after_blank(lines, index))
  parts = line.parts
  sequel = sequel_of(line, lines[index..], letter)
  if line.may_be_item {
    continues_list = current?.last_item == parts[0] - 1
    if continues_list or parts <= previous or not sequel.is_title { return none }
  }

  if current is some(draft) {
    if not follows_blank and draft.cites(parts, sequel) { return none }
    match draft.start_after_abbreviation(line, sequel) {
      :fresh => {}
      :unsure => fail Unreadable { line: line_number, fault: :mid_sentence }
      :unmarked => return none
    }
  }

  is_at_stop = follows_blank or (current is some(draft) and draft.may_end_before(parts))
  start: Start = if is_at_stop { :fresh } else { start_of(line, sequel, current) }
  if start is :unsure { fail Unreadable { line: line_number, fault: :mid_sentence } }

  is_at_break = start is :fresh
  if not is_at_break and line.has_point { return none }  // It ends a wrapped sentence.

  // No quantity has two points, or paragraphs under it, so those need no other sign than a break.
  may_be_value = current is not none and vocabulary.is_unit_expression(sequel.first_word)
  is_title = sequel.is_title and not may_be_value
  is_plainly_next = is_at_break and (parts.size > 2 or is_title) and parts > previous
  if not is_plainly_next and not has_two_signs(parts, previous, line.words.first(), is_at_break) {
    return none
  }

  if current is some(draft) {
    is_mid_sentence = draft.runs_into(parts, sequel, is_at_break)
    if parts.size <= 2 and sequel.is_quantity(is_mid_sentence) { return none }
    if is_mid_sentence { fail Unreadable { line: line_number, fault: :mid_sentence } }
  }

  if parts <= previous { fail Unreadable { line: line_number, fault: :out_of_order } }

  paragraph = Paragraph { number: line.number, text: line.words.join(" ") }
  above = parts[..parts.size - 1]
  is_first_item = current is some(draft) and draft.parts == above and not draft.is_heading_of(parts)
  section = if line.number.ends_with(".0") and not is_first_item { above } else { parts[..] }
  Draft { line: line_number, parts, section, has_point: line.has_point, paragraph }
}

type Start = fresh | unsure | unmarked

// Whether a line's own words show that it starts afresh, when the text before it has no full stop.
fn start_of(line: Numbered, sequel: Sequel, current: read Draft?) -> Start {
  if current is none and sequel.is_title { return :fresh }

  previous: Parts = current?.parts else []
  may_be_unit = not line.has_point and vocabulary.is_unit_expression(sequel.first_word)
  if line.parts <= previous or sequel.overtakes(previous, line.parts) or may_be_unit {
    return :unmarked
  }

  if not starts_with_capital(sequel.first_word) { return :unmarked }
  if sequel.is_title or (sequel.has_opener() and not line.has_point) { return :fresh }

  draft = current else return if sequel.is_sentence { :fresh } else { :unmarked }
  if vocabulary.awaits_number(draft.last_word().lower_ascii()) { return :unmarked }
  if line.has_point and not draft.has_point { return :unmarked }
  if is_next(previous, line.parts) {
    return if line.has_point { :fresh } else { :unmarked }
  }

  if sequel.is_sentence and line.parts[0] == previous[0] { :unsure } else { :unmarked }
}

// What follows a number, up to the line that starts with the `next` one. It's a title if that one
// is beneath it, as 7.1 is beneath 7 or 7.0.
type Sequel { first_word: Text, is_sentence: Bool, is_title: Bool, next: Parts? }

// `lines` begins with the number's own.
fn sequel_of(line: Numbered, lines: [Line], letter: u8?) -> Sequel {
  section = if line.parts is [_, .., 0] {
    line.parts[..line.parts.size - 1]
  } else {
    line.parts[..]
  }

  var words = copy line.words, next: Parts? = none
  for index in 1..lines.size {
    if appendix_at(lines, index) is some(appendix) {
      next = appendix.parts
      break
    }

    text = lines[index].text
    if numbered(text, letter) is some(other) and (line.may_be_item or not other.may_be_item) {
      next = other.parts
      break
    }

    words.extend(unicode.words(text))
  }

  is_above_next = next is some(parts) and is_beneath(parts, section)
  Sequel {
    first_word: bare(words.first() else ""),
    is_sentence: begins_sentence(words),
    is_title: is_above_next and not ends_sentence(line.words.last() else ""),
    next,
  }
}

// Whether the next number would follow `previous`, but couldn't follow `parts`.
fn Sequel.overtakes(self, previous: Parts, parts: Parts) -> Bool {
  @next is some(next) and previous < next <= parts
}

// In a text that's all in capitals, "AT" doesn't show where a sentence begins.
fn Sequel.has_opener(self) -> Bool {
  is_opener(@first_word) and @first_word != @first_word.upper_ascii()
}

// A unit that may also begin a paragraph, as in "Volts shall be shown", is judged by its setting.
fn Sequel.is_quantity(self, is_mid_sentence: Bool) -> Bool {
  stands_alone = @is_sentence or @is_title or vocabulary.is_everyday_unit(@first_word.lower_ascii())
  vocabulary.is_unit_expression(@first_word) and (is_mid_sentence or not stands_alone)
}

// Whether this paragraph's last sentence may go on into a line that has the signs of a new
// paragraph. This needs no list of units, and so covers those that aren't in it.
fn Draft.runs_into(self, parts: Parts, sequel: Sequel, is_at_break: Bool) -> Bool {
  text = @paragraph.text
  if ends_sentence(text) or sequel.is_title or @begins_list(parts, sequel) { return false }

  is_in_chapter = parts[0] == @parts[0]
  if vocabulary.is_value_lead(@last_word()) { return not (is_in_chapter and sequel.is_sentence) }
  if sequel.is_sentence or is_beneath(parts, @section) { return false }

  if text.ends_with(":") {
    not (is_next(@parts, parts) and parts.size == @parts.size)
  } else if is_at_break {
    not (is_next(@parts, parts) or is_in_chapter)
  } else {
    states_obligation(text)
  }
}

// Beneath 4, that's 4.1, or a 4.5 that another such as 4.6 follows. A lone 4.5 may be a value.
fn Draft.begins_list(self, parts: Parts, sequel: Sequel) -> Bool {
  is_beneath(parts, @section) and (is_next(@parts, parts) or @has_later_item(parts, sequel))
}

fn Draft.has_later_item(self, parts: Parts, sequel: Sequel) -> Bool {
  sequel.next is some(next) and next > parts and is_beneath(next, @section)
}

// Whether the line has only wrapped before its number, as "The limits of Table" has before "3.2.1
// shall apply". The first part may look like a heading.
fn Draft.cites(self, parts: Parts, sequel: Sequel) -> Bool {
  if ends_clause(@paragraph.text) or @has_later_item(parts, sequel) { return false }

  is_unfinished = is_beneath(parts, @section) and not @is_heading_of(parts)
  vocabulary.awaits_number(@last_word().lower_ascii())
    and (vocabulary.is_filler(sequel.first_word)
      or (is_unfinished and not sequel.is_sentence and not sequel.is_title))
}

// The point of a word such as "para." is seldom a full stop, so the line after it has to show that
// it starts afresh. After any other word, this leaves the line to the other rules.
fn Draft.start_after_abbreviation(self, line: Numbered, sequel: Sequel) -> Start {
  word = @last_word().trim_chars("(")
  if not @paragraph.text.ends_with(".") or not vocabulary.is_abbreviation(word) { return :fresh }

  (parts, is_in_turn) = (line.parts, is_next(@parts, line.parts))
  reads_on = not sequel.first_word.is_empty() and sequel.first_word.bytes.all(b => b is 'a'..='z')
  if @ends_in_value() and (is_in_turn or not reads_on) { return :fresh }
  if reads_on or sequel.overtakes(@parts, parts) { return :unmarked }
  if sequel.is_title and parts > @parts { return :fresh }

  ends_citation = line.has_point and not @has_point
  if ends_citation or not starts_with_capital(sequel.first_word) { return :unmarked }
  if sequel.has_opener() and not line.has_point { return :fresh }
  if parts <= @parts or sequel.is_quantity(is_mid_sentence: false) { return :unmarked }
  if is_in_turn and parts.size > 1 and vocabulary.may_end_sentence(word) { return :fresh }
  if is_in_turn or sequel.is_sentence or parts[0] == @parts[0] { :unsure } else { :unmarked }
}

// As "within 5 sec." and "Yes or No." do.
fn Draft.ends_in_value(self) -> Bool {
  (rest, some(word)) = @paragraph.text.cut_last(' ') else return false
  previous = unicode.split_suffix_where(rest, c => c != ' ').1.lower_ascii()
  is_figure = previous.bytes.any(b => b.is_digit()) and not previous.bytes.any(b => b.is_letter())
  match word {
    "sec." | "secs." | "SEC." => is_figure or vocabulary.is_number(previous)
    else => previous == "or" and word.lower_ascii() == "no."
  }
}

// A wrapped line may begin with a quantity, and taking that for a paragraph's number would hide a
// change to it. So it takes two of three signs: a break, the next number in the outline, and a
// capital.
fn has_two_signs(parts: Parts, previous: Parts, first_word: Str?, is_at_break: Bool) -> Bool {
  if first_word is some(word) and reads_as_unit(word, is_at_break) { return false }

  has_capital = if first_word is some(word) { starts_with_capital(word) } else { parts.size > 1 }
  [is_at_break, is_next(previous, parts), has_capital].count(sign => sign) >= 2
}

fn Draft.last_word(self) -> Str {
  unicode.split_suffix_where(@paragraph.text, c => c != ' ').1.trim_suffix(":")
}

fn Draft.may_end_before(self, next: Parts) -> Bool {
  ends_clause(@paragraph.text) or ends_sentence(@paragraph.text) or @is_heading_of(next)
}

// At a break, "A fault" and "Cycle counts" may begin a sentence.
fn reads_as_unit(word: Str, is_at_break: Bool) -> Bool {
  unit = bare(word)
  is_name = vocabulary.is_unit(unit) and not vocabulary.is_unit_symbol(unit)
  may_begin_sentence = unit is "A" | "RPM" or (starts_with_capital(unit) and is_name)
  vocabulary.is_unit_expression(unit) and not (is_at_break and may_begin_sentence)
}
