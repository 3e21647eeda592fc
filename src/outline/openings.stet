// Decides whether a line begins a paragraph. A wrapped line may start with a quantity or a cited
// number, and taking that for a paragraph's number would hide a change to it.
part of outline

// Returns the paragraph that the line at `index` begins, or none if it continues what's before it.
fn opening(lines: [Line], index: Int, current: read Pending?) -> Pending? {
  next = try (appendix_at(lines, index) else paragraph_at(lines, index, current))
  if current is some(it) and next.parts <= it.parts {
    fail Unreadable { line: next.line, fault: :out_of_order }
  }

  next
}

fn paragraph_at(lines: [Line], index: Int, current: read Pending?) -> Pending? {
  candidate = try candidate_at(lines, index, current?.paragraph.letter())
  line = lines[index].number
  objection = if current is some(it) {
    candidate.objection(it)
  } else {
    candidate.objection_as_first()
  }

  match objection {
    none => candidate.begin(line, current)
    some(:continues) => none
    some(:may_continue) => fail Unreadable { line, fault: :mid_sentence }
  }
}

fn Candidate.begin(self, line: Int, current: read Pending?) -> Pending {
  above = @parts[..@parts.size - 1]
  is_first_item = current is some(it) and it.parts == above and not it.is_heading_of(@parts)
  section = if @number.ends_with(".0") and not is_first_item { above } else { @parts[..] }
  paragraph = Paragraph { number: @number, text: @words.join(" ") }
  Pending { line, parts: @parts, section, has_point: @has_point, paragraph }
}

// Why a line that starts with a number begins no paragraph. If it only `may_continue` the text
// before it, either guess could hide a change, so the document is refused.
type Objection = continues | may_continue

// The first rule that objects decides, and the line begins a paragraph if none does. The rules have
// the numbers of their steps in NOTES.md.
fn Candidate.objection(self, current: Pending) -> Objection? {
  // Rules 1 to 3 recognize what else the number is. They come first, since the colon, heading or
  // point before such a line would pass for a break.
  if @is_list_item(current) { return :continues }
  if @is_wrapped_citation(current) { return :continues }
  if @objection_after_abbreviation(current) is some(objection) { return objection }

  // Rules 4 and 5 ask for the signs of a paragraph. A sentence that skips a number has too few, and
  // is refused before it can be lost in the current paragraph.
  is_at_break = @is_at_break(current)
  if not is_at_break and @is_sentence_out_of_turn(current) { return :may_continue }
  if not @has_signs(current.parts, is_at_break) { return :continues }

  // Rules 6 and 7 are for quantities that have those signs. A known unit settles it, so only a line
  // without one is refused.
  is_mid_sentence = @is_mid_sentence(current, is_at_break)
  if @parts.size <= 2 and @is_quantity(is_mid_sentence) { return :continues }
  if is_mid_sentence { :may_continue } else { none }
}

// The front text has no requirement for a number to belong to, so only the signs count there.
fn Candidate.objection_as_first(self) -> Objection? {
  if @may_be_item and not @is_title { return :continues }

  is_at_break = @follows_blank or @is_title or (@fits_after([]) and (@has_opener() or @is_sentence))
  if @has_signs([], is_at_break) { none } else { :continues }
}

// Rule 1: an indented whole number is an item of a list, unless it's plainly a new chapter's.
fn Candidate.is_list_item(self, current: Pending) -> Bool {
  @may_be_item and (current.last_item == @parts[0] - 1 or @parts <= current.parts or not @is_title)
}

// Rule 2: the line has only wrapped before its number, as "The limits of Table" has before "3.2.1
// shall apply". The first part may look like a heading.
fn Candidate.is_wrapped_citation(self, current: Pending) -> Bool {
  if @follows_blank or ends_clause(current.paragraph.text) or @has_later_item(current) {
    return false
  }

  is_unfinished = is_beneath(@parts, current.section) and not current.is_heading_of(@parts)
  current.awaits_number()
    and (vocabulary.is_filler(@first_word)
      or (is_unfinished and not @is_sentence and not @is_title))
}

// Rule 3: the point of a word such as "para." is seldom a full stop, so the line after it has to
// show that it starts afresh.
fn Candidate.objection_after_abbreviation(self, current: Pending) -> Objection? {
  word = current.last_word().trim_chars("(")
  if not current.paragraph.text.ends_with(".") or not vocabulary.is_abbreviation(word) {
    return none
  }

  // The evidence for and against a full stop, strongest first.
  (is_in_turn, is_rising) = (is_next(current.parts, @parts), @parts > current.parts)
  reads_on = not @first_word.is_empty() and @first_word.bytes.all(b => b is 'a'..='z')
  if current.ends_in_value() and (is_in_turn or not reads_on) { return none }
  if reads_on or @is_overtaken(current.parts) { return :continues }
  if @is_title and is_rising { return none }
  if @has_full_stop(current) or not starts_with_capital(@first_word) { return :continues }
  if @has_opener() { return none }
  if not is_rising or @is_quantity(is_mid_sentence: false) { return :continues }
  if is_in_turn and @parts.size > 1 and vocabulary.may_end_sentence(word) { return none }
  if is_in_turn or @is_sentence or @is_in_chapter(current) { :may_continue } else { :continues }
}

// Rule 4: a line is at a break if the text before it may have ended, or else if its own words show
// that it starts afresh.
fn Candidate.is_at_break(self, current: Pending) -> Bool {
  if @follows_blank or current.may_end_before(@parts) { return true }

  @fits_after(current.parts)
    and (@is_title
      or @has_opener()
      or (@has_point and is_next(current.parts, @parts) and not @may_be_cited(current)))
}

// Without a break, "4.7 EGT shall be logged" after 4.1 may be a paragraph or a quantity.
fn Candidate.is_sentence_out_of_turn(self, current: Pending) -> Bool {
  @is_sentence
    and @is_in_chapter(current)
    and not is_next(current.parts, @parts)
    and not @may_be_cited(current)
    and @fits_after(current.parts)
}

// Whether the number fits between those around it, and a capital follows that isn't its unit's.
fn Candidate.fits_after(self, previous: Parts) -> Bool {
  @parts > previous
    and not @is_overtaken(previous)
    and starts_with_capital(@first_word)
    and (@has_point or not @has_unit())
}

fn Candidate.may_be_cited(self, current: Pending) -> Bool {
  current.awaits_number() or @has_full_stop(current)
}

// Rule 5: a paragraph has two of three signs, which are a break, the next number in the outline,
// and a capital. `previous` is empty before the first paragraph.
fn Candidate.has_signs(self, previous: Parts, is_at_break: Bool) -> Bool {
  if @has_point and not is_at_break { return false }  // It ends a wrapped sentence.

  // No quantity has two points, or paragraphs under it, so those need no other sign than a break.
  is_plain_title = @is_title and (previous.is_empty() or not @has_unit())
  if is_at_break and (@parts.size > 2 or is_plain_title) and @parts > previous { return true }

  word = @words.first()
  if word is some(it) and reads_as_unit(it, is_at_break) { return false }

  has_capital = if word is some(it) { starts_with_capital(it) } else { @parts.size > 1 }
  [is_at_break, is_next(previous, @parts), has_capital].count(sign => sign) >= 2
}

// At a break, "A fault" and "Cycle counts" may begin a sentence.
fn reads_as_unit(word: Str, is_at_break: Bool) -> Bool {
  unit = bare(word)
  is_name = vocabulary.is_unit(unit) and not vocabulary.is_unit_symbol(unit)
  may_begin_sentence = unit is "A" | "RPM" or (starts_with_capital(unit) and is_name)
  vocabulary.is_unit_expression(unit) and not (is_at_break and may_begin_sentence)
}

// Rule 6: a unit that may also begin a paragraph, as in "Volts shall be shown", is judged by its
// setting.
fn Candidate.is_quantity(self, is_mid_sentence: Bool) -> Bool {
  stands_alone = @is_sentence or @is_title or vocabulary.is_everyday_unit(@first_word.lower_ascii())
  @has_unit() and (is_mid_sentence or not stands_alone)
}

// Rule 7: a paragraph can't begin where the current one's last sentence may go on. This needs no
// list of units, and so covers those that aren't in it.
fn Candidate.is_mid_sentence(self, current: Pending, is_at_break: Bool) -> Bool {
  text = current.paragraph.text
  if ends_sentence(text) or @is_title or @begins_list(current) { return false }

  if vocabulary.is_value_lead(current.last_word()) {
    return not (@is_in_chapter(current) and @is_sentence)
  }

  if @is_sentence or is_beneath(@parts, current.section) { return false }

  is_in_turn = is_next(current.parts, @parts)
  if text.ends_with(":") {
    not (is_in_turn and @parts.size == current.parts.size)
  } else if is_at_break {
    not (is_in_turn or @is_in_chapter(current))
  } else {
    states_obligation(text)
  }
}

// Beneath 4, that's 4.1, or a 4.5 that another such as 4.6 follows. A lone 4.5 may be a value.
fn Candidate.begins_list(self, current: Pending) -> Bool {
  is_beneath(@parts, current.section)
    and (is_next(current.parts, @parts) or @has_later_item(current))
}
