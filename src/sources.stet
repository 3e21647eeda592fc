// Tells whether a cited number is another document's, by looking for that one's name on each side.
// It takes more to give away a table than a section. A section is only cited in sentences, but a
// table's number is also in its caption, which is often in capitals and may follow any row.
part of references

// How many tokens on each side of a mention are searched for a document's name.
const max_name_size = 8

// A number or a list of them, with the cue that introduces it.
type Mention { cue: Cue, first: Span, last: Span }

fn Mention.has_other_source(self, wording: [Token]) -> Bool {
  @has_source_before(wording) or @has_source_after(wording)
}

fn Mention.has_source_before(self, wording: [Token]) -> Bool {
  // A name would end here, since "see section" and "per Table" are each one cue.
  end = if word_at(wording, @cue.at - 1) is "see" | "per" { @cue.at - 1 } else { @cue.at }
  match @cue.kind {
    :section | :bare => @has_source_before_section(wording, end)
    :label => @has_source_before_table(wording, end)
  }
}

// As in "DO-160G, section 8", "14 CFR §33.28" and "the software version (3.2.1)".
fn Mention.has_source_before_section(self, wording: [Token], end: Int) -> Bool {
  number = wording[@first.start]
  var start = max(@cue.at - max_name_size, 0)
  if number.is_lettered()
      and wording[start..@cue.at].find_last_where(it => is_own_letter(it)) is some(own) {
    start += own + 1
  }

  for at in reverse start..@cue.at {
    if wording[at].text == "." or not is_in_capitals(wording[at]) { break }

    // Whatever the FADEC is, "FADEC section 3" is its document's.
    is_owner =
      names_part(word_at(wording, @cue.at), number) and wording[@cue.at - 1].kind is not :symbol
    if is_acronym(wording[at]) and (is_owner or is_unexplained(wording, at)) { return true }
  }

  if @cue.kind is not :bare { return ends_in_document(wording, start, end) }
  if vocabulary.has_own_numbers(word_at(wording, end - 1)) { return true }
  if wording[start..end].any(token => token.text.lower_ascii() == "version") { return true }

  for at in reverse start..end {
    if ends_phrase(wording, at) and wording[at].text is not "," | "-" { break }
    if may_name_source(wording, at) { return true }
  }

  false
}

// As in "DO-160G, Table 4-1" and "the manual (see Table 4-1)". Unlike a section's, an unknown name
// only counts straight before the label, and only a plain one counts before a caption.
fn Mention.has_source_before_table(self, wording: [Token], end: Int) -> Bool {
  may_be_caption = has_title(wording, @cue.at, after_parts(wording, @first.end))
  if not may_be_caption
      and not is_in_capitals(wording[@cue.at])
      and is_unknown_name(wording, @cue.at - 1) {
    return true
  }

  for at in reverse max(end - max_name_size, 0)..end {
    (token, word) = (wording[at], word_at(wording, at))
    if token.kind is :reference or word is "." | ";" { break }
    if token.kind is :word and ends_phrase(wording, at) { break }

    // "IDLE 300" and "Manual" may just be rows.
    is_plain_name =
      is_acronym(token) and (vocabulary.is_document(word) or text_at(wording, at + 1) == "-")
    if names_document(wording, at) and (is_plain_name or not may_be_caption) { return true }
    if is_in_lower_case(token) and not vocabulary.is_part_name(word) { break }
  }

  false
}

fn has_title(wording: [Token], label_at: Int, end: Int) -> Bool {
  at = if text_at(wording, end) is "-" | ":" | "." { end + 1 } else { end }
  wording.get(at) is some(token)
    and token.text[0] is 'A'..='Z'
    and not (text_at(wording, end) == "."
      and is_between_sentences(wording[..label_at], wording[at..]))
}

// A caption may have a point after its number too, but has no verb like "shall" on either side, and
// runs on into its rows.
fn is_between_sentences(before: [Token], after: [Token]) -> Bool {
  start = before.find_last_where(token => token.text is "." | ":") else 0
  stop = after.find_where(token => token.text == ".")
  next = after[..stop else after.size]
  ends_phrase(after, 0)
    or has_verb(before[start..])
    or has_verb(next)
    or (stop is not none and not next.any(token => token.kind is :number))
}

fn has_verb(wording: [Token]) -> Bool {
  wording.any(token => token.text is "is" | "are" or vocabulary.is_auxiliary(token.text))
}

// An "of", "in" or "from" after a mention. After a closing bracket, it may belong to the words
// before the mention, as in "the limit (Table 3-1) of the pump".
type Preposition { at: Int, word: Text, follows_bracket: Bool }

fn Mention.has_source_after(self, wording: [Token]) -> Bool {
  end = after_parts(wording, @last.end)
  if has_bracketed_source(wording, end) { return true }

  // A bracket is no cue if it holds more than numbers, as in "(3.2.1 or later)".
  follows_bracket = text_at(wording, end) == ")"
  if wording[@cue.at].text == "(" and not follows_bracket { return true }

  at = if follows_bracket { end + 1 } else { end }
  word = word_at(wording, at)
  if word is not "of" | "in" | "from" or word_at(wording, at + 1) == "this" { return false }

  preposition = Preposition { at, word, follows_bracket }
  match @cue.kind {
    :section | :bare => @has_source_after_section(wording, preposition)
    :label => has_source_after_table(wording, preposition)
  }
}

// A section is another document's unless the words settle that it isn't. So "section 8 in the
// flight test matrix" is, but not "section 8 in all modes" or "section A.1 of Appendix A".
fn Mention.has_source_after_section(self, wording: [Token], preposition: Preposition) -> Bool {
  start = preposition.at + 1
  if wording.get(start + 1) is some(own)
      and is_own_letter(own)
      and wording[@last.start].text.starts_with("{own.text}.") {
    return false
  }

  end = name_end(wording, start)
  if preposition.follows_bracket and @cue.kind is not :bare {
    return ends_in_document(wording, start, end)
  }

  is_in = preposition.word == "in"
  var is_settled = preposition.follows_bracket or (is_in and is_quantifier(word_at(wording, start)))
  for at in start..end {
    if may_name_source(wording, at) { return true }
    is_circumstance =
      vocabulary.is_circumstance(word_at(wording, at)) and ends_phrase(wording, at + 1)
    if is_in and is_circumstance { is_settled = true }
  }

  not is_settled
}

// A table is only another document's if it has an "of" or a name. So "Table 4-1 of the report" and
// "Table 4-1 in the ICD" are, but not "Table 4-1 in manual mode". One in a section goes with that.
fn has_source_after_table(wording: [Token], preposition: Preposition) -> Bool {
  start = preposition.at + 1
  if wording.get(start + 1) is some(part)
      and names_part(word_at(wording, start), part)
      and (part.text[0].is_digit() or part.is_lettered()) {
    return part.kind is not :reference
  }

  if preposition.word == "of" and not preposition.follows_bracket { return true }

  for at in start..name_end(wording, start) {
    is_last = ends_phrase(wording, at + 1)
    if names_document(wording, at) and (is_last or is_acronym(wording[at])) { return true }
    if is_last and is_in_lower_case(wording[preposition.at]) and is_unknown_name(wording, at) {
      return true
    }
  }

  false
}

// Where the phrase ends that may have a document's name.
fn name_end(wording: [Token], start: Int) -> Int {
  var end = start
  while end < start + max_name_size
      and (not ends_phrase(wording, end) or is_within_name(word_at(wording, end))) {
    end += 1
  }

  end
}

fn is_within_name(word: Str) -> Bool {
  word is "-" | "of" | "the" | "a" | "an" or is_quantifier(word)
}

fn is_quantifier(word: Str) -> Bool { word is "all" | "any" | "both" | "each" | "every" }

// As in "Table 3-1 (DO-160G)" and "Table 3-1 in [2]", where the number ends at `at`.
fn has_bracketed_source(wording: [Token], at: Int) -> Bool {
  if word_at(wording, at) is "in" | "from" {
    return word_at(wording, at + 1) == "[" and is_whole(word_at(wording, at + 2))
  }

  text_at(wording, at) == "("
    and wording[at..].first_items(max_name_size).find_where(it => it.text == ")") is some(size)
    and is_acronym(wording[at + 1])
    and ends_in_document(wording, at + 1, at + size)
}

// An "Appendix A" that's a reference is no other document's name, to a number that has a letter.
fn is_own_letter(token: Token) -> Bool { token.kind is :reference and token.is_lettered() }

// As "the manual" and "ICD Rev B," do, but not "manual mode" or "the ARINC 429 bus".
fn ends_in_document(wording: [Token], start: Int, end: Int) -> Bool {
  for at in reverse start..end {
    if names_document(wording, at) { return true }
    if wording[at].text == "." or wording[at].text[0] is 'a'..='z' { break }
  }

  false
}

// A word such as "manual" or "ICD", or the letters of a code such as DO-160 or ARP4754.
fn names_document(wording: [Token], at: Int) -> Bool {
  if vocabulary.is_document(word_at(wording, at).trim_suffix("'s")) {
    return word_at(wording, at - 1) != "this"
  }

  has_hyphen = text_at(wording, at + 1) == "-"
  serial = word_at(wording, if has_hyphen { at + 2 } else { at + 1 })
  is_acronym(wording[at])
    and wording[at].text != "FL"  // a flight level
    and serial.to_u64() is not none
    and (has_hyphen or serial.size >= 3)
}

// Any proper name may be a document's or a product's.
fn may_name_source(wording: [Token], at: Int) -> Bool {
  token = wording[at]
  if is_acronym(token) { return is_unexplained(wording, at) }

  // The first word of a sentence has a capital anyway.
  is_first = word_at(wording, at - 1) is "" | "." and text_at(wording, at + 1) != "("
  is_proper = token.kind is :word and not is_in_capitals(token) and token.text[0] is 'A'..='Z'
  names_document(wording, at) or (is_proper and not is_first)
}

// An acronym that may be a document's. "IAW" is "in accordance with".
fn is_unknown_name(wording: [Token], at: Int) -> Bool {
  token = wording.get(at) else return false
  is_acronym(token)
    and is_unexplained(wording, at)
    and token.text != "IAW"
    and not vocabulary.awaits_number(word_at(wording, at))
    and not vocabulary.is_symbol_in_capitals(token.text)
}

// An acronym may be a document's name, unless it's one of the engine's, or something is done to it
// that isn't done to a document, as in "limit the XYZ".
fn is_unexplained(wording: [Token], at: Int) -> Bool {
  verb_at = if word_at(wording, at - 1) == "the" { at - 2 } else { at - 1 }
  is_thing = vocabulary.is_engine_term(wording[at].text)
    or vocabulary.is_control_verb(word_at(wording, verb_at))
  names_document(wording, at) or not is_thing
}

fn is_in_capitals(token: Token) -> Bool { token.text == token.text.upper_ascii() }

fn is_acronym(token: Token) -> Bool {
  token.kind is :word and token.text.size >= 2 and is_in_capitals(token)
}
