// Finds the numbers of this document's tables and figures, as in "Table 3-1" and "Fig. A.2". Each
// becomes two tokens: a reference to its chapter, which is followed as "section 3" is, and a serial
// such as "-1" or ".2", which has to stay as it is.
part of references

// Which numbers a search takes: just those that can follow a chapter, such as 3-1 and A.2, or also
// the likes of 7, IV, 3.2.1 and 3.2-1.
type Sought = by_chapter(Numbering) | any_form

// This comes after `mark`, since an "Appendix A" that's this document's tells whose Table A-1 is.
pub fn mark_tables(edit wording: List<Token>, numbering: Numbering) {
  var numbers = List<Span>()
  for at, token in wording {
    if label_of(token) is not none {
      numbers.append(unmarked_tables(wording, at, :by_chapter(numbering)))
    }
  }

  if numbers.is_empty() { return }

  var marked = List<Token>(), done = 0
  for number in numbers {
    chapter = wording[number.start].text.cut('.').0
    marked.extend(wording[done..number.start])
    marked.push(Token { kind: :reference, text: chapter })
    marked.push(Token { kind: :serial, text: number.text_in(wording)[chapter.size..] })
    done = number.end
  }

  marked.extend(wording[done..])
  wording = marked
}

fn label_of(token: Token) -> Label? {
  if token.kind is :word { vocabulary.label_of(token.text) } else { none }
}

// The numbers after a word such as "Table" that have no mark, unless they're quantities or another
// document's. Those that have one are settled, and only show where the list goes on.
fn unmarked_tables(wording: [Token], label_at: Int, sought: Sought) -> List<Span> {
  label = word_at(wording, label_at)
  is_short = label is "fig" | "figs"
  if is_short and text_at(wording, label_at + 1) != "." { return [] }

  start = if is_short { label_at + 2 } else { label_at + 1 }
  first = table_number_at(wording, start, sought) else return []
  listed = table_list(wording, first, sought, is_plural: label.ends_with("s"))
  if listed.all(number => is_marked_table(wording, number.start)) { return [] }

  mention = Mention {
    cue: Cue { at: label_at, kind: :label },
    first,
    last: listed[listed.size - 1],
  }

  if is_quantity(wording, label_at, first) or mention.has_other_source(wording) { return [] }
  listed.filter(number => not is_marked_table(wording, number.start))
}

fn is_marked_table(wording: [Token], at: Int) -> Bool {
  reference_at(wording, at) is some(it) and it.is_table()
}

// Takes in one part after another. A chapter's table ends with its second, since what follows may
// be the rest of a range, as in "Tables 3-1-3-4", or of a caption, as in "Table 3-1 - 28 V limits".
fn table_number_at(wording: [Token], start: Int, sought: Sought) -> Span? {
  first = try wording.get(start)
  if is_marked_table(wording, start) { return Span { start, end: start + 2 } }

  is_in_digits = first.text[0].is_digit()
  if not (is_in_digits or first.is_lettered() or vocabulary.is_roman_numeral(first.text)) {
    return none
  }

  var end = start + 1
  loop {
    if sought is :by_chapter(numbering) and is_by_chapter(wording[start..end], numbering) {
      return Span { start, end }
    }

    // A point is a token of its own in IV.2, and in A.2 if there's no appendix.
    may_have_point = end == start + 1 and not is_in_digits and not first.text.has('.')
    has_more = wording[end..] is [joint, part, ..]
      and part.text[0].is_digit()
      and (joint.text == "-" or (joint.text == "." and may_have_point))
    if not has_more {
      return if sought is :any_form { Span { start, end } } else { none }
    }

    end += 2
  }
}

// Whether this is a chapter's number or an appendix's letter, a point or a hyphen, and a whole
// number.
fn is_by_chapter(number: [Token], numbering: Numbering) -> Bool {
  (chapter, after_point) = number[0].text.cut('.')
  has_serial = match after_point {
    some(digits) => number.size == 1 and is_whole(digits)
    none => number is [_, joint, digits] and joint.text == "-" and is_whole(digits.text)
  }

  has_serial and (is_whole(chapter) or (numbering is :lettered and number[0].is_lettered()))
}

// Whether a point follows the number's first part.
fn has_point(wording: [Token], number: Span) -> Bool {
  wording[number.start..number.end].first_items(2).any(token => token.text.has('.'))
}

// As in "each table 3-5 times" and "Noise Figure 3.5 dB", but not "Table 3.1 RPM limits".
fn is_quantity(wording: [Token], label_at: Int, number: Span) -> Bool {
  has_unit = is_unit_at(wording, number.end)
  if is_in_lower_case(wording[label_at]) {
    return has_unit or wording.get(label_at - 1)?.text is some("a" | "any" | "each" | "every")
  }

  has_unit
    and has_point(wording, number)
    and is_in_lower_case(wording[number.end])
    and not vocabulary.is_everyday_unit(word_at(wording, number.end))
}

// The numbers of a list such as "3-1, 3-2 and 4-1".
fn table_list(wording: [Token], first: Span, sought: Sought, is_plural: Bool) -> List<Span> {
  var found = List<Span>(), number = first, is_complete = false
  has_parts = after_parts(wording, first.end) > first.end
  loop {
    end = after_parts(wording, number.end)
    var at = end
    while is_connector(text_at(wording, at)) { at += 1 }
    following = if at > end { table_number_at(wording, at, sought) } else { none }
    may_be_range = is_plural and following is not none
    if has_third_part(wording, number) and not may_be_range { return found }

    found.push(number)
    number = following else return found

    // Any but a plain item may be a quantity, as in "Tables 3-1 and 3-2, 3-5 times".
    connector = word_at(wording, at - 1)
    is_alike = is_plural and has_point(wording, number) == has_point(wording, first)
    is_plain = is_alike and connector != "," and not is_complete
    may_be_item =
      is_alike or (connector is not "to" | "-" and (is_plural or not has_point(wording, number)))
    next_end = after_parts(wording, number.end)
    has_unit = is_unit_at(wording, number.end) and not (has_parts and next_end > number.end)
    if has_unit or not (is_plain or (may_be_item and ends_item(wording, next_end))) { return found }

    if connector is "and" | "or" { is_complete = true }
  }
}

// As "3-1-2" and "3.2-1" do, but not the caption "Table 3-1 - 28 V limits".
fn has_third_part(wording: [Token], number: Span) -> Bool {
  text_at(wording, number.end) == "-"
    and is_whole(word_at(wording, number.end + 1))
    and not is_unit_at(wording, number.end + 2)
}
