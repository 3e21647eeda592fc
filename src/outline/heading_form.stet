// Tells a heading, which gets no identifier, from a title that is a requirement too.
part of outline

fn Pending.is_heading_of(self, next: Parts) -> Bool {
  is_beneath(next, @section) and may_be_heading(@paragraph)
}

// When in doubt, a paragraph is a requirement, so that a change to it is reported.
pub fn may_be_heading(paragraph: Paragraph) -> Bool {
  text = paragraph.text
  text.size <= 120
    and not ends_clause(text)
    and not states_obligation(text)
    and not text.words().any(word => is_fact(word, paragraph.letter()))
}

// In appendix A, A.1 is a number just as 4.1 is.
fn is_fact(word: Str, letter: u8?) -> Bool {
  rest = unicode.split_prefix_where(word, c => not c.is_digit() and not unicode.is_letter(c)).1
  digits = after_letter(rest, letter) else rest
  (digits.get(0) is some(b) and b.is_digit()) or vocabulary.is_negation(word.lower_ascii())
}
