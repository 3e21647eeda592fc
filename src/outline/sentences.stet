// What punctuation, capitals and a few words show about where a sentence begins and ends.
part of outline

fn ends_clause(text: Str) -> Bool { text.bytes.last() is some('.' | ':' | ';' | '!' | '?') }

fn ends_sentence(text: Str) -> Bool {
  unclosed = unicode.split_suffix_where(text, c => c is ')' | ']' | '"' | '\'' | '”' | '’').0
  unclosed.bytes.last() is some('.' | '!' | '?')
}

// As "The valve" and "EGT limits shall" do, but not "KCAS, and shall" or "A at takeoff".
fn begins_sentence(words: [Str]) -> Bool {
  if is_opener(words.first() else return false) { return true }

  for word in words {
    if states_obligation(word) { return true }
    if word is "and" | "or" | "but" or bare(word) != word { break }
  }

  false
}

fn is_opener(word: Str) -> Bool {
  word != "A" and starts_with_capital(word) and vocabulary.is_opener(word.lower_ascii())
}

pub fn states_obligation(text: Str) -> Bool {
  unicode
    .split_where(text, c => not unicode.is_letter(c))
    .any(word => word.lower_ascii() is "shall" | "must")
}

fn starts_with_capital(word: Str) -> Bool {
  word.chars.first_where(c => c.is_digit() or unicode.is_letter(c)) is some(c)
    and unicode.is_upper(c)
}

fn bare(word: Str) -> Str {
  unicode.trim_where(word, c => c is '.' | ',' | ';' | ':' | ')')
}

fn Pending.last_word(self) -> Str {
  unicode.split_suffix_where(@paragraph.text, c => c != ' ').1.trim_suffix(":")
}

fn Pending.awaits_number(self) -> Bool { vocabulary.awaits_number(@last_word().lower_ascii()) }

fn Pending.may_end_before(self, next: Parts) -> Bool {
  ends_clause(@paragraph.text) or ends_sentence(@paragraph.text) or @is_heading_of(next)
}

// As "within 5 sec." and "Yes or No." do.
fn Pending.ends_in_value(self) -> Bool {
  (rest, some(word)) = @paragraph.text.cut_last(' ') else return false
  previous = unicode.split_suffix_where(rest, c => c != ' ').1.lower_ascii()
  is_figure = previous.bytes.any(b => b.is_digit()) and not previous.bytes.any(b => b.is_letter())
  match word {
    "sec." | "secs." | "SEC." => is_figure or vocabulary.is_number(previous)
    else => previous == "or" and word.lower_ascii() == "no."
  }
}
