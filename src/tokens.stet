// Breaks a paragraph into tokens, which keep all of its content and none of its layout. Layout is
// spacing, line breaks, ligatures and the typographic variants in `plain_form`. Case is content,
// since a mW isn't a MW.
import json { Json }
import unicode
import ./vocabulary

// A `serial` is what follows the chapter in a table's or a figure's number: the "-1" of "Table
// 3-1".
pub type Kind = word | symbol | number | unit | negation | reference | serial
pub Kind is Json

pub data Token { kind: Kind, text: Text }

// Where there are appendices, A.1 is one number, and A may be one too.
pub type Numbering = plain | lettered

// Whether this is A or A.1, for any letter.
pub fn Token.is_lettered(self) -> Bool {
  @text[0] is 'A'..='Z' and (@text.size == 1 or @text[1] == '.')
}

pub fn read(text: Str, numbering: Numbering = :plain) -> List<Token> {
  chars = without_typography(text).char_list()
  var tokens = List<Token>(), at = 0
  while at < chars.size {
    if chars[at].is_space() {
      at += 1
      continue
    }

    end = token_end(chars, at, numbering)
    var spelling = ""
    for c in chars[at..end] { spelling.push_char(c) }
    kind = kind_of(spelling, tokens)
    tokens.push(Token { kind, text: spelling })
    at = end
  }

  tokens
}

// This isn't NFKC, which would turn 10² into 102.
fn without_typography(text: Str) -> Text {
  if text.is_ascii() { return text }

  var plain = ""
  for c in unicode.nfc(text).chars {
    if plain_form(c) is some(form) {
      plain.add(form)
    } else if c is '\u{fb00}'..='\u{fb06}' {
      plain.add(unicode.nfkc("{c}"))  // a ligature, such as ffi
    } else {
      plain.push_char(c)
    }
  }

  plain
}

table plain_form(c: Char) -> Str? {
  '‘' or '’'                            => "'"
  '“' or '”'                            => "\""
  '\u{2010}'..='\u{2013}' or '\u{2212}' => "-"
  '\u{2014}' or '\u{2015}'              => " - "            // a long dash is never a minus sign
  '\u{b5}'                              => "\u{3bc}"        // the micro sign, and mu
  'º' or '˚'                            => "°"              // both are typed for a degree
  '\u{ad}' or '\u{200b}' or '\u{2060}' or '\u{feff}' => ""  // invisible
  else                                  => none
}

fn token_end(chars: [Char], start: Int, numbering: Numbering) -> Int {
  var end = start + 1
  if starts_number(chars, start) or (numbering is :lettered and starts_lettered(chars, start)) {
    while is_digit_at(chars, end)
        or (chars.get(end) is some('.' | ',') and is_digit_at(chars, end + 1)) {
      end += 1
    }
  } else if is_letter_at(chars, start) {
    while is_letter_at(chars, end)
        or (chars.get(end) is some('\'') and is_letter_at(chars, end + 1)) {
      end += 1
    }
  }

  end
}

// A leading sign or point is part of its number, so that "-5" and ".5" differ from "- 5" and ". 5".
// The hyphen in "DO-178" isn't a sign.
fn starts_number(chars: [Char], at: Int) -> Bool {
  is_attached = is_letter_at(chars, at - 1) or is_digit_at(chars, at - 1)
  is_digit_at(chars, at)
    or (chars[at] is '-' | '+' | '.' and is_digit_at(chars, at + 1) and not is_attached)
}

fn starts_lettered(chars: [Char], at: Int) -> Bool {
  chars[at] is 'A'..='Z' and chars.get(at + 1) is some('.') and is_digit_at(chars, at + 2)
}

fn is_digit_at(chars: [Char], at: Int) -> Bool { chars.get(at) is some(c) and c.is_digit() }

fn is_letter_at(chars: [Char], at: Int) -> Bool {
  chars.get(at) is some(c) and unicode.is_letter(c)
}

fn kind_of(spelling: Str, earlier: [Token]) -> Kind {
  lower = spelling.lower_ascii()
  if spelling.chars.any(c => is_numeral(c)) or vocabulary.is_number(lower) { return :number }
  if vocabulary.is_negation(lower) { return :negation }
  if expects_unit(earlier) and vocabulary.is_unit(spelling) { return :unit }
  if spelling.chars.all(c => not unicode.is_letter(c)) { :symbol } else { :word }
}

// Such as 5, ², ₁, ½ and Ⅳ.
fn is_numeral(c: Char) -> Bool {
  unicode.category(c) is :decimal_number | :letter_number | :other_number
}

// Many units are ordinary words too, so they only count in a place such as "5 kg/s" or "in feet".
fn expects_unit(earlier: [Token]) -> Bool {
  last = earlier.last() else return false
  last.kind is :number | :unit or last.text is "/" | "per" | "in"
}
