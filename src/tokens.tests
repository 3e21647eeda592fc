fn spellings(text: Str) -> List<Text> { read(text).map(token => token.text) }

fn of_kind(text: Str, kind: Kind) -> List<Text> {
  read(text).filter(token => token.kind == kind).map(token => token.text)
}

expect spellings("Hold -40.5°C (DO-160).")
  == ["Hold", "-40.5", "°", "C", "(", "DO", "-", "160", ")", "."]

expect of_kind("Use two pumps at 1,200 rpm.", :number) == ["two", "1,200"]

expect of_kind("A flow of 5 kg/s for 3 Seconds, in percent", :unit)
  == ["kg", "s", "Seconds", "percent"]

expect of_kind("It shall NOT trip, and can’t stall.", :negation) == ["NOT", "can't"]

test "layout leaves the tokens alone" {
  (a, b) = each(
    ("within 50 ms.", "within\r\n\t50ms ."),
    ("28\u{a0}V", "28 V"),
    ("the pilot’s “GO”", "the pilot's \"GO\""),
    ("\u{2212}40 \u{b5}s", "-40 \u{3bc}s"),
    ("over\u{ad}speed \u{fb02}ow", "overspeed flow"),
    ("DO-\n178", "DO-178"),
    ("(idle)—\n5 V", "(idle)—5 V"),
  )

  expect read(a) == read(b)
}

test "what only looks like layout changes them" {
  (a, b) = each(
    ("5 mW", "5 MW"),
    ("10² Pa", "102 Pa"),
    ("1 0 s", "10 s"),
    ("1.5 s", "15 s"),
    ("1,500 s", "1.500 s"),
    ("wait .5 s", "wait. 5 s"),
    ("at -5 V", "at - 5 V"),
    ("5 m s", "5 ms"),
    ("not able", "notable"),
  )

  expect spellings(a) != spellings(b)
}

test "every character but the spaces ends up in a token, in order" (text: Text) {
  expect spellings(text).join("") == unicode.words(without_typography(text)).join("")
}

test "wider spacing never changes the tokens" (words: List<Text>) {
  expect read(words.join(" ")) == read(words.join(" \n\t "))
}

test "every typographic dash and Latin ligature is layout" {
  for code in 0x2010..=0x2015 {
    expect spellings("on {char_of(code)} off") == ["on", "-", "off"]
  }

  for code in 0xfb00..=0xfb06 {
    word = "e{char_of(code)}cient"
    expect spellings(word) == [unicode.nfkc(word)]
  }
}

fn char_of(code: Int) -> Char { Char.of(u32(code)) else panic("it's not a surrogate") }
