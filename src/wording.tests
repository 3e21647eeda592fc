const renumbered: Renumbering = Map.of_pairs([("3.2", "4.1"), ("2.5", "2.6"), ("3.2.1", "5.1")])

fn says_the_same(before: Str, after: Str) -> Bool { is_same(of(before), of(after), renumbered) }

fn changed_facts(before: Str, after: Str) -> List<Text> {
  differences(of(before), of(after))
    .map(it => "{it.kind}: {it.before.join(" ")} > {it.after.join(" ")}")
}

expect says_the_same("Trip as in section 3.2.", "Trip as in\nsection 4.1.")
expect says_the_same("Trip per 3.2.1.", "Trip per 5.1.")
expect not says_the_same("Trip as in section 3.2.", "Trip as in section 4.2.")
expect not says_the_same("Meet section 3.2 of the ICD.", "Meet section 4.1 of the ICD.")

// The quantity happens to change just as a paragraph's number did.
expect not says_the_same("Trip within 2.5 s.", "Trip within 2.6 s.")

test "a change counts even if it's to no number, unit or negation that's known" {
  (before, after) = each(
    ("Open the valve.", "Close the valve."),
    ("Fly 5 furlongs.", "Fly 5 leagues."),
    ("It shall not A and shall B.", "It shall A and shall not B."),
  )

  expect not says_the_same(before, after)
  expect changed_facts(before, after) == []
}

expect changed_facts("Trip in 50 ms.", "Trip in 40 ms.") == ["number: 50 > 40"]

expect changed_facts("Trip in 50 ms.", "Never trip in 50 s.")
  == ["unit: ms > s", "negation:  > Never"]

expect changed_facts("From 5 V to 9 V.", "From 9 V to 5 V.") == ["number: 5 9 > 9 5"]

test "a reference that was left behind is layout, and is pointed out" {
  wording = of("See section 3.2 and section 7.")
  expect is_same(wording, wording, renumbered)
  expect stale_references(wording, wording, renumbered) == ["3.2"]
}

// Whether the phrase says the same once 3.2.1 has become 4.1.1, in it and in the document.
fn follows(phrase: Str) -> Bool {
  text = "The FADEC shall {phrase}."
  is_same(of(text), of(text.replace("3.2.1", "4.1.1")), Map.of_pairs([("3.2.1", "4.1.1")]))
}

test follows {
  "limit EGT (see 3.2.1)"                         => true
  "limit EGT per 3.2.1"                           => true
  "limit PS3 (see 3.2.1)"                         => true
  "hold the limits of section 3.2.1 in all modes" => true
  "meet the requirements of 3.2.1"                => true
  "hold the overspeed limit (3.2.1)"              => true
  "meet DO-160G, section 3.2.1"                   => false
  "meet DO-160G (see 3.2.1)"                      => false
  "meet ICD section 3.2.1"                        => false
  "meet section 3.2.1 of the ICD"                 => false
  "meet section 3.2.1 in DO-160G"                 => false
  "load version 3.2.1"                            => false
  "use Table 3.2.1"                               => false
}
