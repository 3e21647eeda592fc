const renumbered = Renumbering {
  paragraphs: Map.of_pairs([("3.2", "4.1"), ("2.5", "2.6"), ("3.2.1", "5.1")]),
}

fn says_the_same(before: Str, after: Str) -> Bool { is_same(of(before), of(after), renumbered) }

fn changed_facts(before: Str, after: Str) -> List<Text> {
  differences(of(before), of(after))
    .map(it => "{it.kind}: {it.before.join(" ")} > {it.after.join(" ")}")
}

expect says_the_same("Trip as in section 3.2.", "Trip as in\nsection 4.1.")
expect says_the_same("Trip per 3.2.1.", "Trip per 5.1.")
expect not says_the_same("Trip as in section 3.2.", "Trip as in section 4.2.")
expect not says_the_same("Meet section 3.2 of the ICD.", "Meet section 4.1 of the ICD.")

// The quantity happens to change just as a paragraph's number did.
expect not says_the_same("Trip within 2.5 s.", "Trip within 2.6 s.")

test "a change counts even if it's to no number, unit or negation that's known" {
  (before, after) = each(
    ("Open the valve.", "Close the valve."),
    ("Fly 5 furlongs.", "Fly 5 leagues."),
    ("It shall not A and shall B.", "It shall A and shall not B."),
  )

  expect not says_the_same(before, after)
  expect changed_facts(before, after) == []
}

expect changed_facts("Trip in 50 ms.", "Trip in 40 ms.") == ["number: 50 > 40"]

expect changed_facts("Trip in 50 ms.", "Never trip in 50 s.")
  == ["unit: ms > s", "negation:  > Never"]

expect changed_facts("From 5 V to 9 V.", "From 9 V to 5 V.") == ["number: 5 9 > 9 5"]

test "a reference that was left behind is layout, and is pointed out" {
  wording = of("See section 3.2 and section 7.")
  expect is_same(wording, wording, renumbered)
  expect stale_references(wording, wording, renumbered) == ["3.2"]
}

// Whether the phrase says the same once 3.2.1 has become 4.1.1, in it and in the document.
fn follows(phrase: Str) -> Bool {
  text = "The FADEC shall {phrase}."
  is_same(of(text), of(text.replace("3.2.1", "4.1.1")), Renumbering {
    paragraphs: Map.of_pairs([("3.2.1", "4.1.1")]),
  })
}

test follows {
  "limit EGT (see 3.2.1)"                         => true
  "limit EGT per 3.2.1"                           => true
  "limit PS3 (see 3.2.1)"                         => true
  "hold the limits of section 3.2.1 in all modes" => true
  "meet the requirements of 3.2.1"                => true
  "hold the overspeed limit (3.2.1)"              => true
  "meet DO-160G, section 3.2.1"                   => false
  "meet DO-160G (see 3.2.1)"                      => false
  "meet ICD section 3.2.1"                        => false
  "meet section 3.2.1 of the ICD"                 => false
  "meet section 3.2.1 in DO-160G"                 => false
  "load version 3.2.1"                            => false
  "use Table 3.2.1"                               => false
}

// Ways to cite a number, where _ is what's being spoken of.
const citations: List<Text> = [
  "_ (see 3.2.1)",
  "_ (see section 3.2.1)",
  "_ per 3.2.1",
  "_ per paragraph 3.2.1",
  "_ (3.2.1)",
  "_ (section 3.2.1)",
  "_, section 3.2.1",
  "_ requirements of 3.2.1",
  "_ limit (3.2.1)",
]

const circumstances: List<Text> = [
  "",
  " in all modes",
  " in flight",
  " in each start",
  " in normal operation at idle",
  " at idle",
]

test "a reference follows its paragraph, whatever part of the engine it's about" {
  subjects = [
    "limit EGT", "limit PS3", "limit N1", "hold T4.5", "use the FADEC", "command the XYZ",
    "measure QRS2", "use the fuel flow",
  ]

  for subject in subjects {
    for citation in citations {
      for rest in circumstances { expect follows("{citation.replace("_", subject)}{rest}") }
    }
  }
}

test "a number that may be another document's never follows a paragraph" {
  documents = [
    "DO-160G",
    "DO-178C",
    "MIL-STD-810",
    "ARP4754A",
    "ARINC 429",
    "the ICD",
    "ICD Rev B",
    "the installation manual",
    "the Engine Specification",
  ]

  for document in documents {
    for citation in citations {
      for verb in ["meet", "record"] {
        expect not follows("{verb} {citation.replace("_", document)} in all modes")
      }
    }

    for citation in ["section 3.2.1", "the requirements of 3.2.1", "the limit (3.2.1)"] {
      for link in ["of", "in", "from", "in all parts of"] {
        expect not follows("meet {citation} {link} {document}")
      }
    }
  }
}

test "a number of three parts is a reference, even before a word that's also a unit" {
  for word in ["cycle", "RPM", "BIT", "second", "%"] {
    for citation in ["section 3.2.1", "requirements of 3.2.1", "sections 2.1.1 and 3.2.1"] {
      expect follows("pass the {citation} {word} test")
    }
  }
}
