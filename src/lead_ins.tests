// What a lead-in is, and what it does to the paragraphs that are under it, leave it or join it.
import server/scenarios
import ./comparison { compare, Fate }
import ./matching
import ./samples { fates, Titles, with_mover }
import ./scenes { expect_changes }

test "a change to a lead-in changes what it leads into, at any depth" {
  before = ["1 Above 30000 ft it shall:", "1.1 Relight.", "1.2 Fuel", "1.2.1 Heat it.", "2 Idle."]
  after = ["1 Above 35000 ft it shall:", "1.1 Relight.", "1.2 Fuel", "1.2.1 Heat it.", "2 Idle."]
  expect fates(before, after).map(fate => fate is :kept(_)) == [false, false, false, false, true]
}

test "moving to another lead-in is a change, and flattening the outline isn't" {
  nested = ["1 In flight:", "1.1 Relight.", "2 On the ground:", "2.1 Crank."]
  swapped = ["1 In flight:", "1.1 Crank.", "2 On the ground:", "2.1 Relight."]
  flat = ["1 In flight:", "2 Relight.", "3 On the ground:", "4 Crank."]
  expect fates(nested, swapped) == [:kept(0), :changed(3), :kept(2), :changed(1)]
  expect (fates(nested, flat) + fates(flat, nested)).all(fate => fate is :kept(_))
}

test "moving under a lead-in that has changed is a change, from before it or from after it" {
  others = "2 In flight:\n2.1 When cold:\n2.1.1 Crank."
  after = ["2 In level flight:", "2.1 When cold:", "2.1.1 Crank.", "2.1.2 Relight."]
  expect fates([others, "3 Relight."], after)[3] == :changed(3)
  expect fates(["1 Relight.", others], after)[0] == :changed(3)
}

const forbidden = """
  1 The FADEC shall not:
  1.1 Open the valve.
  1.2 Light the lamp.
  2 Fuel
  2.1 It shall log.
  """

const allowed = """
  1 The FADEC shall not:
  1.1 Light the lamp.
  2 Fuel
  2.1 It shall log.
  2.2 Open the valve.
  """

test "a paragraph that leaves a lead-in with a negation is content" with scenarios {
  expect_changes(
    forbidden,
    allowed,
    ["unchanged", "content", "layout", "unchanged"],
    inspect: preview => {
      expect preview.json_at("matches.1.is_lead_in_changed") == "true"
      expect preview.json_at("matches.1.is_fact_changed_above") == "true"
    },
  )
}

test "a paragraph that joins a lead-in with a negation is content" with scenarios {
  expect_changes(allowed, forbidden, ["unchanged", "layout", "unchanged", "content"])
}

test "leaving a lead-in that has no number, unit or negation is layout" with scenarios {
  (first, second) = (forbidden.replace(" not", ""), allowed.replace(" not", ""))
  expect_changes(first, second, ["unchanged", "layout", "layout", "unchanged"], to_judge: 1)
}

test "a move is a change just if it's between lead-ins, or past one with a fact" (titles: Titles) {
  for from in 0..=titles.size {
    for to in 0..=titles.size {
      ((before, olds), (after, news)) = (with_mover(titles, from), with_mover(titles, to))
      (was, now) =
        (olds.filter(at => titles[at].1.is_lead_in), news.filter(at => titles[at].1.is_lead_in))
      is_changed = was.filter(at => titles[at].1.has_fact)
          != now.filter(at => titles[at].1.has_fact)
        or (not was.is_empty() and not now.is_empty() and was != now)
      for at, fate in compare(before, after, matching.propose(before, after)).fates {
        expect (fate is not :kept(_))
          == (is_changed and before.entries[at].paragraph.text == "Move.")
      }
    }
  }
}

test "a complete requirement is no lead-in" with scenarios {
  first = "1.1 The valve shall close within 50 ms.\n1.1.1 Each closure shall be logged."
  expect_changes(first, first.replace("1.1.1", "1.2"), ["unchanged", "layout"])
}

test "a paragraph that leaves a lead-in is content, even if that ends in a full stop"
    with scenarios {
  (one, other) = each(
    ("The FADEC shall:", "The FADEC shall not do any of the following."),
    ("The FADEC shall:", "The FADEC shall not:\nNote: this applies in flight."),
    ("The FADEC shall:", "The FADEC shall not: Note: this applies in flight."),
    (
      "Below 10000 ft the FADEC shall:\nNote: see the flight manual.",
      "Above 30000 ft the FADEC shall:\nNote: see the flight manual.",
    ),
  )

  (start, rest) = ("1 {one}\n1.1 Log the fault.", "2 {other}\n2.1 Open the valve.")
  first = "{start}\n{rest}\n2.2 Restart the engine."
  second = "{start}\n1.2 Restart the engine.\n{rest}"
  expected = ["unchanged", "unchanged", "unchanged", "unchanged", "content"]
  expect_changes(first, second, expected, inspect: preview => {
    expect preview.json_at("matches.4.is_fact_changed_above") == "true"
  })
}

// Ways to end "It shall not", and whether each needs the paragraphs under it.
table Ending  | text: Str                                | is_open: Bool {
  colon       | ":"                                      | true
  following   | " do any of the following."              | true
  within      | " take the following actions in flight." | true
  follows     | " act as follows."                       | true
  listing     | " do the following:"                     | true
  abbreviated | ", e.g. as in Fig. 7, do the following." | true
  complete    | " close within 50 ms."                   | false
  afterward   | " close following a start."              | false
  listed      | " log the following: speed and flow."    | false
  valued      | " exceed: 950 °C at takeoff."            | false
  itemized    | ":\n  1. Crank.\n  2. Fire."             | false
  ratio       | " exceed 3:1."                           | false
}

table Remark | text: Str {
  absent     | ""
  note       | "Note: this applies in flight."
  capitals   | "NOTE - See the manual."
  numbered   | "Note 1: it may idle. Note 2: it may stop."
  bracketed  | "(Note: this is rare.)"
  aside      | "(Note: this is rare)."
  rationale  | "Rationale: it's unsafe."
  sentence   | "This applies in flight."
}

test "a paragraph has left a lead-in just if that was unfinished, whatever is said around it" (
  ending: Ending,
  remark: Remark,
  has_preface: Bool,
  is_on_own_line: Bool,
) {
  preface = if has_preface { "The pump shall run. " } else { "" }
  title = "{preface}It shall not{ending.text}{if is_on_own_line { "\n" } else { " " }}{remark.text}"
  (under, outside) = ("1 {title}\n1.1 Stop.\n1.2 Restart.", "1 {title}\n1.1 Stop.\n2 Restart.")

  // A paragraph whose last character isn't a full stop always leads in.
  expected: Fate = if ending.is_open or remark is :bracketed { :changed(2) } else { :kept(2) }
  expect fates([under], [outside])[2] == expected and fates([outside], [under])[2] == expected
}
