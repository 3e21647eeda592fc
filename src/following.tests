// A reference is layout just if it follows the paragraph or the section that it cites.
import random
import server/scenarios
import ./comparison { compare, Fate }
import ./edition { Edition }
import ./matching
import ./samples { edition_of, fates, Few, in_order }
import ./scenes { changes, commit_import, expect_changes, tests_to_repeat, with_revision }

test "a reference is layout if it follows its paragraph, and content if it's turned to another" {
  before = ["1 Run the pump.", "2 Stop the fan.", "3 Always test section 1."]
  expect fates(before, ["4 Run the pump.", "5 Stop the fan.", "6 Always test section 4."])[2]
    == :kept(2)
  expect fates(before, ["4 Run the pump.", "5 Stop the fan.", "6 Always test section 5."])[2]
    == :changed(2)
}

const citing = """
  1.1 The FADEC shall limit EGT (see 3.2.1).
  1.2 The backup shall meet the requirements of 3.2.1.
  3.2.1 The valve shall close within 50 ms.
  """

test "references that follow their paragraph ask for nothing" with scenarios {
  expect_changes(citing, citing.replace("3.2.1", "4.1.1"), ["layout", "layout", "layout"])
}

test "a reference that's turned to another paragraph is content" with scenarios {
  second = citing.replace("(see 3.2.1)", "(see 3.2.2)")
  expect_changes(citing, second, ["content", "unchanged", "unchanged"])
}

test "another document's number is content, even if it happens to follow" with scenarios {
  first = """
    1.1 The unit shall be tested to DO-160G (see 3.2.1).
    3.2.1 The valve shall close within 50 ms.
    """

  expect_changes(first, first.replace("3.2.1", "4.1.1"), ["content", "layout"])
}

test "a quantity that changes just as a paragraph's number did is content" with scenarios {
  sentence = each(
    "As in sections 3.1 and 3.2, 3 attempts shall be made.",
    "The bus shall see 3.2 kVAr at most.",
    "In the turbine section 3 probes shall be fitted.",
  )

  first = "3 Starting\n3.1 It shall crank.\n3.2 It shall fire.\n3.3 {sentence}"
  expect_changes(first, first.replace("3.", "4.").replace("3 ", "4 "), [
    "layout", "layout", "content",
  ])
}

test "of two twins that are moved, the one that was cited still is" {
  before = ["1 Always test section 2.", "2 Run the pump.", "3 Run the pump."]
  after = ["1 Run the pump.", "2 Run the pump.", "3 Always test section 2."]
  expect fates(before, after) == [:kept(2), :kept(1), :kept(0)]
}

test "a reference that loses a part in a renumbering still cites the same twin" {
  before =
    "3.2.1 Reserved.\n3.2.2 Reserved.\n3.2.3 Act per 3.2.1.\n3.2.4 Reserved.\n3.2.5 Reserved."
  expect fates([before], [before.replace("3.2.", "4.")]) == List.filled_by(5, at => Fate.kept(at))
}

test "a reference follows a section whose heading is renamed" with scenarios {
  first = "3 Fuel\n3.1 It shall run.\n7.1 It shall meet section 3."
  second = first.replace("3", "4").replace("Fuel", "Fuel control")
  expect_changes(first, second, ["layout", "layout"], to_judge: 1)
}

test "a reference to a section that took only one of the old one's paragraphs is content"
    with scenarios {
  first = """
    1.1 The backup shall meet section 3.
    3 Fuel
    3.1 The pump shall prime.
    3.2 The valve shall close.
    3.3 The lamp shall light.
    """

  second = """
    1.1 The backup shall meet section 4.
    4 Faults
    4.1 The lamp shall light.
    4.2 Each fault shall be logged.
    4.3 A spare fuse shall be carried.
    """

  with_revision(first, second, (lead, id) => {
    expect tests_to_repeat(commit_import(lead, id)) == ["T1"]
    expect changes(lead, id)[0] == "content"
  })
}

test "a reference to where four of a section's nine paragraphs went is content" with scenarios {
  names = ["pump", "valve", "lamp", "probe", "fan", "fuse", "relay", "motor", "horn"]
  var first = "1.1 The backup shall meet section 3.", second = first.replace("3", "4")
  for at, name in names {
    first.add("\n3.{at + 1} The {name} shall be tested.")
    second.add("\n{if at < 5 { "3.{at + 1}" } else { "4.{at - 4}" }} The {name} shall be tested.")
  }

  expect_changes(
    first,
    second,
    ["content"] + List.filled(5, "unchanged") + List.filled(4, "layout"),
  )
}

type TitleStyle = plain | point_zero | gains_zero | loses_zero | untitled | renamed

// Its last requirement cites the chapter at `cites`, as "section 3" or as "section 3.0".
data Chapter { style: TitleStyle, size: Few, cites: u8, has_zero: Bool, is_turned: Bool }
type Chapters = List<Chapter> where 2 <= it.size <= 6

// In the revision, a reference that `is_turned` cites the chapter after the one that it did.
fn in_chapters(chapters: [Chapter], order: [Int], first: Int, is_revision: Bool) -> Edition {
  var document = ""
  for place, at in order {
    (it, number, name) = (chapters[at], first + place, "q".repeat(at + 1))
    document.add(match it.style {
      :point_zero => "{number}.0 Fuel {name}\n\n"
      :gains_zero if is_revision => "{number}.0 Fuel {name}\n\n"
      :loses_zero if not is_revision => "{number}.0 Fuel {name}\n\n"
      :untitled => ""
      :renamed if is_revision => "{number} Oil {name}\n\n"
      :plain | :gains_zero | :loses_zero | :renamed => "{number} Fuel {name}\n\n"
    })

    for n in 1..=it.size { document.add("{number}.{n} Hold {name} {"x".repeat(n)}.\n") }
    cited = (Int(it.cites) + Int(is_revision and it.is_turned)) % chapters.size
    target = first + (order.find(cited) else panic("each chapter has a place"))
    zero = if it.has_zero { ".0" } else { "" }
    document.add("{number}.{it.size + 1} Let {name} meet section {target}{zero}.\n")
  }

  edition_of([document])
}

test "a reference to a chapter is layout just if it follows it, however it's titled" (
  chapters: Chapters,
  seed: u32,
) {
  var order = in_order(chapters.size), rng = random.new(seed)
  before = in_chapters(chapters, order, 1, is_revision: false)
  rng.shuffle(edit order)
  after = in_chapters(chapters, order, 11, is_revision: true)
  found = compare(before, after, matching.propose(before, after)).fates
  for at, entry in before.entries {
    paragraph = entry.paragraph
    if paragraph.is_heading { continue }
    chapter = paragraph.number.cut('.').0.to_int() else panic("a number begins with its chapter's")
    is_turned = paragraph.text.starts_with("Let") and chapters[chapter - 1].is_turned
    expect (found[at] is :kept(_)) == not is_turned
  }
}

type Several = Int where 0 <= it <= 6

// How many of section 3's paragraphs go each way, and how many others section 4 gets.
data Shares { carried: Several, stay: Few, scattered: Few, deleted: Few, joined: Few, added: Few }

// The lines of a section whose paragraphs are named after these groups.
fn section_of(prefix: Str, groups: [(Str, Int)]) -> Text {
  var lines = "", number = 0
  for (name, count) in groups {
    for n in 1..=count {
      number += 1
      lines.add("{prefix}{number} {name}{"x".repeat(n)}.\n")
    }
  }

  lines
}

test "a reference follows a section just if most of it went there, and is most of what's there" (
  it: Shares,
  has_headings: Bool,
) {
  before = edition_of([
    "1.1 Meet section 3.",
    if has_headings and it.carried > 0 { "3 Fuel" } else { "" },
    section_of("3.", [
      ("Stay", it.stay),
      ("Gone", it.deleted),
      ("Carried", it.carried),
      ("Loose", it.scattered),
    ]),
    section_of("5.", [("Joined", it.joined)]),
  ])

  after = edition_of([
    "1.1 Meet section 4.",
    section_of("3.", [("Stay", it.stay)]),
    if has_headings and it.carried > 0 { "4 Faults" } else { "" },
    section_of("4.", [("New", it.added), ("Carried", it.carried), ("Joined", it.joined)]),
    section_of("1", [("Loose", it.scattered)]),
  ])

  is_followed =
    it.carried > it.stay + it.scattered + it.deleted and it.carried > it.joined + it.added
  expect (compare(before, after, matching.propose(before, after)).fates[0] is :kept(_))
    == is_followed
}
