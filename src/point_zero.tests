// A paragraph numbered 3.0 may be the title of section 3, or only its first paragraph.
import server/rules
import server/saved_state
import server/scenarios
import ./comparison { compare, Fate }
import ./edition { Edition }
import ./main
import ./matching
import ./outline { Paragraph }
import ./samples { changed_texts, edition_of, fates, Titles, with_mover }
import ./scenes {
  admin_settings, commit_import, expect_changes, publish, signed_in, verified_in, verify_each,
}
import ./state { database, Document, Import, Stamp }

test "a title numbered 1.0 is above 1.1" {
  before = ["1.0 Oil (psi)", "1.1 Trip.", "2.0 Fuel", "2.1 Log."]
  after = ["1.0 Oil (kPa)", "1.1 Trip.", "2.0 Fuel control", "2.1 Log."]
  expect changed_texts(before, after) == ["1.1 Trip."]
}

test "a title numbered 3.0 is a heading, so renumbering it deletes nothing" with scenarios {
  (second, change) = each(
    ("3 Fuel\n3.1 It shall close.", "unchanged"),
    ("3.1 Fuel\n3.1.1 It shall close.", "layout"),
  )

  expect_changes("3.0 Fuel\n3.1 It shall close.", second, [change])
}

test "a paragraph numbered 3.0 can be a lead-in" with scenarios {
  first = "3.0 The FADEC shall not:\n3.1 Open the valve."
  expect_changes(first, first.replace("The", "On the ground the"), ["content", "content"])
}

// Numbers these titles 3.0 and not 3.
fn with_zeros(edition: Edition, has_zero: [Bool]) -> Edition {
  edition_of([
    List
      .filled_by(edition.entries.size, at => {
        it = edition.entries[at].paragraph
        "{it.number}{if has_zero[at] and edition.titles().has(at) { ".0" } else { "" }} {it.text}"
      })
      .join("\n\n"),
  ])
}

test "a title numbered 3.0 is what it would be as 3, at any depth" (
  titles: Titles,
  has_zero: [Bool; 17],
) {
  (plain, _) = with_mover(titles, titles.size)
  zeroed = with_zeros(plain, has_zero)
  expect zeroed.entries.map(it => (it.paragraph.is_heading, it.parent, it.lead_in))
    == plain.entries.map(it => (it.paragraph.is_heading, it.parent, it.lead_in))
  for (before, after) in [(plain, zeroed), (zeroed, plain)] {
    expect compare(before, after, matching.propose(before, after)).fates
      == List.filled_by(plain.entries.size, at => Fate.kept(at))
  }
}

test "a 3.0 is a lead-in even if there's a 3 above it" with scenarios {
  first = "3 Fuel\n3.0 The FADEC shall not:\n3.1 Open the valve."
  expect_changes(first, first.replace(" not", ""), ["content", "content"])
}

test "a 3.0 that ends in a colon leads in under another lead-in" {
  before = ["3 In flight:", "3.0 It shall not:", "3.1 Stop."]
  expect fates(before, ["3 In flight:", "3.0 It shall:", "3.1 Stop."])
    == [:kept(0), :changed(1), :changed(2)]
}

// Each paragraph's text, whether it's a heading, and the texts above it, leaving out any "Part".
fn standing_of(edition: Edition) -> List<(Text, Bool, List<Text>)> {
  found = List.filled_by(edition.entries.size, at => {
    it = edition.entries[at].paragraph
    above = edition.above(at).map(title => edition.entries[title].paragraph.text)
    (it.text, it.is_heading, above.filter(text => text != "Part"))
  })

  found.filter(it => it.0 != "Part")
}

test "a heading or a lead-in numbered 3.0 is still one under a heading 3" (titles: Titles) {
  (plain, _) = with_mover(titles, titles.size)
  var document = ""
  for at, entry in plain.entries {
    it = entry.paragraph
    is_nested = plain.titles().has(at) and not it.text.ends_with(".")
    document.add(if is_nested { "{it.number} Part\n\n{it.number}.0" } else { it.number })
    document.add(" {it.text}\n\n")
  }

  expect standing_of(edition_of([document])) == standing_of(plain)
}

test "renumbering a 3.0 that's only the first paragraph under a 3 changes nothing" {
  before = each(
    "3 It shall:\n3.0 Open at 5 psi;\n3.1 Close.",
    "3 Fuel\n3.0 Open at 5 psi.\n3.1 Close.",
    "3 Fuel\n3.0 Above 5 psi:\n3.0.1 Open.\n3.1 Close.",
  )

  after = before.replace("3.1", "3.2").replace("3.0", "3.1")
  expect fates([before], [after]).all(fate => fate is :kept(_))
}

test "a reference follows a section that has no paragraph of just that number" with scenarios {
  first = "3.0 Fuel\n3.1 It shall run.\n7.1 It shall meet section 3."
  expect_changes(first, first.replace("3", "4"), ["layout", "layout"])
}

test "a 3.0 title that goes along counts toward most of its section" with scenarios {
  first = "1.1 It shall meet section 3.\n3.0 Fuel\n3.1 Log each fault\n\n3.2 It shall close."
  second = first.replace("3.2", "3.1.1").replace("3", "4").replace("4.0", each("4.0", "4"))
  expect_changes(first, second, ["layout", "layout", "layout"], to_judge: 1)
}

test "a reference follows a section that's numbered from 0 on just one side" with scenarios {
  from_zero = "1.1 It shall meet section 3.\n3.0 It shall open.\n3.1 It shall close."
  from_one = "1.1 It shall meet section 4.\n4.1 It shall open.\n4.2 It shall close."
  (first, second) = each((from_zero, from_one), (from_one, from_zero))
  expect_changes(first, second, ["layout", "layout", "layout"])
}

// Saves a draft as an older build did, when "3.0 Fuel" wasn't a heading.
fn save_old_draft() {
  with saved_state.Store = database.open() {
    database.change(rules.no_caller(), (state, tx) => {
      state.documents.insert("R", Document { title: "Old" })
      draft = Import { document: "R", base: none, origins: [none, none], uploaded: Stamp.of(tx) }
      state.imports.insert("old", draft)
      state.paragraphs.insert(("old", 0), Paragraph { number: "3.0", text: "Fuel" })
      state.paragraphs.insert(("old", 1), Paragraph { number: "3.1", text: "It shall close." })
    })

    database.close()
  }
}

fn main_on_old_data() -> u8 {
  save_old_draft() catch _ { return 1 }
  main.main()
}

test "a 3.0 title that was saved as a requirement keeps its identifier and its links"
    with scenarios {
  scenarios.run(main_on_old_data, settings: admin_settings, () => {
    lead = signed_in("admin")
    expect lead.get("/imports/old").int_at("added.size") == 2
    _ = commit_import(lead, "old")
    expect verify_each(lead) == 2

    for (number, change) in [("3.0", "unchanged"), ("3", "layout")] {
      id = publish(lead, "R", ["{number} Fuel", "3.1 It shall close."]).text_at("id")
      expect verified_in(lead) == ["R-1 {number}", "R-2 3.1"]
      preview = lead.get("/imports/{id}")
      expect preview.text_at("matches.0.change") == change
      expect preview.text_at("matches.1.change") == "unchanged"
    }
  })
}
