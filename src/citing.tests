// Follows revisions that change what a requirement cites, from the upload to the preview.
import json
import server/scenarios { TestClient }
import ./scenes { changes, set_marks, tests_to_repeat, with_revision }

// Each match's change, and then its changed references.
fn outcome(lead: TestClient, id: Str) -> Text {
  preview = lead.get("/imports/{id}")
  var found = changes(lead, id)
  for at, edit change in found {
    change.add(preview.json_at("matches.{at}.changed_references"))
  }

  found.join(" ")
}

const fuel = "3 Fuel⏎3.1 The FADEC shall limit flow as in Table 3-1.⏎3.2 The pump shall prime.⏎"
  + "Table 3-1 Flow limits⏎Idle 300 pph.⏎3.3 The lamp shall follow Figure 3-1."

test "a changed table is listed where it's cited, until a lead marks that" with scenarios {
  number = each("3-1", "7")
  first = fuel.replace("Table 3-1", "Table {number}")
  with_revision(first, first.replace("300", "320"), (lead, id) => {
    expect outcome(lead, id) == "unchanged[\"{number}\"] content[] unchanged[]"
    expect tests_to_repeat(lead.get("/imports/{id}")) == ["T2"]
    _ = set_marks(lead, id, 1, ["R-1"])
    expect outcome(lead, id) == "content*[] content[] unchanged[]"
    expect tests_to_repeat(lead.get("/imports/{id}")) == ["T1", "T2"]
  })
}

test "a table is listed by its old number, and not if it's only renumbered" with scenarios {
  (flow, expected) =
    each(("300", "layout[] layout[] layout[]"), ("320", `layout["3-1"] content[] layout[]`))
  with_revision(fuel, fuel.replace("3", "4").replace("400", flow), (lead, id) => {
    expect outcome(lead, id) == expected
  })
}

const backup = "1.1 The backup shall meet section 2.1.⏎1.2 The monitor shall meet section 2.⏎"
  + "1.3 The bus shall meet section 2.1 of the ICD.⏎2 Fuel⏎"
  + "2.1 The valve shall close within 50 ms.⏎2.2 The lamp shall light."

test "a section is listed if a requirement in it is changed, deleted or split" with scenarios {
  (was, now, rest) = each(
    ("50", "40", "content[] unchanged[]"),
    ("The valve shall close within 50 ms.⏎2.2 ", "", "deleted[] layout[]"),
    (" within 50 ms.⏎2.2", ".⏎2.2 It shall be within 50 ms.⏎2.3", "split[] layout[]"),
  )

  with_revision(backup, backup.replace(was, now), (lead, id) => {
    expect outcome(lead, id) == `unchanged["2.1"] unchanged["2"] unchanged[] ` + rest
  })
}

test "a section is listed if a requirement in it is marked" with scenarios {
  with_revision(backup, backup, (lead, id) => {
    expect outcome(lead, id) == "unchanged[] unchanged[] unchanged[] unchanged[] unchanged[]"
    _ = set_marks(lead, id, 1, ["R-5"])
    expect outcome(lead, id) == `unchanged[] unchanged["2"] unchanged[] unchanged[] content*[]`
  })
}

test "a change is listed one citation further up with each mark" with scenarios {
  first = "1.1 The backup shall meet section 1.2.⏎1.2 The monitor shall meet section 1.3.⏎"
    + "1.3 The valve shall close within 50 ms."
  with_revision(first, first.replace("50", "40"), (lead, id) => {
    expect outcome(lead, id) == `unchanged[] unchanged["1.3"] content[]`
    _ = set_marks(lead, id, 1, ["R-2"])
    expect outcome(lead, id) == `unchanged["1.2"] content*[] content[]`
  })
}

test "a cited range is only listed for a change at one of its ends" with scenarios {
  first = "1.1 The backup shall meet sections 2.1 to 2.3.⏎2.1 The pump shall prime.⏎"
    + "2.2 The valve shall close within 50 ms.⏎2.3 The lamp shall light for 8 s."
  (was, now, expected) = each(
    ("8", "9", `unchanged["2.3"] unchanged[] unchanged[] content[]`),
    ("50", "40", "unchanged[] unchanged[] content[] unchanged[]"),
  )

  with_revision(first, first.replace(was, now), (lead, id) => {
    expect outcome(lead, id) == expected
  })
}

// @ and # stand for the two chapters' numbers. `covers` has the places of the requirements that are
// in a section, and `names` tells tables and figures apart.
table Target | text: Str                   | number: Str | covers: Str | names: Str {
  chapter    | "section @"                 | "1"         | "012"       | ""
  point_zero | "section #.0"               | "2.0"       | "34"        | ""
  title      | "paragraph @.1"             | "1.1"       | "01"        | ""
  deepest    | "the limit (@.1.1)"         | "1.1.1"     | "1"         | ""
  tenth      | "section @.10(a)"           | "1.10"      | "2"         | ""
  missing    | "section 9.1"               | "9.1"       | ""          | ""
  tabular    | "Table @.1"                 | "1.1"       | ""          | "table 1.1"
  capitals   | "TABLE @.1"                 | "1.1"       | ""          | "table 1.1"
  figure     | "Fig. @.1"                  | "1.1"       | ""          | "figure 1.1"
  lettered   | "Figure @.1b"               | "1.1"       | ""          | "figure 1.1"
  plain      | "Table 1"                   | "1"         | ""          | "table 1"
  foreign    | "Table 1 of the ICD"        | ""          | ""          | ""
  elsewhere  | "section 1.1(a) of the ICD" | ""          | ""          | ""
}

type Edit = stays | reworded | removed | marked
type Targets = List<Target> where it.size <= 3

// What one requirement cites, and what the revision does to it.
data Plan { targets: Targets, revision: Edit }

fn written(plans: [Plan], first_chapter: Int, is_revision: Bool) -> Text {
  var text = "7.1 It shall be here."
  for at, it in reverse plans {
    if is_revision and it.revision is :removed { continue }
    number = ["@.1", "@.1.1", "@.10", "#.1", "#.2"][at]
    name = ["pump", "valve", "probe", "lamp", "fan"][at]
    verb = if is_revision and it.revision is :reworded { "must" } else { "shall" }
    cited = it.targets.map(target => " It has to meet {target.text}.").join("")
    text = "{number} The {name} {verb} run.{cited}⏎{text}"
  }

  text.replace("@", "{first_chapter}").replace("#", "{first_chapter + 1}")
}

test "a kept requirement lists just what it cites that has changed" (
  plans: [Plan; 5],
  is_renumbered: Bool,
) with scenarios {
  set_time_limit(120s)
  second = written(plans, if is_renumbered { 2 } else { 1 }, is_revision: true)
  with_revision(written(plans, 1, is_revision: false), second, (lead, id) => {
    places = [0, 1, 2, 3, 4]
    marks = places.filter(at => plans[at].revision is :marked).map(at => "R-{at + 1}")
    expect set_marks(lead, id, 1, marks.map(it => it[..])).status() == 200

    found = changes(lead, id)
    changed = places.filter(at => found[at] is not "unchanged" | "layout")
    preview = lead.get("/imports/{id}")
    for at, plan in plans {
      var expected = List<Text>()
      for target in plan.targets {
        has_changed = changed.any(
          other => target.covers.contains("{other}")
            or (target.names != "" and plans[other].targets.any(it => it.names == target.names))
        )
        if has_changed and not changed.has(at) { expected.push_unique(target.number) }
      }

      expect preview.json_at("matches.{at}.changed_references") == json.encode(expected)
    }
  })
}
