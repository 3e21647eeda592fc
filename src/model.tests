// Compares the server with a plain model, which keeps doubt as a flag on each link and knows
// nothing of baselines or matching.
import server/scenarios { TestClient }
import ./scenes {
  add_document, add_link, add_result, commit_import, correct_match, publish, send_document,
  set_marks, signed_in, standings, with_server,
}

// The lamp and the fan begin outside the document, so that a split has somewhere to go.
type Topic = pump | valve | probe | igniter | lamp | fan
type TestName = t1 | t2
type Lower = design | requirement(Topic) | test(TestName)
type Edit = change_number | change_unit | negate | delete_or_restore

type Step =
  | link(Topic, Lower)
  | unlink(Topic, Lower)
  | run(TestName, passes: Bool)
  | renumber
  | rename_title
  | change_title_unit
  | change_front_text
  | mark(Topic)
  | revise(Topic, Edit)
  | split(Topic, also: Topic?)

// `id` is none while the topic is out of the document.
data Paragraph {
  topic: Topic,
  id: Text?,
  limit: Int = 1,
  is_in_ms: Bool = true,
  is_negated: Bool = false,
}

data Link { upper: Text, kind: Text, name: Text, is_doubtful: Bool = false }

type Model {
  paragraphs: List<Paragraph>,
  links: List<Link> = [],
  passes: Map<Text, Bool> = Map(),
  // The requirements that have been added or put in doubt since each test last ran.
  unsettled: Map<Text, Set<Text>> = Map(),
  deleted: Set<Text> = Set(),
  serial: Int = 5,
  commits: Int = 1,
  is_title_renamed: Bool = false,
  is_title_in_psi: Bool = true,
  issue: Int = 1,
}

fn Model.document(self) -> List<Text> {
  name = if @is_title_renamed { "Fuel control" } else { "Fuel" }
  var lines: List<Text> = [
    "Issue {@issue}.\n{@commits} {name} ({if @is_title_in_psi { "psi" } else { "kPa" }})",
  ]
  for it in @paragraphs.filter(it => it.id is not none) {
    verb = if it.is_negated { "shall not" } else { "shall" }
    unit = if it.is_in_ms { "ms" } else { "s" }
    lines.push("{@commits}.{lines.size} The {it.topic} {verb} act in {it.limit} {unit}.")
  }

  lines + ["{@commits}.{lines.size} This paragraph stays."]
}

fn Model.id_of(self, topic: Topic) -> Text? {
  try @paragraphs.first_where(it => it.topic == topic)?.id
}

fn Model.link_for(self, topic: Topic, lower: Lower) -> Link? {
  upper = try @id_of(topic)
  match lower {
    :design => Link { upper, kind: "design", name: "d" }
    :requirement(other) => Link { upper, kind: "requirement", name: try @id_of(other) }
    :test(name) => Link { upper, kind: "test", name: name.name }
  }
}

fn Model.at_or_beneath(self, id: Str) -> List<Text> {
  lower = @links.filter(link => link.upper == id and link.kind == "requirement")
  [copy id] + lower.flat_map(link => @at_or_beneath(link.name))
}

fn Model.cast_doubt(edit self, id: Str) {
  doubted = @at_or_beneath(id)
  for name in TestName.all { @unsettled.get_or_insert(name.name, Set()).extend(doubted) }
  for edit link in @links {
    if doubted.has(link.upper) or link.name == id { link.is_doubtful = true }
  }
}

fn Model.revise(edit self, topic: Topic, change: Edit) {
  at = @paragraphs.find_where(it => it.topic == topic) else panic("every topic is listed")
  var it = @paragraphs[at]
  match change {
    :change_number => it.limit += 1
    :change_unit => it.is_in_ms = not it.is_in_ms
    :negate => it.is_negated = not it.is_negated
    :delete_or_restore => if it.id is some(id) {
      @cast_doubt(id)
      @deleted.add(id)
      it.id = none
    } else {
      @serial += 1
      it.id = "R-{@serial}"
    }
  }

  if it.id is some(id) { @cast_doubt(id) }
  @paragraphs[at] = it
}

// Splits each topic into itself and one that's out of the document. Returns the identifier of each
// requirement that was split, with the topics of its parts.
fn Model.split(edit self, topics: [Topic]) -> Map<Text, List<Topic>> {
  var spares = @paragraphs.filter(it => it.id is none).map(it => it.topic)
  var splits = Map<Text, List<Topic>>()
  for topic in topics {
    id = @id_of(topic) else continue
    if not splits.has(id) { splits[id] = [topic, spares.pop() else break] }
  }

  for edit it in @paragraphs {
    if splits.any((_, parts) => parts.has(it.topic)) {
      @serial += 1
      it.id = "R-{@serial}"
    }
  }

  for id, parts in splits {
    @deleted.add(id)
    ids = parts.filter_map(topic => @id_of(topic))
    @links = @links.flat_map(link => {
      if link.upper == id { return ids.map(upper => Link { ..link, upper }) }
      if link.name == id { ids.map(name => Link { ..link, name }) } else { [link] }
    })
  }

  for topic in splits.values().flat_map(parts => parts) { @cast_doubt(@id_of(topic) else continue) }
  splits
}

fn Model.number_of(self, topic: Topic) -> Text {
  at = @paragraphs.filter(it => it.id is not none).find_where(it => it.topic == topic)
  "{@commits}.{(at else panic("the topic is in the document")) + 1}"
}

fn Model.standing(self, link: Link) -> Str {
  if @deleted.has(link.upper) or @deleted.has(link.name) { return "orphaned" }
  if link.kind != "test" {
    return if link.is_doubtful { "doubtful" } else { "sound" }
  }

  passed = @passes.get(link.name) else return "not_run"
  if @unsettled.get(link.name)?.has(link.upper) == true { return "doubtful" }
  if passed { "sound" } else { "failed" }
}

fn Model.is_verified(self, id: Str) -> Bool {
  beneath = @links.filter(link => link.upper == id)
  beneath.any(link => link.kind != "design")
    and beneath.all(link => @standing(link) == "sound")
    and beneath.all(link => link.kind != "requirement" or @is_verified(link.name))
}

// Returns whether there was such a link.
fn Model.unlink(edit self, link: Link) -> Bool {
  count = @links.size
  @links.retain(it => it.upper != link.upper or it.name != link.name)
  @links.size < count
}

fn Model.take_step(edit self, lead: TestClient, step: Step) {
  match step {
    :link(topic, lower) => {
      link = @link_for(topic, lower) else return
      status = add_link(lead, link.upper, "{link.kind}/{link.name}", @commits).status()
      if @at_or_beneath(link.name).has(link.upper) {
        expect status == 409
      } else {
        expect status == if @unlink(link) { 200 } else { 201 }
        @links.push(link)
      }
    }
    :unlink(topic, lower) => {
      link = @link_for(topic, lower) else return
      status = lead.delete("/requirements/{link.upper}/links/{link.kind}/{link.name}").status()
      expect status == if @unlink(link) { 204 } else { 404 }
    }
    :run(name, passes) => {
      expect add_result(lead, name.name, if passes { "passed" } else { "failed" }, @commits)
          .status()
        == 201
      @passes[name.name] = passes
      @unsettled[name.name] = Set()
    }
    :renumber => {
      @paragraphs.push(@paragraphs.remove(0))
      @commit(lead)
    }
    :rename_title => {
      @is_title_renamed = not @is_title_renamed
      @commit(lead, shown: :title)
    }
    :change_title_unit => {
      @is_title_in_psi = not @is_title_in_psi
      for id in @paragraphs.filter_map(it => it.id) { @cast_doubt(id) }
      @commit(lead)
    }
    :change_front_text => {
      @issue += 1
      @commit(lead, shown: :front_text)
    }
    :mark(topic) => {
      id = @id_of(topic) else return
      @cast_doubt(id)
      @commit(lead, marks: [id])
    }
    :revise(topic, change) => {
      @revise(topic, change)
      @commit(lead)
    }
    :split(topic, also) => {
      splits = @split([topic, also else topic])
      @commit(lead, splits)
    }
  }
}

// What a preview has to show, though it causes no doubt.
type Notice = nothing | title | front_text

// The parts of a split aren't worded like their whole, so the lead points them out.
fn Model.commit(
  edit self,
  lead: TestClient,
  splits: Map<Text, List<Topic>> = Map(),
  marks: [Str] = [],
  shown: Notice = :nothing,
) {
  @commits += 1
  draft = send_document(lead, "R", @document()).text_at("id")
  var version = 1
  for id, parts in splits {
    numbers = parts.map(topic => @number_of(topic))
    version = correct_match(lead, draft, id, version, numbers.map(it => it[..])).int_at("version")
  }

  if not marks.is_empty() {
    version = set_marks(lead, draft, version, marks).int_at("version")
  }

  preview = lead.get("/imports/{draft}")
  expect preview.contains("front_text") == (shown is :front_text)
  expect preview.int_at("to_judge.size") == Int(shown is :title)
  if shown is :title {
    expect preview.int_at("to_judge.0.requirements.size") == preview.int_at("matches.size")
  }

  expect commit_import(lead, draft, version).status() == 200
}

fn Model.expect_same(self, client: TestClient) {
  for serial in 1..=@serial {
    id = "R-{serial}"
    beneath = @links.filter(link => link.upper == id).map(link => "{link.name} {@standing(link)}")
    expect standings(client, id).sorted() == beneath.sorted()
    reply = client.get("/requirements/{id}")
    expect reply.json_at("requirement.is_verified") == "{@is_verified(id)}"
    expect reply.json_at("requirement.is_deleted") == "{@deleted.has(id)}"
  }

  expect client.get("/requirements/R-{@serial + 1}").status() == 404
  to_do = @links.filter(link => @standing(link) is "doubtful" | "orphaned")
  expect work_of(client).sorted() == to_do.map(link => "{link.upper} {link.name}").sorted()
}

// The two ends of each link that's on the worklist.
fn work_of(client: TestClient) -> List<Text> {
  reply = client.get("/worklist")
  var lists: List<Text> = ["reviews", "orphans"]
  for at in 0..reply.int_at("tests.size") { lists.push("tests.{at}.links") }
  lists.flat_map(
    list => List.filled_by(
      reply.int_at("{list}.size"),
      at => "{reply.text_at("{list}.{at}.requirement")} {reply.text_at("{list}.{at}.name")}",
    )
  )
}

// Every run starts with a chain that's verified, which few random steps would build.
const opening: List<Step> = [
  :link(:pump, :design),
  :link(:pump, :requirement(:valve)),
  :link(:valve, :requirement(:probe)),
  :link(:probe, :test(:t1)),
  :run(:t1, true),
]

type Steps = List<Step> where it.size <= 25

fn expect_agreement(steps: [Step]) {
  with_server(() => {
    lead = signed_in("admin")
    _ = add_document(lead, "R")
    var model = Model {
      paragraphs: Topic.all.map(topic => Paragraph {
        topic,
        id: if topic is :lamp | :fan { none } else { "R-{Int(topic) + 1}" },
      }),
    }

    _ = publish(lead, "R", model.document())
    for step in opening { model.take_step(lead, step) }
    expect model.is_verified("R-1")

    for step in steps {
      model.take_step(lead, step)
      model.expect_same(lead)
    }
  })
}

test "the server agrees with a plain model" (steps: Steps) with scenarios {
  set_time_limit(120s)
  expect_agreement(steps)
}

test "server and model agree on a split of one or two links of a chain, even past a deleted one"
    with scenarios {
  set_time_limit(120s)
  (topic, also) =
    each((Topic.pump, Topic.valve), (:valve, :probe), (:probe, :pump), (:valve, :valve))
  opening_move: Step = each(Step.renumber, :revise(:valve, :delete_or_restore))
  expect_agreement([
    opening_move,
    :split(topic, also),
    :run(:t1, true),
    :link(:valve, :requirement(:probe)),
    :revise(:pump, :change_number),
  ])
}
