// Compares the server with a plain model, which keeps doubt as a flag on each link and knows
// nothing of baselines or matching.
import server/scenarios { TestClient }
import ./scenes { add_document, add_link, add_result, publish, signed_in, standings, with_server }

type Topic = pump | valve | probe | igniter
type TestName = t1 | t2
type Lower = design | requirement(Topic) | test(TestName)
type Edit = change_number | change_unit | negate | delete_or_restore

type Step =
  | link(Topic, Lower)
  | unlink(Topic, Lower)
  | run(TestName, passes: Bool)
  | renumber
  | rename_title
  | change_title_unit
  | revise(Topic, Edit)

// `id` is none while the topic is out of the document.
data Paragraph {
  topic: Topic,
  id: Text?,
  limit: Int = 1,
  is_in_ms: Bool = true,
  is_negated: Bool = false,
}

data Link { upper: Text, kind: Text, name: Text, is_doubtful: Bool = false }

type Model {
  paragraphs: List<Paragraph>,
  links: List<Link> = [],
  passes: Map<Text, Bool> = Map(),
  // The requirements that have been added or put in doubt since each test last ran.
  unsettled: Map<Text, Set<Text>> = Map(),
  deleted: Set<Text> = Set(),
  serial: Int = 5,
  commits: Int = 1,
  is_title_renamed: Bool = false,
  is_title_in_psi: Bool = true,
}

fn Model.document(self) -> List<Text> {
  name = if @is_title_renamed { "Fuel control" } else { "Fuel" }
  var lines: List<Text> = ["{@commits} {name} ({if @is_title_in_psi { "psi" } else { "kPa" }})"]
  for it in @paragraphs.filter(it => it.id is not none) {
    verb = if it.is_negated { "shall not" } else { "shall" }
    unit = if it.is_in_ms { "ms" } else { "s" }
    lines.push("{@commits}.{lines.size} The {it.topic} {verb} act in {it.limit} {unit}.")
  }

  lines + ["{@commits}.{lines.size} This paragraph stays."]
}

fn Model.id_of(self, topic: Topic) -> Text? {
  try @paragraphs.first_where(it => it.topic == topic)?.id
}

fn Model.link_for(self, topic: Topic, lower: Lower) -> Link? {
  upper = try @id_of(topic)
  match lower {
    :design => Link { upper, kind: "design", name: "d" }
    :requirement(other) => Link { upper, kind: "requirement", name: try @id_of(other) }
    :test(name) => Link { upper, kind: "test", name: name.name }
  }
}

fn Model.at_or_beneath(self, id: Str) -> List<Text> {
  lower = @links.filter(link => link.upper == id and link.kind == "requirement")
  [copy id] + lower.flat_map(link => @at_or_beneath(link.name))
}

fn Model.cast_doubt(edit self, id: Str) {
  doubted = @at_or_beneath(id)
  for name in TestName.all { @unsettled.get_or_insert(name.name, Set()).extend(doubted) }
  for edit link in @links {
    if doubted.has(link.upper) or link.name == id { link.is_doubtful = true }
  }
}

fn Model.revise(edit self, topic: Topic, change: Edit) {
  at = @paragraphs.find_where(it => it.topic == topic) else panic("every topic is listed")
  var it = @paragraphs[at]
  match change {
    :change_number => it.limit += 1
    :change_unit => it.is_in_ms = not it.is_in_ms
    :negate => it.is_negated = not it.is_negated
    :delete_or_restore => if it.id is some(id) {
      @cast_doubt(id)
      @deleted.add(id)
      it.id = none
    } else {
      @serial += 1
      it.id = "R-{@serial}"
    }
  }

  if it.id is some(id) { @cast_doubt(id) }
  @paragraphs[at] = it
}

fn Model.standing(self, link: Link) -> Str {
  if @deleted.has(link.upper) or @deleted.has(link.name) { return "orphaned" }
  if link.kind != "test" {
    return if link.is_doubtful { "doubtful" } else { "sound" }
  }

  passed = @passes.get(link.name) else return "not_run"
  if @unsettled.get(link.name)?.has(link.upper) == true { return "doubtful" }
  if passed { "sound" } else { "failed" }
}

fn Model.is_verified(self, id: Str) -> Bool {
  beneath = @links.filter(link => link.upper == id)
  beneath.any(link => link.kind != "design")
    and beneath.all(link => @standing(link) == "sound")
    and beneath.all(link => link.kind != "requirement" or @is_verified(link.name))
}

// Returns whether there was such a link.
fn Model.unlink(edit self, link: Link) -> Bool {
  count = @links.size
  @links.retain(it => it.upper != link.upper or it.name != link.name)
  @links.size < count
}

fn Model.take_step(edit self, lead: TestClient, step: Step) {
  match step {
    :link(topic, lower) => {
      link = @link_for(topic, lower) else return
      status = add_link(lead, link.upper, "{link.kind}/{link.name}", @commits).status()
      if @at_or_beneath(link.name).has(link.upper) {
        expect status == 409
      } else {
        expect status == if @unlink(link) { 200 } else { 201 }
        @links.push(link)
      }
    }
    :unlink(topic, lower) => {
      link = @link_for(topic, lower) else return
      status = lead.delete("/requirements/{link.upper}/links/{link.kind}/{link.name}").status()
      expect status == if @unlink(link) { 204 } else { 404 }
    }
    :run(name, passes) => {
      expect add_result(lead, name.name, if passes { "passed" } else { "failed" }, @commits)
          .status()
        == 201
      @passes[name.name] = passes
      @unsettled[name.name] = Set()
    }
    :renumber => {
      @paragraphs.push(@paragraphs.remove(0))
      @commit(lead)
    }
    :rename_title => {
      @is_title_renamed = not @is_title_renamed
      @commit(lead)
    }
    :change_title_unit => {
      @is_title_in_psi = not @is_title_in_psi
      for id in @paragraphs.filter_map(it => it.id) { @cast_doubt(id) }
      @commit(lead)
    }
    :revise(topic, change) => {
      @revise(topic, change)
      @commit(lead)
    }
  }
}

fn Model.commit(edit self, lead: TestClient) {
  @commits += 1
  _ = publish(lead, "R", @document())
}

fn Model.expect_same(self, client: TestClient) {
  for serial in 1..=@serial {
    id = "R-{serial}"
    beneath = @links.filter(link => link.upper == id).map(link => "{link.name} {@standing(link)}")
    expect standings(client, id).sorted() == beneath.sorted()
    reply = client.get("/requirements/{id}")
    expect reply.json_at("requirement.is_verified") == "{@is_verified(id)}"
    expect reply.json_at("requirement.is_deleted") == "{@deleted.has(id)}"
  }
}

// Every run starts with a chain that's verified, which few random steps would build.
const opening: List<Step> = [
  :link(:pump, :design),
  :link(:pump, :requirement(:valve)),
  :link(:valve, :requirement(:probe)),
  :link(:probe, :test(:t1)),
  :run(:t1, true),
]

type Steps = List<Step> where it.size <= 25

test "the server agrees with a plain model" (steps: Steps) with scenarios {
  set_time_limit(120s)
  with_server(() => {
    lead = signed_in("admin")
    _ = add_document(lead, "R")
    var model = Model {
      paragraphs: Topic.all.map(topic => Paragraph { topic, id: "R-{Int(topic) + 1}" }),
    }

    _ = publish(lead, "R", model.document())
    for step in opening { model.take_step(lead, step) }
    expect model.is_verified("R-1")

    for step in steps {
      model.take_step(lead, step)
      model.expect_same(lead)
    }
  })
}
