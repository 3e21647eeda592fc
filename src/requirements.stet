// The routes that show requirements.
import error
import json { Json }
import server/http { Request, SignedIn }
import server/verbs { Verbs }
import ./budgets
import ./links { LinkView }
import ./requirement { Requirement }
import ./state { database, State }
import ./verification

pub fn add_routes(edit router: http.Router<Text>) {
  router.with(budgets.heavy, group => {
    group.read("GET /documents/:code/requirements", list)
    group.read("GET /requirements/:id", show)
  })
}

// A deleted requirement has the number and text that it had last.
data Summary is Json {
  id: Text,
  number: Text,
  text: Text,
  is_verified: Bool,
  changed_in: Int,
  is_deleted: Bool,
  split_from: Text?,
  split_into: List<Text>,
}

fn summary(state: State, id: Str, row: Requirement, verified: Set<Text>) -> Summary {
  paragraph = state.paragraph(row.place)
  Summary {
    id,
    number: paragraph.number,
    text: paragraph.text,
    is_verified: verified.has(id),
    changed_in: row.changed_in,
    is_deleted: row.is_deleted,
    split_from: row.split_from,
    split_into: row.split_into,
  }
}

data Listing is Json { baseline: Int, requirements: List<Summary> }

fn list(_: SignedIn<Text>, request: Request, code: Str) -> Listing {
  database.read(request, state => {
    document = error.found(state.documents.get(code))
    ids = state.ids_in(document.import_id).filter_map(id => id)
    verified = verification.verified_among(state, ids)
    requirements = ids.map(id => summary(state, id, state.requirement(id), verified))
    Listing { baseline: state.baseline, requirements }
  })
}

data Detail is Json {
  baseline: Int,
  requirement: Summary,
  above: List<LinkView>,
  beneath: List<LinkView>,
}

fn show(_: SignedIn<Text>, request: Request, id: Str) -> Detail {
  database.read(request, state => {
    row = error.found(state.requirements.get(id))
    Detail {
      baseline: state.baseline,
      requirement: summary(state, id, row, verification.verified_among(state, [id])),
      above: state.links_above(:requirement, id).map(link => links.view(state, link)),
      beneath: state.links_beneath(id).map(link => links.view(state, link)),
    }
  })
}
