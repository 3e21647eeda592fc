// The routes that link a requirement to what's beneath it, and that review those links.
import error
import graph
import json { Json }
import server/http { Request, Response, SignedIn }
import server/verbs { Verbs }
import ./access { Lead }
import ./budgets
import ./evidence { Standing }
import ./requirement { Doubt }
import ./state { database, Link, LinkKey, LinkKind, Name, Review, Stamp, State }

pub fn add_routes(edit router: http.Router<Text>) {
  router.with(
    budgets.heavy,
    group => group.write("PUT /requirements/:id/links/:kind/:name", review),
  )
  router.write("DELETE /requirements/:id/links/:kind/:name", unlink)
}

pub data LinkView is Json {
  requirement: Text,
  kind: LinkKind,
  name: Text,
  standing: Standing,
  cause: Doubt?,
  reviewed: Stamp,
  reviewed_against: Int,
}

pub fn view(state: State, link: Link) -> LinkView {
  (upper, support) = (state.requirement(link.upper), state.support(link))
  standing = evidence.standing(upper, support)
  LinkView {
    requirement: link.upper,
    kind: link.kind,
    name: link.name,
    standing,
    cause: if standing is :doubtful | :orphaned { evidence.doubt_on(upper, support) } else { none },
    reviewed: link.review.stamp,
    reviewed_against: link.review.baseline,
  }
}

// Evidence about a future baseline would outlast the changes that are still to come.
pub fn check_baseline(state: State, baseline: Int) {
  if not (0 <= baseline <= state.baseline) {
    fail error.new(422, "The latest baseline is {state.baseline}.", code: "no_such_baseline")
  }
}

// The baseline that the reviewer was reading.
data Reading is Json { baseline: Int }

// Making a link and reviewing it are the same statement: that it holds at this baseline.
fn review(
  caller: SignedIn<Text>,
  request: Request,
  id: Str,
  kind: LinkKind,
  name: Name,
  reading: Reading,
) -> Response {
  database.write(request, caller, (state, tx) => {
    upper = error.found(state.requirements.get(id))
    link = Link {
      upper: id,
      kind,
      name,
      review: Review { baseline: reading.baseline, stamp: Stamp.of(tx) },
    }

    check_baseline(state, reading.baseline)
    is_new = not state.links.has(link.key())
    if is_new and kind is :requirement { check_can_go_beneath(state, id, name) }

    support = state.support(link)
    if evidence.standing(upper, support) is :orphaned {
      fail error.conflict("A deleted requirement can't be linked or reviewed.", code: "deleted")
    }

    since = evidence.doubt_on(upper, support).baseline
    if reading.baseline < since {
      fail error.conflict(
        "Something changed in baseline {since}. Review that.",
        code: "stale_review",
      )
    }

    state.links.put(link.key(), link.review)
    http.json_of(if is_new { 201 } else { 200 }, view(state, link))
  })
}

fn check_can_go_beneath(state: State, upper: Str, lower: Str) {
  if not state.requirements.has(lower) { fail error.not_found() }
  starts: List<Text> = [lower]
  if graph.reachable(starts, id => state.requirements_beneath(id)).has(upper) {
    fail error.conflict("That would put a requirement beneath itself.", code: "cycle")
  }
}

// This is for leads, since dropping a link that's in the way can make a requirement verified.
fn unlink(caller: Lead, request: Request, id: Str, kind: LinkKind, name: Name) -> Response {
  database.write(request, caller, (state, _) => {
    key: LinkKey = (id, kind.name, name)
    if not state.links.has(key) { fail error.not_found() }
    state.links.remove(key)
    http.empty(204)
  })
}
