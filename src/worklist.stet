// The reviews and tests that have to be repeated.
import json { Json }
import server/http { Request, SignedIn }
import server/verbs { Verbs }
import ./budgets
import ./links { LinkView }
import ./state { database, Link, State }

pub fn add_routes(edit router: http.Router<Text>) {
  router.with(budgets.heavy, group => group.read("GET /worklist", show))
}

// A test is listed once, with the links for which its result is doubtful.
pub data Rerun { name: Text, links: List<LinkView> }

// `orphans` are the links that have a deleted requirement at one end.
pub data Worklist {
  baseline: Int,
  reviews: List<LinkView>,
  tests: List<Rerun>,
  orphans: List<LinkView>,
}

pub Worklist is Json

// What's still to be done because of the baseline `since` and those after it.
pub fn outstanding(state: State, since: Int) -> Worklist {
  var reviews = List<LinkView>(), orphans = List<LinkView>(), tests = Map<Text, List<LinkView>>()
  for row in state.links.all() {
    link = links.view(state, Link.of(row.key(), row.value()))
    if link.cause is not some(cause) or cause.baseline < since { continue }

    if link.standing is :orphaned {
      orphans.push(link)
    } else if link.kind is :test {
      tests.get_or_insert(link.name, []).push(link)
    } else {
      reviews.push(link)
    }
  }

  reruns = tests.map((name, doubted) => Rerun { name, links: doubted })
  Worklist { baseline: state.baseline, reviews, tests: reruns, orphans }
}

data Wanted is http.Query { since: Int = 0 }

fn show(_: SignedIn<Text>, request: Request, wanted: Wanted) -> Worklist {
  database.read(request, state => outstanding(state, wanted.since))
}
