// The routes for test results. A test is known by its name alone, and its latest result is the one
// that counts.
import error
import json { Json }
import server/http { Created, Reply, Request, Response, SignedIn }
import server/verbs { Verbs }
import ./evidence { Outcome, Run }
import ./links { LinkView }
import ./state { database, Name, Stamp, TestResult }

pub fn add_routes(edit router: http.Router<Text>) {
  router.write("POST /tests/:name/results", record)
  router.read("GET /tests/:name/results", list)
  router.read("GET /tests/:name", show)
}

data ResultView is Json { outcome: Outcome, baseline: Int, recorded: Stamp }

fn view(row: TestResult) -> ResultView {
  ResultView { outcome: row.run.outcome, baseline: row.run.baseline, recorded: row.stamp }
}

// A result from before a change is accepted, since it may still count for other requirements.
fn record(caller: SignedIn<Text>, request: Request, name: Name, run: Run) -> Response {
  database.write(request, caller, (state, tx) => {
    links.check_baseline(state, run.baseline)
    if state.latest_result(name) is some(latest) and run.baseline < latest.run.baseline {
      fail error.conflict(
        "There's a result for baseline {latest.run.baseline} already.",
        code: "stale_result",
      )
    }

    row = TestResult { run, stamp: Stamp.of(tx) }
    state.results.insert((name, state.results.count_under(name)), row)
    Created(view(row)).respond()
  })
}

data Wanted is http.Query { from: Text = "" }
data Results is Json { results: List<ResultView>, next: Text? }

fn list(_: SignedIn<Text>, request: Request, name: Name, wanted: Wanted) -> Results {
  database.read(request, state => {
    page = state.results.all().under(name).reversed().page(wanted.from, 100, (_, row) => view(row))
    Results { results: page.items, next: page.next }
  })
}

data TestView is Json { name: Text, latest: ResultView?, above: List<LinkView> }

fn show(_: SignedIn<Text>, request: Request, name: Name) -> TestView {
  database.read(request, state => {
    latest = state.latest_result(name).map(row => view(row))
    above = state.links_above(:test, name).map(link => links.view(state, link))
    if latest is none and above.is_empty() { fail error.not_found() }
    TestView { name, latest, above }
  })
}
