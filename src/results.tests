import server/scenarios
import ./scenes { add_link, add_result, publish, standings, with_two_documents }

test "a test's latest result is the one that counts, and all are kept" with scenarios {
  with_two_documents((emil, _) => {
    expect emil.get("/tests/T1").status() == 404
    expect add_link(emil, "CRS-1", "test/T1", 2).text_at("standing") == "not_run"
    expect add_result(emil, "T1", "passed", 2).status() == 201
    expect standings(emil, "CRS-1") == ["T1 sound"]
    _ = add_result(emil, "T1", "failed", 2)
    expect standings(emil, "CRS-1") == ["T1 failed"]

    expect add_result(emil, "T1", "passed", 1).text_at("error") == "stale_result"
    expect add_result(emil, "T1", "passed", 3).text_at("error") == "no_such_baseline"
    expect emil.get("/tests/T1").text_at("latest.outcome") == "failed"
    expect emil.get("/tests/T1/results").text_at("results.1.outcome") == "passed"
  })
}

test "only a run against the new wording clears a test's doubt" with scenarios {
  with_two_documents((emil, lena) => {
    for id in ["CRS-1", "CRS-2"] { _ = add_link(emil, id, "test/T1", 2) }
    _ = add_result(emil, "T1", "passed", 2)
    _ = publish(lena, "CRS", ["1 Close the valve in 50 s.", "2 Heat the probe."])
    expect standings(emil, "CRS-1") == ["T1 doubtful"] and standings(emil, "CRS-2") == ["T1 sound"]

    // Neither a run that began before the commit, nor linking the test again, is enough.
    _ = add_result(emil, "T1", "passed", 2)
    _ = lena.delete("/requirements/CRS-1/links/test/T1")
    expect add_link(emil, "CRS-1", "test/T1", 3).text_at("standing") == "doubtful"

    _ = add_result(emil, "T1", "passed", 3)
    expect standings(emil, "CRS-1") == ["T1 sound"]
  })
}

test "a test's results come in pages of 100, newest first" with scenarios {
  with_two_documents((emil, _) => {
    _ = add_result(emil, "T1", "failed", 2)
    for _ in 0..100 { _ = add_result(emil, "T1", "passed", 2) }

    first = emil.get("/tests/T1/results")
    expect first.int_at("results.size") == 100 and not first.contains("failed")
    last = emil.get("/tests/T1/results?from={first.text_at("next")}")
    expect last.int_at("results.size") == 1 and last.text_at("results.0.outcome") == "failed"
    expect not last.contains("next")
  })
}
