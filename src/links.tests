import tasks
import server/scenarios
import ./scenes { add_link, publish, standings, with_two_documents }

test "a link needs a review after its requirement changes, but not after it's renumbered"
    with scenarios {
  with_two_documents((emil, lena) => {
    expect add_link(emil, "CRS-1", "design/D1", 2).status() == 201
    _ = publish(lena, "CRS", ["5 Heat the probe.", "6 Close the valve in 50 ms."])
    expect standings(emil, "CRS-1") == ["D1 sound"]

    _ = publish(lena, "CRS", ["5 Heat the probe.", "6 Close the valve in 40 ms."])
    expect standings(emil, "CRS-1") == ["D1 doubtful"]
    expect emil.get("/requirements/CRS-1").json_at("beneath.0.cause")
      == `{"baseline":4,"source":"CRS-1"}`

    expect add_link(emil, "CRS-1", "design/D1", 3).text_at("error") == "stale_review"
    expect add_link(emil, "CRS-1", "design/D1", 5).text_at("error") == "no_such_baseline"
    expect add_link(emil, "CRS-1", "design/D1", 4).status() == 200
    expect standings(emil, "CRS-1") == ["D1 sound"]
  })
}

test "a link between requirements is doubtful when the lower one changes, and orphaned when it goes"
    with scenarios {
  with_two_documents((emil, lena) => {
    _ = add_link(emil, "CRS-1", "requirement/SW-1", 2)
    expect emil.get("/requirements/SW-1").text_at("above.0.requirement") == "CRS-1"
    _ = publish(lena, "SW", ["1 Never poll the speed every 5 ms.", "2 Drive the solenoid."])
    expect standings(emil, "CRS-1") == ["SW-1 doubtful"]

    _ = publish(lena, "SW", ["2 Drive the solenoid."])
    expect standings(emil, "CRS-1") == ["SW-1 orphaned"]
    expect add_link(emil, "CRS-1", "requirement/SW-1", 4).text_at("error") == "deleted"
    expect emil.delete("/requirements/CRS-1/links/requirement/SW-1").status() == 403
    expect lena.delete("/requirements/CRS-1/links/requirement/SW-1").status() == 204
    expect standings(emil, "CRS-1") == []
  })
}

test "a requirement can't be beneath itself, even if two people link at once" with scenarios {
  with_two_documents((emil, _) => {
    expect add_link(emil, "CRS-1", "requirement/CRS-1", 2).text_at("error") == "cycle"
    expect add_link(emil, "CRS-1", "requirement/SW-9", 2).status() == 404
    _ = add_link(emil, "CRS-1", "requirement/SW-1", 2)
    links = [("SW-1", "requirement/SW-2"), ("SW-2", "requirement/CRS-1")]
    statuses = simulate(
      only: [],
      () => tasks.map_index(2, at => add_link(emil, links[at].0, links[at].1, 2).status()),
    )
    expect statuses.sorted() == [201, 409]
  })
}
