import server/scenarios { TestClient }
import ./scenes { add_link, add_result, is_verified, publish, with_two_documents }

// CRS-1 has a design and both of SW's requirements beneath it, and each of those has a test.
fn verify_all(engineer: TestClient) {
  for lower in ["design/D1", "requirement/SW-1", "requirement/SW-2"] {
    _ = add_link(engineer, "CRS-1", lower, 2)
  }

  for n in 1..=2 { _ = add_link(engineer, "SW-{n}", "test/T{n}", 2) }
  _ = add_result(engineer, "T1", "passed", 2)
  expect is_verified(engineer, "SW-1") and not is_verified(engineer, "CRS-1")
  _ = add_result(engineer, "T2", "passed", 2)
  expect is_verified(engineer, "CRS-1")
}

test "a requirement with no test or requirement beneath it isn't verified" with scenarios {
  with_two_documents((emil, _) => {
    expect not is_verified(emil, "CRS-1")
    _ = add_link(emil, "CRS-1", "design/D1", 2)
    expect not is_verified(emil, "CRS-1")
  })
}

test "one failed test unverifies everything above it" with scenarios {
  with_two_documents((emil, _) => {
    verify_all(emil)
    expect emil.get("/documents/CRS/requirements").json_at("requirements.0.is_verified") == "true"
    _ = add_result(emil, "T2", "failed", 2)
    expect is_verified(emil, "SW-1") and not is_verified(emil, "CRS-1")
  })
}

test "deleting a failed requirement doesn't verify the one above, until a lead unlinks it"
    with scenarios {
  with_two_documents((emil, lena) => {
    verify_all(emil)
    _ = add_result(emil, "T2", "failed", 2)
    _ = publish(lena, "SW", ["1 Poll the speed every 5 ms."])
    expect not is_verified(emil, "CRS-1")
    _ = lena.delete("/requirements/CRS-1/links/requirement/SW-2")
    expect is_verified(emil, "CRS-1")
  })
}

test "renumbering keeps a requirement verified, and a change takes every review and test to mend"
    with scenarios {
  with_two_documents((emil, lena) => {
    verify_all(emil)
    _ = publish(lena, "CRS", ["3.1 Close the valve in 50 ms."])
    expect is_verified(emil, "CRS-1")

    _ = publish(lena, "CRS", ["3.1 Close the valve in 45 ms."])
    for name in ["T1", "T2"] { _ = add_result(emil, name, "passed", 4) }
    for lower in ["requirement/SW-1", "requirement/SW-2", "design/D1"] {
      expect not is_verified(emil, "CRS-1")
      _ = add_link(emil, "CRS-1", lower, 4)
    }

    expect is_verified(emil, "CRS-1")
  })
}
