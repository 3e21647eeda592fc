const diamond: Hierarchy<Text> =
  Map.of_pairs([("a", ["b", "c"]), ("b", ["d"]), ("c", ["d"]), ("e", ["c"])])

expect from_sources([], diamond).is_empty()
expect from_sources(["b"], diamond) == Map.of_pairs([("b", "b"), ("d", "b")])

expect from_sources(["a", "c"], diamond)
  == Map.of_pairs([("a", "a"), ("b", "a"), ("c", "c"), ("d", "c")])
