// Follows doubt down the links.

// The requirements that are directly beneath each one.
pub type Hierarchy = Map<Text, List<Text>>

// Returns the sources and everything beneath them, each with the nearest source at or above it.
pub fn from_sources(sources: [Text], hierarchy: Hierarchy) -> Map<Text, Text> {
  claim every id in sources { result.has(id) }
  claim every id: Text {
    if result.has(id) { has_all_beneath(result, id, hierarchy) }
  }

  claim if sources.is_empty() { result.is_empty() }

  var reached = Map<Text, Text>()
  for id in sources { reached[id] = id }

  var waiting = reached.keys(), done = 0
  while done < waiting.size {
    invariant every id in sources { reached.has(id) }
    invariant every id: Text { reached.has(id) == waiting.has(id) }
    invariant every at in 0..done { has_all_beneath(reached, waiting[at], hierarchy) }

    upper = waiting[done]
    source = reached[upper]
    for lower in hierarchy.get(upper) else [] {
      if not reached.has(lower) {
        reached[lower] = source
        waiting.push(lower)
      }
    }

    done += 1
  }

  reached
}

spec fn has_all_beneath(reached: Map<Text, Text>, id: Text, hierarchy: Hierarchy) -> Bool {
  if hierarchy.get(id) is some(beneath) {
    every lower in beneath { reached.has(lower) }
  } else {
    true
  }
}
