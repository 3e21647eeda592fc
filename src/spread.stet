// Follows doubt downward: along the links, or from a lead-in to the paragraphs that complete it.

// What's directly beneath each item.
pub type Hierarchy<K> = Map<K, List<K>>

// Returns the sources and everything beneath them, each with the nearest source at or above it.
pub fn from_sources<K: Key + Copy + Owned>(sources: [K], hierarchy: Hierarchy<K>) -> Map<K, K> {
  claim every id in sources { result.has(id) }
  claim every id: K {
    if result.has(id) { has_all_beneath(result, id, hierarchy) }
  }

  // Nothing else is found.
  claim every id, source in result {
    sources.has(source) and (id == source or is_beneath_any(result, id, hierarchy))
  }

  var reached = Map<K, K>()
  for id in sources { reached[id] = id }

  var waiting = reached.keys(), done = 0
  while done < waiting.size {
    invariant every id in sources { reached.has(id) }
    invariant every id: K { reached.has(id) == waiting.has(id) }
    invariant every at in 0..done { has_all_beneath(reached, waiting[at], hierarchy) }
    invariant every id, source in reached {
      sources.has(source) and (id == source or is_beneath_any(reached, id, hierarchy))
    }

    spec current = waiting[done]
    upper = waiting[done]
    source = reached[upper]
    beneath = hierarchy.get(upper) else []
    for rank, lower in beneath {
      invariant done < waiting.size and waiting[done] == current and reached.has(current)
      invariant every id in sources { reached.has(id) }
      invariant every id: K { reached.has(id) == waiting.has(id) }
      invariant every at in 0..done { has_all_beneath(reached, waiting[at], hierarchy) }
      invariant every at in 0..rank { reached.has(beneath[at]) }

      if not reached.has(lower) {
        reached[lower] = source
        waiting.push(lower)
      }
    }

    done += 1
  }

  reached
}

spec fn has_all_beneath<K: Key + Copy + Owned>(
  reached: Map<K, K>,
  id: K,
  hierarchy: Hierarchy<K>,
) -> Bool {
  if hierarchy.get(id) is some(beneath) {
    every lower in beneath { reached.has(lower) }
  } else {
    true
  }
}

spec fn is_beneath_any<K: Key + Copy + Owned>(
  reached: Map<K, K>,
  id: K,
  hierarchy: Hierarchy<K>,
) -> Bool {
  any upper, beneath in hierarchy { reached.has(upper) and beneath.has(id) }
}
