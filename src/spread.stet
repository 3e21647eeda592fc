// Follows doubt down the links.

// The requirements that are directly beneath each one.
pub type Hierarchy = Map<Text, List<Text>>

// Returns the sources and everything beneath them, each with the nearest source at or above it.
pub fn from_sources(sources: [Text], hierarchy: Hierarchy) -> Map<Text, Text> {
  var reached = Map<Text, Text>(), waiting = Deque<(Text, Text)>()
  for id in sources { waiting.push_back((id, id)) }

  while waiting.pop_front() is some((id, source)) {
    if reached.has(id) { continue }
    reached[id] = source
    for lower in hierarchy.get(id) else continue { waiting.push_back((lower, source)) }
  }

  reached
}
