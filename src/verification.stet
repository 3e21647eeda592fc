// Works out which requirements are verified. This is never stored, so it can't be out of date.
import graph
import ./evidence { Standing }
import ./state { Link, LinkKey, LinkKind, State }

// Whether the stored link's evidence is from the baseline that last put it in doubt, or a later
// one.
spec fn is_up_to_date(state: State, key: LinkKey) -> Bool {
  state.requirements.row(key.0) is some(upper)
    and not upper.is_deleted
    and state.links.row(key) is some(review)
    and if key.1 == LinkKind.test.name {
      any serial: Int {
        state.is_latest(key.2, serial)
          and state.results.row((key.2, serial))?.run is some(run)
          and run.outcome is :passed
          and run.baseline >= upper.doubt.baseline
      }
    } else {
      review.baseline >= upper.doubt.baseline
        and (key.1 != LinkKind.requirement.name
          or (state.requirements.row(key.2) is some(lower)
            and not lower.is_deleted
            and review.baseline >= lower.changed_in))
    }
}

// Which of these requirements, and of those beneath them, are verified.
pub fn verified_among(state: State, ids: [Text]) -> Set<Text> {
  // No stored link beneath a verified requirement is in doubt, has failed, or leads to one that
  // isn't verified.
  claim every key: LinkKey {
    if result.has(key.0) and state.links.row(key) is not none {
      is_up_to_date(state, key) and (key.1 != LinkKind.requirement.name or result.has(key.2))
    }
  }

  order = bottom_up(state, ids)
  positions = positions_in(order)
  nodes = order.map(id => node_for(state, id, positions))
  verdicts = judge(nodes)
  prove every at, id in order {
    if verdicts[at] {
      every key: LinkKey {
        if key.0 == id and state.links.row(key) is not none {
          is_up_to_date(state, key)
            and (key.1 != LinkKind.requirement.name
              or (positions.get(key.2) is some(lower)
                and verdicts.get(lower) == true
                and order.get(lower) == key.2))
        }
      }
    }
  }

  var verified = Set<Text>()
  for at, id in order {
    invariant every done in 0..at {
      if verdicts[done] { verified.has(order[done]) }
    }

    if verdicts[at] { verified.add(id) }
  }

  verified
}

// These requirements and those beneath them, each after all that are beneath it.
fn bottom_up(state: State, ids: [Text]) -> List<Text> {
  all = graph.reachable(ids, id => state.requirements_beneath(id)).keys()
  edges = all.flat_map(id => state.requirements_beneath(id).map(lower => (id, lower)))
  :sorted(order) =
    graph.dependency_order(all, edges) else panic("a link that makes a cycle is refused")
  order
}

fn positions_in(order: [Text]) -> Map<Text, Size> {
  claim every id, at in result { order.get(at) == id }

  var positions = Map<Text, Size>()
  for at, id in order { positions[id] = at }
  positions
}

// A requirement: the standing of each link beneath it, and where its lower requirements are.
pub data Node { standings: List<Standing>, lower: List<Size>, has_test: Bool }

// Whether the node leaves out none of the requirement's stored links.
spec fn Node.stands_for(self, state: State, id: Text, positions: Map<Text, Size>) -> Bool {
  every key: LinkKey {
    if key.0 == id and state.links.row(key) is not none {
      (is_up_to_date(state, key) or any standing in @standings { standing is not :sound })
        and (key.1 != LinkKind.requirement.name
          or (positions.get(key.2) is some(at) and @lower.has(at)))
    }
  }
}

fn node_for(state: State, id: Str, positions: Map<Text, Size>) -> Node {
  claim result.stands_for(state, id, positions)

  links = state.links_beneath(id)
  standings = links.map(link => standing_of(state, link))

  lower = links
    .filter(link => link.kind is :requirement)
    .map(link => positions.get(link.name) else panic("all that's beneath has a position"))

  Node { standings, lower, has_test: links.any(link => link.kind is :test) }
}

fn standing_of(state: State, link: Link) -> Standing {
  claim if result is :sound and state.links.row(link.key()) == link.review {
    is_up_to_date(state, link.key())
  }

  evidence.standing(state.requirement(link.upper), state.support(link))
}

spec fn is_due(node: Node, verdicts: [Bool]) -> Bool {
  (node.has_test or node.lower.size > 0)
    and (every standing in node.standings { standing is :sound })
    and every lower in node.lower { verdicts.get(lower) == true }
}

// Returns whether each node is verified.
fn judge(nodes: [Node]) -> List<Bool> {
  require every at, node in nodes {
    every lower in node.lower { lower < at }
  }

  claim result.size == nodes.size
  claim every at, node in nodes { result[at] == is_due(node, result) }

  var verdicts = List<Bool>()
  for node in nodes {
    verdicts.push(
      (node.has_test or not node.lower.is_empty())
        and node.standings.all(standing => standing is :sound)
        and node.lower.all(at => verdicts[at])
    )
  }

  verdicts
}

// However far down a path of links goes from a verified requirement, the one at its end is
// verified, and has no link that's doubtful and no test that hasn't passed.
pub proof fn verified_all_the_way_down(nodes: [Node], path: [Size]) {
  require every at, node in nodes {
    every lower in node.lower { lower < at }
  }

  require path.size > 0, every at in path { at < nodes.size }
  require every step in 1..path.size { nodes[path[step - 1]].lower.has(path[step]) }
  claim if judge(nodes)[path[0]] {
    judge(nodes)[path[path.size - 1]]
      and every standing in nodes[path[path.size - 1]].standings { standing is :sound }
  }

  if path.size > 1 { verified_all_the_way_down(nodes, path[..path.size - 1]) }
}
