// Works out which requirements are verified. This is never stored, so it can't be out of date.
import graph
import ./evidence { Standing }
import ./state { State }

// Which of these requirements, and of those beneath them, are verified.
pub fn verified_among(state: State, ids: [Text]) -> Set<Text> {
  order = bottom_up(state, ids)
  positions = Map.of_pairs(List.filled_by(order.size, at => (order[at], Size(at))))
  verdicts = judge(order.map(id => node_for(state, id, positions)))

  var verified = Set<Text>()
  for at, id in order {
    if verdicts[at] { verified.add(id) }
  }

  verified
}

// These requirements and those beneath them, each after all that are beneath it.
fn bottom_up(state: State, ids: [Text]) -> List<Text> {
  all = graph.reachable(ids, id => state.requirements_beneath(id)).keys()
  edges = all.flat_map(id => state.requirements_beneath(id).map(lower => (id, lower)))
  :sorted(order) =
    graph.dependency_order(all, edges) else panic("a link that makes a cycle is refused")
  order
}

// A requirement: the standing of each link beneath it, and where its lower requirements are.
pub data Node { standings: List<Standing>, lower: List<Size>, has_test: Bool }

fn node_for(state: State, id: Str, positions: Map<Text, Size>) -> Node {
  upper = state.requirement(id)
  links = state.links_beneath(id)
  Node {
    standings: links.map(link => evidence.standing(upper, state.support(link))),
    lower: links
      .filter(link => link.kind is :requirement)
      .map(link => positions.get(link.name) else panic("all that's beneath has a position")),
    has_test: links.any(link => link.kind is :test),
  }
}

spec fn is_due(node: Node, verdicts: [Bool]) -> Bool {
  (node.has_test or node.lower.size > 0)
    and (every standing in node.standings { standing is :sound })
    and every lower in node.lower { verdicts.get(lower) == true }
}

// Returns whether each node is verified.
fn judge(nodes: [Node]) -> List<Bool> {
  require every at, node in nodes {
    every lower in node.lower { lower < at }
  }

  claim result.size == nodes.size
  claim every at, node in nodes { result[at] == is_due(node, result) }

  var verdicts = List<Bool>()
  for node in nodes {
    verdicts.push(
      (node.has_test or not node.lower.is_empty())
        and node.standings.all(standing => standing is :sound)
        and node.lower.all(at => verdicts[at])
    )
  }

  verdicts
}

// However far down a path of links goes from a verified requirement, the one at its end is
// verified, and has no link that's doubtful and no test that hasn't passed.
pub proof fn verified_all_the_way_down(nodes: [Node], path: [Size]) {
  require every at, node in nodes {
    every lower in node.lower { lower < at }
  }

  require path.size > 0, every at in path { at < nodes.size }
  require every step in 1..path.size { nodes[path[step - 1]].lower.has(path[step]) }
  claim if judge(nodes)[path[0]] {
    judge(nodes)[path[path.size - 1]]
      and every standing in nodes[path[path.size - 1]].standings { standing is :sound }
  }

  if path.size > 1 { verified_all_the_way_down(nodes, path[..path.size - 1]) }
}
