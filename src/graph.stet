// Finds all that can be reached in a graph, whose nodes are positions in its list of edges.

pub spec fn has_edge(edges: [List<Int>], from: Int, to: Int) -> Bool {
  0 <= from < edges.size and edges[from].has(to)
}

pub fn add_edges(edit edges: List<List<Int>>, sources: [Int], target: Int) {
  claim edges.size == (old edges).size
  claim every source in sources { has_edge(edges, source, target) }
  claim every from, targets in old edges {
    every to in targets { has_edge(edges, from, to) }
  }

  for source in sources { edges[source].push(target) }
}

pub fn reachable(edges: [List<Int>], starts: [Int]) -> Set<Int> {
  claim every start in starts { result.has(start) }
  claim every from, targets in edges {
    if result.has(from) {
      every target in targets { result.has(target) }
    }
  }

  var found = Set<Int>(), pending = copy starts
  while pending.pop() is some(node) {
    invariant every start in starts { found.has(start) or pending.has(start) }
    invariant every from, targets in edges {
      if found.has(from) {
        every target in targets { found.has(target) or pending.has(target) }
      }
    }

    if found.has(node) { continue }
    found.add(node)
    pending.extend(edges[node])
  }

  found
}

expect reachable([[1], [2, 0], [], [0]], [1]) == Set.of([0, 1, 2])
