// Finds the channel ends that are trapped inside one another.
//
// Each node of the graph is an end that's in flight and in no table. It has an edge for each copy
// of such an end in its inbox. `copies[node]` counts a node's copies in every inbox, so any that no
// edge accounts for is inside an end that some process holds.

import graph { Graph }

// Marks each node that has a copy outside the graph, or inside a node that's marked. Graph's own
// searches would do, but they claim nothing about what they find.
pub fn receivable(holds: Graph, copies: [Size]) -> List<Bool> {
  require copies.size == holds.node_count
  claim covers_receivable(result, holds, copies)

  var is_marked = held_outside(holds, copies), unvisited = List<Size>()
  for node in 0..copies.size {
    invariant every earlier in 0..node {
      if is_marked[earlier] { unvisited.has(earlier) }
    }

    if is_marked[node] { unvisited.push(node) }
  }

  spec roots = is_marked
  while unvisited.pop() is some(node) {
    invariant every n in 0..copies.size {
      if roots[n] { is_marked[n] }
    }

    invariant every n in 0..copies.size {
      if is_marked[n] { unvisited.has(n) or marks_contents(is_marked, holds, n) }
    }

    spec before = is_marked
    spec waiting = unvisited
    for edge in holds.first_edge(node)..holds.first_edge(node + 1) {
      invariant every n in 0..copies.size {
        if before[n] { is_marked[n] }
      }

      invariant every n in 0..copies.size {
        if waiting.has(n) or is_marked[n] != before[n] { unvisited.has(n) }
      }

      invariant every done in holds.first_edge(node)..edge {
        holds.targets.get(done) is some(inner) and is_marked.get(inner) == true
      }

      target = holds.targets[edge]
      if not is_marked[target] {
        is_marked[target] = true
        unvisited.push(target)
      }
    }
  }

  is_marked
}

fn held_outside(holds: Graph, copies: [Size]) -> List<Bool> {
  claim result.size == copies.size
  claim every node, count in copies { result[node] == (count > edges_into(holds, node)) }

  var outside = copy copies
  for done, target in holds.targets {
    invariant every node, count in copies {
      outside[node] == count - holds.targets[..done].count(each => each == node)
    }

    outside[target] -= 1
  }

  outside.map(count => count > 0)
}

// Returns the nodes that aren't receivable. Those that an edge joins are in one group.
pub fn groups(holds: Graph, is_receivable: [Bool]) -> List<List<u32>> {
  claim every group in result {
    every node in group { is_receivable.get(node) == false }
  }

  if not is_receivable.has(false) { return [] }

  // Whatever holds a trapped end is trapped too, so this leaves each receivable node by itself.
  components =
    holds.filter_edges((_, edge) => not is_receivable[edge.target]).connected_components()
  var found = List<List<u32>>()
  for component in 0..components.count {
    members = components.members(component).filter(node => not is_receivable[node])
    if not members.is_empty() { found.push(members) }
  }

  found
}

pub spec fn covers_receivable(is_marked: [Bool], holds: Graph, copies: [Size]) -> Bool {
  is_marked.size == copies.size
    and copies.size == holds.node_count
    and every node, count in copies {
      if is_marked[node] {
        marks_contents(is_marked, holds, node)
      } else {
        count <= edges_into(holds, node)
      }
    }
}

pub spec fn edges_into(holds: Graph, node: Int) -> Int { holds.targets.count(each => each == node) }

spec fn marks_contents(is_marked: [Bool], holds: Graph, node: Int) -> Bool {
  0 <= node < holds.node_count
    and every edge in holds.first_edge(node)..holds.first_edge(node + 1) {
      holds.targets.get(edge) is some(inner) and is_marked.get(inner) == true
    }
}
