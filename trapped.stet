// Finds the channel ends that are trapped inside one another.
//
// Each node of the graph is an end that's in flight and in no table. It has an edge for each copy
// of such an end in its inbox. `copies[node]` counts a node's copies in every inbox, so any that no
// edge accounts for is inside an end that some process holds.

import graph { Graph, UnionFind }
import ./descriptors { Slot }

// Marks each node that has a copy outside the graph, or inside a node that's marked. Graph's own
// searches would do, but they claim nothing about what they find.
internal fn receivable(holds: Graph, copies: [Size]) -> List<Bool> {
  require copies.size == holds.node_count
  proved require has_nodes(holds, copies.size)
  proved require every node, count in copies { count >= edges_into(holds, node) }
  claim covers_receivable(result, holds, copies)
  claim every node, is_marked in result {
    if is_marked { is_reached(holds, copies, node, copies.size) }
  }

  claim never panics

  var is_marked = held_outside(holds, copies), unvisited = List<Size>()
  for node in 0..copies.size {
    invariant every earlier in 0..node {
      if is_marked[earlier] { unvisited.has(earlier) }
    }

    if is_marked[node] { unvisited.push(node) }
  }

  // Each visit lengthens a path by at most one edge, and no node is visited twice.
  spec roots = is_marked
  for visits in 0..copies.size {
    invariant every n in 0..copies.size {
      if roots[n] { is_marked[n] }
    }

    invariant every n in 0..copies.size {
      if is_marked[n] { unvisited.has(n) or marks_contents(is_marked, holds, n) }
    }

    invariant visits + unvisited.size == is_marked.count(marked => marked)
    invariant every n in unvisited { is_marked.get(n) == true }
    invariant every n, marked in is_marked {
      if marked { is_reached(holds, copies, n, visits) }
    }

    node = unvisited.pop() else {
      prove every n, marked in is_marked {
        if marked { is_reached(holds, copies, n, copies.size) }
      } by {
        stays_reached(holds, copies, n, visits, copies.size)
      }

      break
    }

    // A path that was short enough before this visit still is.
    prove every n, marked in is_marked {
      if marked { is_reached(holds, copies, n, visits + 1) }
    } by {
      stays_reached(holds, copies, n, visits, visits + 1)
    }

    spec before = is_marked
    spec waiting = unvisited
    for edge in holds.first_edge(node)..holds.first_edge(node + 1) {
      invariant every n in 0..copies.size {
        if before[n] { is_marked[n] }
      }

      invariant every n in 0..copies.size {
        if waiting.has(n) or is_marked[n] != before[n] { unvisited.has(n) }
      }

      invariant every done in holds.first_edge(node)..edge {
        holds.targets.get(done) is some(inner) and is_marked.get(inner) == true
      }

      invariant visits + 1 + unvisited.size == is_marked.count(marked => marked)

      target = holds.targets[edge]
      if not is_marked[target] {
        is_marked[target] = true
        unvisited.push(target)
      }
    }
  }

  is_marked
}

fn held_outside(holds: Graph, copies: [Size]) -> List<Bool> {
  proved require has_nodes(holds, copies.size)
  proved require every node, count in copies { count >= edges_into(holds, node) }
  claim result.size == copies.size
  claim every node, count in copies { result[node] == (count > edges_into(holds, node)) }
  claim never panics

  var outside = copy copies
  for done, target in holds.targets {
    invariant every node, count in copies {
      outside[node] == count - holds.targets[..done].count(each => each == node)
    }

    outside[target] -= 1
  }

  outside.map(count => count > 0)
}

// Returns the `ends` of the nodes that aren't receivable. Those that an edge joins are in one
// group.
internal fn groups(holds: Graph, is_receivable: [Bool], ends: [Slot]) -> List<List<Slot>> {
  proved require has_nodes(holds, is_receivable.size) and ends.size == is_receivable.size
  claim every group in result {
    every end in group {
      any node in 0..ends.size { ends[node] == end and not is_receivable[node] }
    }
  }

  claim every node, is_kept in is_receivable { is_kept or is_grouped(result, ends[node]) }
  claim never panics

  if not is_receivable.has(false) { return [] }

  var sets = joined(holds, is_receivable), found = List<List<Slot>>()
  var group_of = List<u32?>.filled(is_receivable.size, none)
  for node, is_kept in is_receivable {
    invariant found.size <= node and every entry in group_of {
      if entry is some(group) { group < found.size }
    }

    if is_kept { continue }
    root = sets.find(node)
    if group_of[root] is some(group) {
      found[group].push(ends[node])
    } else {
      group_of[root] = u32(found.size)
      found.push([ends[node]])
    }
  }

  found
}

// Whatever holds a trapped end is trapped too, so this leaves each receivable node by itself.
fn joined(holds: Graph, is_receivable: [Bool]) -> UnionFind {
  proved require has_nodes(holds, is_receivable.size)
  claim never panics

  var sets = UnionFind.new()
  for node in 0..holds.node_count {
    for edge in holds.first_edge(node)..holds.first_edge(node + 1) {
      target = holds.targets[edge]
      if not is_receivable[target] { _ = sets.union(node, target) }
    }
  }

  sets
}

pub spec fn is_grouped(found: [List<Slot>], end: Slot) -> Bool {
  any group in found { group.has(end) }
}

// Whether a path of at most `depth` edges leads here from a node with a copy outside the graph.
pub spec fn is_reached(holds: Graph, copies: [Size], node: Int, depth: Int) -> Bool {
  decreases depth

  0 <= node < copies.size
    and (copies[node] > edges_into(holds, node)
      or (depth > 0 and any outer in 0..copies.size {
        has_edge(holds, outer, node) and is_reached(holds, copies, outer, depth - 1)
      }))
}

proof fn stays_reached(holds: Graph, copies: [Size], node: Int, depth: Int, deeper: Int) {
  require depth <= deeper
  claim if is_reached(holds, copies, node, depth) { is_reached(holds, copies, node, deeper) }
  decreases depth

  if depth > 0 {
    prove every outer in 0..copies.size {
      if is_reached(holds, copies, outer, depth - 1) {
        is_reached(holds, copies, outer, deeper - 1)
      }
    } by {
      stays_reached(holds, copies, outer, depth - 1, deeper - 1)
    }
  }
}

pub spec fn has_edge(holds: Graph, outer: Int, inner: Int) -> Bool {
  0 <= outer < holds.node_count
    and any edge in holds.first_edge(outer)..holds.first_edge(outer + 1) {
      edge < holds.targets.size and holds.targets[edge] == inner
    }
}

pub spec fn covers_receivable(is_marked: [Bool], holds: Graph, copies: [Size]) -> Bool {
  is_marked.size == copies.size
    and copies.size == holds.node_count
    and every node, count in copies {
      if is_marked[node] {
        marks_contents(is_marked, holds, node)
      } else {
        count <= edges_into(holds, node)
      }
    }
}

pub spec fn edges_into(holds: Graph, node: Int) -> Int { holds.targets.count(each => each == node) }

spec fn marks_contents(is_marked: [Bool], holds: Graph, node: Int) -> Bool {
  0 <= node < holds.node_count
    and every edge in holds.first_edge(node)..holds.first_edge(node + 1) {
      holds.targets.get(edge) is some(inner) and is_marked.get(inner) == true
    }
}

spec fn has_nodes(holds: Graph, count: Int) -> Bool {
  holds.node_count == count and every target in holds.targets { target < count }
}
