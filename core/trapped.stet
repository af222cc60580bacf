// Finds the channel ends that are trapped inside one another.
//
// Each node of the graph is an end that's in flight and in no table. It has an edge for each copy
// of such an end in its inbox. `copies[node]` counts a node's copies in every inbox, so any that no
// edge accounts for is inside an end that some process holds.

import graph { Graph }

// Returns the nodes that no process could ever receive. Those that an edge joins are in one group.
pub fn groups(holds: Graph, take copies: List<Size>) -> List<List<u32>> {
  is_receivable = receivable(holds, copies)
  if not is_receivable.has(false) { return [] }

  // Whatever holds a trapped end is trapped too, so this leaves each receivable node by itself.
  components =
    holds.filter_edges((_, edge) => not is_receivable[edge.target]).connected_components()
  var found = List<List<u32>>()
  for component in 0..components.count {
    members = components.members(component)
    if not is_receivable[members[0]] { found.push(members) }
  }

  found
}

// A node can be received if it has a copy outside the graph, or inside a node that can be received.
fn receivable(holds: Graph, take copies: List<Size>) -> List<Bool> {
  var outside = take copies
  for target in holds.targets { outside[target] -= 1 }
  holds.descendants(outside.map(count => count > 0))
}
