// Why the sweep can't release an end that some process could receive. None of this is compiled.

part of objects

// The graph shows what's inside each of the first `count` ends that are adrift.
spec fn Objects.is_drawn(self, holds: Graph, count: Int) -> Bool {
  holds.node_count == count
    and count <= @adrift.size
    and (every target in holds.targets { target < @adrift.size })
    and every node, inner in @adrift {
      trapped.edges_into(holds, node) == @adrift[..count].sum(end => copies_of(@cargo(end), inner))
        and every outer in 0..count {
          carries(@cargo(@adrift[outer]), inner) == has_edge(holds, outer, node)
        }
    }
}

// No object that could be received has had its inbox emptied.
spec fn Objects.spares_receivable(self, before: Objects<F>) -> Bool {
  every slot: Slot, depth: Int {
    if before.can_be_received(slot, depth) and @id(slot) is not none {
      @has_same_inbox(slot, before)
    }
  }
}

// An end's holder is either adrift, and so marked with an edge to it, or has a copy that no edge
// accounts for.
proof fn is_marked_if_receivable<F: Owned>(
  all: Objects<F>,
  holds: Graph,
  copies: [Size],
  is_marked: [Bool],
  node: Int,
  depth: Int,
) {
  require all.is_drawn(holds, all.adrift.size)
    and trapped.covers_receivable(is_marked, holds, copies)
  require every position, end in all.adrift { copies[position] == all.copies_waiting(end) }
  claim if 0 <= node < all.adrift.size and all.can_be_received(all.adrift[node], depth) {
    is_marked[node]
  }

  decreases depth

  if 0 <= node < all.adrift.size and depth > 0 {
    spec inner = all.adrift[node]
    prove every holder: Slot {
      if carries(all.cargo(holder), inner) and all.can_be_received(holder, depth - 1) {
        is_marked[node]
      }
    } by {
      if all.position_adrift(holder) is some(outer) {
        is_marked_if_receivable(all, holds, copies, is_marked, outer, depth - 1)

        // The search marked the holder, and followed this edge from it.
        prove has_edge(holds, outer, node)
      } else {
        some_ends_hold_no_more(all, all.adrift + [holder], inner)

        // The holder's copy is counted but has no edge, so the search started from this node.
        prove copies[node] > trapped.edges_into(holds, node)
      }
    }
  }
}

proof fn some_ends_hold_no_more<F: Owned>(all: Objects<F>, ends: [Slot], inner: Slot) {
  require has_no_repeats(ends)
  claim ends.sum(end => copies_of(all.cargo(end), inner)) <= all.copies_waiting(inner)

  spec counts = all.slots.map(held => copies_of(cargo_of(held), inner))
  picked_sum(counts, ends)
}

proof fn picked_sum(counts: [Int], picks: [Slot]) {
  require has_no_repeats(picks) and every count in counts { count >= 0 }
  claim picks.sum(pick => counts.get(pick) else 0) <= counts.sum()
  decreases picks.size

  if picks.last() is some(last) {
    spec others = if last < counts.size { counts.with_item_at(last, 0) } else { counts }
    spec earlier = picks[..picks.size - 1]
    picked_sum(others, earlier)
  }
}

spec fn has_no_repeats(slots: [Slot]) -> Bool {
  every j in 0..slots.size {
    every i in 0..j { slots[i] != slots[j] }
  }
}

// An end's holder survives with its cargo, so the end still has a reference.
proof fn survives<F: Owned>(before: Objects<F>, after: Objects<F>, slot: Slot, depth: Int) {
  require after.keeps_entries(before)
    and after.counts_every_copy()
    and after.spares_receivable(before)
  require depth <= Int.max_value()
  claim if before.can_be_received(slot, depth) { after.id(slot) is not none }
  decreases depth

  if depth > 0 {
    prove every holder: Slot {
      if carries(before.cargo(holder), slot) and before.can_be_received(holder, depth - 1) {
        after.id(slot) is not none
      }
    } by {
      survives(before, after, holder, depth - 1)
      outlasts_its_holder(before, after, holder, slot, depth - 1)
    }
  }
}

// The holder's copy is still waiting, so it's still counted, and only an open object has a count.
proof fn outlasts_its_holder<F: Owned>(
  before: Objects<F>,
  after: Objects<F>,
  holder: Slot,
  slot: Slot,
  depth: Int,
) {
  require after.counts_every_copy() and after.spares_receivable(before)
  require before.can_be_received(holder, depth) and after.id(holder) is not none
  require carries(before.cargo(holder), slot) and 0 <= depth <= Int.max_value()
  claim after.id(slot) is not none

  cargo_is_counted(after, holder, slot)
}

// The search starts from ends that are inside one that a process holds, and each edge is a copy.
proof fn is_receivable_if_reached<F: Owned>(
  all: Objects<F>,
  holds: Graph,
  copies: [Size],
  node: Int,
  depth: Int,
) {
  require all.is_drawn(holds, all.adrift.size) and copies.size == all.adrift.size and depth >= 0
  require every position, end in all.adrift { copies[position] == all.copies_waiting(end) }
  require 0 <= node < copies.size and trapped.is_reached(holds, copies, node, depth)
  claim all.can_be_received(all.adrift[node], depth + 1)
  decreases depth

  spec inner = all.adrift[node]
  if copies[node] > trapped.edges_into(holds, node) {
    is_inside_a_held_end(all, inner)
  } else {
    prove every outer in 0..copies.size {
      if has_edge(holds, outer, node) and trapped.is_reached(holds, copies, outer, depth - 1) {
        all.can_be_received(inner, depth + 1)
      }
    } by {
      is_receivable_if_reached(all, holds, copies, outer, depth - 1)
    }
  }
}

proof fn is_inside_a_held_end<F: Owned>(all: Objects<F>, inner: Slot) {
  require all.adrift.sum(end => copies_of(all.cargo(end), inner)) < all.copies_waiting(inner)
  claim any holder: Slot {
    carries(all.cargo(holder), inner) and all.entries_counted(holder) > 0
  }

  another_end_holds(all, all.adrift, inner)
}

proof fn another_end_holds<F: Owned>(all: Objects<F>, ends: [Slot], inner: Slot) {
  require has_no_repeats(ends)
  require ends.sum(end => copies_of(all.cargo(end), inner)) < all.copies_waiting(inner)
  claim any holder: Slot { carries(all.cargo(holder), inner) and not ends.has(holder) }

  spec counts = all.slots.map(held => copies_of(cargo_of(held), inner))
  picked_sum_is_whole(counts, ends)
}

proof fn picked_sum_is_whole(counts: [Int], picks: [Slot]) {
  require has_no_repeats(picks)
  claim picks.sum(pick => counts.get(pick) else 0) >= counts.sum() or any at in 0..counts.size {
    counts[at] > 0 and every pick in picks { pick != at }
  }

  decreases picks.size

  if picks.last() is some(last) {
    spec others = if last < counts.size { counts.with_item_at(last, 0) } else { counts }
    spec earlier = picks[..picks.size - 1]
    picked_sum_is_whole(others, earlier)
  }
}

// What's left is in a table, or else inside an end that wasn't emptied, and so could be received.
proof fn is_receivable_if_left<F: Owned>(
  before: Objects<F>,
  after: Objects<F>,
  slot: Slot,
  depth: Size,
) {
  require after.keeps_entries(before) and after.counts_every_copy() and after.id(slot) is not none
  require every holder: Slot {
    after.cargo(holder).is_empty()
      or (before.can_be_received(holder, depth) and after.cargo(holder) == before.cargo(holder))
  }

  claim before.can_be_received(slot, depth + 1)

  if after.entries_counted(slot) == 0 {
    // It has a reference, so that's a copy, and some end holds it.
    another_end_holds(after, [], slot)
  }
}
