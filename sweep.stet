// The sweep, which releases the channel ends that reference counts alone never would.

part of objects

// Whether a process holds the object, or could get it by receiving through at most `depth` ends.
pub spec fn Objects.can_be_received(self, slot: Slot, depth: Int) -> Bool {
  decreases depth

  @entries_counted(slot) > 0
    or (depth > 0 and any holder: Slot {
      carries(@cargo(holder), slot) and @can_be_received(holder, depth - 1)
    })
}

// Releases each group of ends that no process could receive, in the order of their oldest ends.
internal fn Objects.sweep(edit self, edit senders: Processes) -> List<Released<F>> {
  proved require @counts_every_copy() and @has_no_spare_cargo()
  proved require @charges_exactly(senders)
  claim @keeps_entries(old self)
    and @keeps_loose_copies(old self)
    and @has_reported(result, old self)
  claim @refunds_exactly(senders, old self, old senders) and @has_no_spare_cargo()
  claim every slot: Slot, depth: Int {
    if (old self).can_be_received(slot, depth) { @is_intact(slot, old self) }
  } by {
    survives(old self, self, slot, depth)
  }

  claim every slot: Slot {
    if @id(slot) is not none { (old self).can_be_received(slot, old @adrift.size + 2) }
  } by {
    is_receivable_if_left(old self, self, slot, old @adrift.size + 1)
  }

  claim never panics except [out_of_numbers]

  // Every reference to a group's ends is in their own inboxes, so discarding those releases them.
  // All the inboxes are taken first, so no end is looked up once it may have been released.
  seized = @seize_groups(@abandoned_groups())
  prove every holder: Slot {
    @cargo(holder).is_empty() or (old self).can_be_received(holder, old @adrift.size + 1)
  }

  @discard_groups(seized, edit senders)
}

fn Objects.discard_groups(
  edit self,
  take seized: List<List<Inbox>>,
  edit senders: Processes,
) -> List<Released<F>> {
  spec groups = old seized
  proved require every slot: Slot {
    @loose_copies(slot) == groups.sum(unread => copies_in(unread, slot))
  }

  proved require every pid: Pid {
    if senders.is_running(pid) {
      @overcharge(senders, [], pid) == groups.sum(unread => sent_in(unread, pid))
    }
  }

  claim @keeps_entries(old self) and @keeps_survivors(old self) and @has_reported(result, old self)
  claim @has_discarded(groups, senders, old self, old senders)
  claim never panics

  var reports = List<Released<F>>()
  reports.reserve(seized.size)
  for done, unread in take seized {
    invariant @keeps_entries(old self) and @keeps_survivors(old self)
    invariant @has_reported(reports, old self)
    invariant @has_discarded(groups[..done], senders, old self, old senders)

    var released = Released<F> {}
    @discard(unread, edit senders, edit released)
    reports.push(released)
  }

  reports
}

fn Objects.seize_groups(edit self, take abandoned: List<List<Slot>>) -> List<List<Inbox>> {
  spec groups = old abandoned

  proved require every ends in groups {
    every end in ends { @has_end(end) }
  }

  claim @keeps_entries(old self) and @keeps_objects(old self) and @has_seized(result, old self)
  claim every slot: Slot {
    if any group in groups { group.has(slot) } {
      @is_emptied(slot)
    } else {
      @has_same_inbox(slot, old self)
    }
  }

  claim never panics

  var seized = List<List<Inbox>>()
  seized.reserve(abandoned.size)
  for done, ends in take abandoned {
    invariant @keeps_entries(old self)
      and @keeps_objects(old self)
      and @has_seized(seized, old self)

    // Just the ends in the groups so far have been emptied.
    invariant every slot: Slot {
      if any group in groups[..done] { group.has(slot) } {
        @is_emptied(slot)
      } else {
        @has_same_inbox(slot, old self)
      }
    }

    seized.push(@seize_group(ends))
  }

  seized
}

fn Objects.seize_group(edit self, ends: [Slot]) -> List<Inbox> {
  proved require every end in ends { @has_end(end) }
  claim @keeps_entries(old self) and @keeps_objects(old self)
  claim @sets_aside(result, old self, [], dropped: [])
  claim every slot: Slot {
    if ends.has(slot) { @is_emptied(slot) } else { @has_same_inbox(slot, old self) }
  }

  claim never panics

  var unread = List<Inbox>()
  unread.reserve(ends.size)
  for done, end in ends {
    invariant @sets_aside(unread, old self, [], dropped: [])
    invariant every slot: Slot {
      if ends[..done].has(slot) { @is_emptied(slot) } else { @has_same_inbox(slot, old self) }
    }

    unread.push(@seize(end))
  }

  unread
}

fn Objects.abandoned_groups(self) -> List<List<Slot>> {
  proved require @counts_every_copy()
  claim every group in result {
    every end in group {
      @has_end(end) and every depth: Int { not @can_be_received(end, depth) }
    }
  }

  claim every end in @adrift {
    @can_be_received(end, @adrift.size + 1) or any group in result { group.has(end) }
  }

  claim never panics except [out_of_numbers]

  holds = @adrift_graph()
  prove every end in @adrift { @has_end(end) }
  copies = @adrift.map(end => @at(end).in_flight)
  is_receivable = trapped.receivable(holds, copies)
  prove every node: Int, depth: Int {
    if 0 <= node < @adrift.size and @can_be_received(@adrift[node], depth) { is_receivable[node] }
  } by {
    is_marked_if_receivable(self, holds, copies, is_receivable, node, depth)
  }

  prove every node, end in @adrift {
    if is_receivable[node] { @can_be_received(end, @adrift.size + 1) }
  } by {
    is_receivable_if_reached(self, holds, copies, node, @adrift.size)
  }

  var groups = trapped.groups(holds, is_receivable, @adrift)
  prove every node, end in @adrift {
    is_receivable[node] or any group in groups { group.has(end) }
  }

  prove every ends in groups {
    every end in ends { @has_end(end) }
  }

  groups.sort_by_int(ends => @oldest_id(ends))
  groups
}

// A node for each end that's adrift, with an edge for each copy of such an end inside it.
fn Objects.adrift_graph(self) -> Graph {
  proved require @counts_every_copy()
  claim @is_drawn(result, @adrift.size)
  claim never panics except [out_of_numbers]

  if graph.Count.of(@adrift.size) is none { out_of_numbers("ends in flight") }
  var holds = Graph.new()
  for done, end in @adrift {
    invariant @is_drawn(holds, done) and holds.first_edge(done) == holds.targets.size

    prove @has_end(end)
    spec before = holds
    for loaded, reference in @inbox(end).cargo {
      invariant holds.node_count == done
        and every node in 0..=done { holds.first_edge(node) == before.first_edge(node) }
      invariant before.targets.is_prefix_of(holds.targets)
      invariant every node, inner in @adrift {
        trapped.edges_into(holds, node)
          == trapped.edges_into(before, node) + copies_of(@cargo(end)[..loaded], inner)
      }

      invariant every node, inner in @adrift {
        if carries(@cargo(end)[..loaded], inner) {
          any edge in before.targets.size..holds.targets.size { holds.targets[edge] == node }
        }
      }

      invariant every edge in before.targets.size..holds.targets.size {
        @adrift.get(holds.targets[edge]) is some(inner) and carries(@cargo(end), inner)
      }

      proof cargo_is_counted(self, end, reference.slot)
      if @at(reference.slot).adrift_at is some(node) { holds.add(node) }
    }

    holds.end_node()
  }

  holds
}

fn Objects.oldest_id(self, slots: [Slot]) -> Int {
  var oldest = @next_id
  for slot in slots { oldest = min(oldest, @at(slot).id) }
  Int(oldest)
}

spec fn Objects.is_emptied(self, slot: Slot) -> Bool {
  @cargo(slot).is_empty() and @messages(slot).is_empty()
}

// Just what's in these inboxes has left the ends, and it's all still counted.
spec fn Objects.has_seized(self, groups: [List<Inbox>], before: Objects<F>) -> Bool {
  (every slot: Slot {
    @loose_copies(slot) == before.loose_copies(slot) + groups.sum(unread => copies_in(unread, slot))
  })
    and @sends_nothing(before)
    and every pid: Pid {
      @sent_by(pid) == before.sent_by(pid) - groups.sum(unread => sent_in(unread, pid))
    }
}

// What's in these inboxes has come off the counts, and off its senders' charges.
spec fn Objects.has_discarded(
  self,
  groups: [List<Inbox>],
  senders: Processes,
  before: Objects<F>,
  earlier: Processes,
) -> Bool {
  senders.only_refunds(earlier)
    and @sends_nothing(before)
    and (every slot: Slot {
      @loose_copies(slot)
        == before.loose_copies(slot) - groups.sum(unread => copies_in(unread, slot))
    })
    and every pid: Pid {
      if earlier.is_running(pid) {
        @overcharge(senders, [], pid)
          == before.overcharge(earlier, [], pid) - groups.sum(unread => sent_in(unread, pid))
      }
    }
}
