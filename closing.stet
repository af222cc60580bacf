// Giving up references, and releasing whatever loses its last one.

part of objects

// Gives up a reference that was in a table.
internal fn Objects.close(
  edit self,
  slot: Slot,
  edit senders: Processes,
  edit released: Released<F>,
) {
  proved require @entries_counted(slot) > 0
  proved require @counts_every_copy() and @charges_exactly(senders)
  claim every other: Slot {
    @entries_counted(other) == (old self).entries_counted(other) - Int(other == slot)
  }

  claim @keeps_loose_copies(old self) and @keeps_survivors(old self)
  claim @refunds_exactly(senders, old self, old senders)
  claim @adds_to_report(released, old self, old released)
  claim never panics

  // drop_entry would do the same, but this is the common case, and it's quicker here.
  if @at(slot).references() > 1 { return @drop_spare_entry(slot) }

  var unread = List<Inbox>()
  @drop_entry(slot, edit unread, edit released)
  if not unread.is_empty() { @discard(unread, edit senders, edit released) }
}

// Gives up each reference in the table of a process that has exited.
internal fn Objects.close_table(edit self, open: Table, edit senders: Processes) -> Released<F> {
  proved require every slot: Slot { @entries_counted(slot) >= open.entries_for(slot) }
  proved require @counts_every_copy() and @charges_exactly(senders)
  claim every slot: Slot {
    @entries_counted(slot) == (old self).entries_counted(slot) - open.entries_for(slot)
  }

  claim @keeps_loose_copies(old self) and @keeps_survivors(old self)
  claim @refunds_exactly(senders, old self, old senders)
  claim @has_reported([result], old self)
  claim never panics

  var released = Released<F> {}
  slots = open.slots()
  for done, slot in slots {
    invariant @keeps_loose_copies(old self) and @keeps_survivors(old self)
    invariant @refunds_exactly(senders, old self, old senders)
    invariant every other: Slot {
      @entries_counted(other) == (old self).entries_counted(other) - slots[..done].count_of(other)
    }

    @close(slot, edit senders, edit released)
  }

  released
}

// Throws away messages that nobody can receive. That may release channels with more such messages,
// as deeply as a process cared to nest them, so this mustn't recurse.
fn Objects.discard(
  edit self,
  take unread: List<Inbox>,
  edit senders: Processes,
  edit released: Released<F>,
) {
  proved require every slot: Slot { @loose_copies(slot) >= copies_in(unread, slot) }
  proved require every pid: Pid { @overcharge(senders, unread, pid) >= 0 }
  claim @keeps_entries(old self) and @keeps_survivors(old self)
  claim senders.only_refunds(old senders) and @sends_nothing(old self)
  claim every slot: Slot {
    @loose_copies(slot) == (old self).loose_copies(slot) - copies_in(old unread, slot)
  }

  claim every pid: Pid {
    @overcharge(senders, [], pid) == (old self).overcharge(old senders, old unread, pid)
  }

  claim @adds_to_report(released, old self, old released)
  claim never panics

  // Each pass takes an inbox, and only adds one by releasing its end. So this many are enough.
  passes = @count() + unread.size
  for done in 0..passes {
    invariant @open_count() + unread.size <= passes - done
    invariant @keeps_entries(old self) and @keeps_survivors(old self)
    invariant @adds_to_report(released, old self, old released)
    invariant senders.only_refunds(old senders) and @sends_nothing(old self)
    invariant every slot: Slot {
      @loose_copies(slot) - copies_in(unread, slot)
        == (old self).loose_copies(slot) - copies_in(old unread, slot)
    }

    invariant every pid: Pid {
      @overcharge(senders, unread, pid) == (old self).overcharge(old senders, old unread, pid)
    }

    discarded = unread.pop() else break
    refund_all(discarded, edit senders)
    @drop_cargo(discarded, edit unread, edit released)
  }
}

fn refund_all(discarded: Inbox, edit senders: Processes) {
  spec messages = discarded.messages.items()
  proved require every pid: Pid {
    if senders.is_running(pid) { senders.charged(pid) >= descriptors_from(messages, pid) }
  }

  claim senders.only_refunds(old senders)
  claim every pid: Pid {
    if (old senders).is_running(pid) {
      senders.charged(pid) == (old senders).charged(pid) - descriptors_from(messages, pid)
    }
  }

  claim never panics

  for done, message in discarded.messages {
    invariant senders.only_refunds(old senders)
    invariant every pid: Pid {
      if (old senders).is_running(pid) {
        senders.charged(pid) == (old senders).charged(pid) - descriptors_from(messages[..done], pid)
      }
    }

    senders.refund(message.sender, message.descriptor_count)
  }
}

// Gives up each copy in a discarded inbox.
fn Objects.drop_cargo(
  edit self,
  discarded: Inbox,
  edit unread: List<Inbox>,
  edit released: Released<F>,
) {
  spec cargo = discarded.cargo.items()
  proved require every slot: Slot {
    @loose_copies(slot) >= copies_in(unread, slot) + copies_of(cargo, slot)
  }

  claim @keeps_entries(old self) and @keeps_survivors(old self)
  claim @sets_aside(unread, old self, old unread, dropped: cargo)
  claim @adds_to_report(released, old self, old released)
  claim @open_count() + unread.size <= (old self).open_count() + old unread.size
  claim never panics

  for done, reference in discarded.cargo {
    invariant @keeps_entries(old self) and @keeps_survivors(old self)
    invariant @sets_aside(unread, old self, old unread, dropped: cargo[..done])

    @land(reference.slot)
    @drop_entry(reference.slot, edit unread, edit released)
  }
}

// Releases the object if that was its last reference. If it's an end with descriptors inside it,
// its inbox is then left in `unread`, to be discarded.
fn Objects.drop_entry(edit self, slot: Slot, edit unread: List<Inbox>, edit released: Released<F>) {
  proved require @entries_counted(slot) > 0
  claim every other: Slot {
    @entries_counted(other) == (old self).entries_counted(other) - Int(other == slot)
  }

  claim @keeps_survivors(old self)
  claim @sets_aside(unread, old self, old unread, dropped: [])
  claim @adds_to_report(released, old self, old released)
  claim @open_count() + unread.size <= (old self).open_count() + old unread.size
  claim never panics

  if not @is_end(slot) { return @close_file(slot, edit released) }
  if @at(slot).references() > 1 { return @drop_spare_entry(slot) }

  if not @end(slot).inbox.cargo.is_empty() { unread.push(@seize(slot)) }
  released.channels.push(@remove(slot).id)
}

// Gives up a table entry for a file, and releases the file if that was its last reference.
fn Objects.close_file(edit self, slot: Slot, edit released: Released<F>) {
  proved require @entries_counted(slot) > 0 and not @has_end(slot)
  claim every other: Slot {
    @entries_counted(other) == (old self).entries_counted(other) - Int(other == slot)
  }

  claim @keeps_loose_copies(old self)
    and @keeps_inboxes(old self)
    and @only_releases_files(old self)
  claim @adds_to_report(released, old self, old released)
  claim never panics

  if @at(slot).references() > 1 { return @drop_spare_entry(slot) }

  Object { body, .. } = @remove(slot)
  :file(file) = take body else panic("the slot holds a file")
  released.files.push(file)
}

// Gives up a table entry that isn't the object's last reference.
inline fn Objects.drop_spare_entry(edit self, slot: Slot) {
  proved require @entries_counted(slot) > 0 and @entries_counted(slot) + @copies_counted(slot) > 1
  claim every other: Slot {
    @entries_counted(other) == (old self).entries_counted(other) - Int(other == slot)
  }

  claim @keeps_loose_copies(old self) and @keeps_objects(old self) and @keeps_inboxes(old self)
  claim never panics

  edit object = object_in(edit @slots, slot)
  object.table_entries -= 1
  if object.table_entries == 0 and object.body is :end(_) {
    object.adrift_at = u32(@adrift.size)
    @adrift.push(slot)
  }
}

// Takes out an object whose only reference is a table entry, and hangs up on its peer.
inline fn Objects.remove(edit self, slot: Slot) -> Object<F> {
  proved require @entries_counted(slot) == 1 and @copies_counted(slot) == 0
  proved require @cargo(slot).is_empty()
  claim every other: Slot {
    @entries_counted(other) == (old self).entries_counted(other) - Int(other == slot)
  }

  claim @keeps_survivors(old self) and @keeps_loose_copies(old self) and @keeps_sent(old self)
  claim every file: F {
    @files_like(file)
      == (old self).files_like(file) - Int(result.body is :file(gone) and identical(gone, file))
  }

  claim every id: ObjectId {
    @ends_named(id) == (old self).ends_named(id) - Int(result.body is :end(_) and result.id == id)
  }

  claim @open_count() == (old self).open_count() - 1
  claim never panics

  object = @slots[slot].take() else panic("an object is released once")
  @vacant.push(slot)
  if object.body is :end(end) and end.peer is some(peer) { end_in(edit @slots, peer).peer = none }
  object
}
