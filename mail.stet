// Putting a message and its descriptors in an end's inbox, and taking them out.

part of objects

// The descriptors of a message that didn't fit, in the order that they were sent, and what closing
// them released.
pub data Truncation<F: Owned> { closed: List<ObjectId> = [], released: Released<F> = Released {} }

// Queues a message at an end, with a new copy of each attached descriptor from the sender's table.
// If the message is a loan, the copies are borrowed under it.
internal fn Objects.post(
  edit self,
  end: Slot,
  take message: Message,
  open: Table,
  attached: [Fd],
  loan: Loan?,
) {
  spec earlier = (old self).cargo(end)

  proved require @has_end(end) and message.descriptor_count == attached.size
  proved require every fd in attached {
    open.reference(fd) is some(own) and @id(own.slot) is not none
  }

  proved require bytes_in(@messages(end)) + message.bytes.size <= max_size
  claim @keeps_entries(old self) and @keeps_loose_copies(old self) and @keeps_objects(old self)
  claim @keeps_other_inboxes(end, old self)
  claim @messages(end) == (old self).messages(end) + [message]
  claim earlier.is_prefix_of(@cargo(end)) and @cargo(end).size == earlier.size + attached.size
  claim every i, fd in attached {
    open.reference(fd)?.mailed(loan) == @cargo(end)[earlier.size + i]
  }

  claim every pid: Pid {
    @sent_by(pid) == (old self).sent_by(pid) + descriptors_from([message], pid)
  }

  claim never panics except [out_of_numbers]

  for done, fd in attached {
    invariant @keeps_entries(old self)
      and @keeps_loose_copies(old self)
      and @keeps_objects(old self)
    invariant earlier.is_prefix_of(@cargo(end)) and @cargo(end).size == earlier.size + done

    // The copies go in the order that they were attached.
    invariant every i in 0..done {
      open.reference(attached[i])?.mailed(loan) == @cargo(end)[earlier.size + i]
    }

    own = open.reference(fd) else panic("each descriptor was checked")
    @load(end, own.mailed(loan))
  }

  @enqueue(end, message)
}

fn Objects.enqueue(edit self, end: Slot, take message: Message) {
  proved require @has_end(end) and message.descriptor_count <= @spare_cargo(end)
  proved require bytes_in(@messages(end)) + message.bytes.size <= max_size
  claim @keeps_entries(old self) and @keeps_loose_copies(old self) and @keeps_objects(old self)
  claim @keeps_other_inboxes(end, old self) and @cargo(end) == (old self).cargo(end)
  claim @messages(end) == (old self).messages(end) + [message]
  claim every pid: Pid {
    @sent_by(pid) == (old self).sent_by(pid) + descriptors_from([message], pid)
  }

  claim never panics

  @inbox(end).push(message)
}

// Takes an end's oldest message. The caller has to deliver or truncate each of its descriptors.
internal fn Objects.dequeue(edit self, end: Slot) -> Message? {
  spec waiting = (old self).messages(end)
  proved require @has_end(end)

  claim @keeps_entries(old self) and @keeps_loose_copies(old self) and @keeps_objects(old self)
  claim @keeps_other_inboxes(end, old self) and @cargo(end) == (old self).cargo(end)
  claim result == waiting.first() and @messages(end) == waiting[min(1, waiting.size)..]
  claim @spare_cargo(end) == (old self).spare_cargo(end) + (result?.descriptor_count else 0)
  claim every pid: Pid {
    @sent_by(pid)
      == (old self).sent_by(pid)
        - if result is some(taken) { descriptors_from([taken], pid) } else { 0 }
  }

  claim never panics

  @inbox(end).pop()
}

// Installs the next descriptors in an end's cargo in the receiver's table.
internal fn Objects.deliver(
  edit self,
  end: Slot,
  count: Size,
  edit receivers: Processes,
  pid: Pid,
) -> List<Fd> {
  spec cargo = (old self).cargo(end)

  proved require count <= @spare_cargo(end) and count <= receivers.room(pid)
  proved require @counts_every_copy()
  claim @keeps_loose_copies(old self) and @keeps_objects(old self) and @keeps_sent(old self)
  claim @keeps_other_inboxes(end, old self) and @has_unloaded(end, count, old self)
  claim result.size == count and receivers.room(pid) == (old receivers).room(pid) - count
  claim every i, fd in result { receivers.reference(pid, fd) == cargo.get(i) }
  claim every fd: Fd {
    result.count_of(fd)
      == Int((old receivers).entry(pid, fd) is none and receivers.entry(pid, fd) is not none)
  }

  claim receivers.only_installs_in(pid, old receivers)
    and receivers.keeps_all_but_tables(old receivers)
  claim receivers.only_gains(cargo, old receivers)
  claim @counts_new_entries(receivers, old self, old receivers)
  claim never panics

  var installed = List<Fd>()
  for done in 0..count {
    invariant installed.size == done and receivers.room(pid) == (old receivers).room(pid) - done

    invariant receivers.only_installs_in(pid, old receivers)
    invariant @has_unloaded(end, done, old self)

    // Each install takes a free number, so it leaves the earlier ones alone.
    invariant every i, fd in installed { receivers.reference(pid, fd) == cargo.get(i) }

    installed.push(receivers.install(pid, @unload(end)))
  }

  installed
}

// Closes the next descriptors in an end's cargo.
internal fn Objects.truncate(
  edit self,
  end: Slot,
  count: Size,
  edit senders: Processes,
) -> Truncation<F> {
  spec cargo = (old self).cargo(end)

  proved require @entries_counted(end) > 0 and count <= @spare_cargo(end)
  proved require @counts_every_copy() and @charges_exactly(senders)
  claim @keeps_entries(old self) and @keeps_loose_copies(old self)
  claim @refunds_exactly(senders, old self, old senders)
  claim @keeps_other_survivors(end, old self) and @has_unloaded(end, count, old self)
  claim result.closed.size == count
  claim every i, id in result.closed {
    cargo.get(i) is some(closed) and (old self).id(closed.slot) == id
  }

  claim @has_reported([result.released], old self)

  // It makes no new reference and no new end, so the rules for loans still hold.
  claim senders.keeps_tables(old senders) and @adds_no_cargo(old self)
  claim never panics

  var truncation = Truncation<F> {}
  for done in 0..count {
    invariant @keeps_entries(old self) and @keeps_loose_copies(old self)
    invariant @refunds_exactly(senders, old self, old senders)
    invariant @keeps_other_survivors(end, old self) and @has_unloaded(end, done, old self)
    invariant truncation.closed.size == done and @has_reported([truncation.released], old self)
    invariant every i, id in truncation.closed {
      cargo.get(i) is some(closed) and (old self).id(closed.slot) == id
    }

    slot = @unload(end).slot
    prove @id(slot) is not none
    truncation.closed.push(@get(slot).id)
    @close(slot, edit senders, edit truncation.released)
  }

  truncation
}
