// The terms that the Kernel's claims are written in. None of this is compiled.

part of fdpass

// ## What's in a table

spec fn Kernel.room(self, pid: Pid) -> Int { @processes.room(pid) }

spec fn Kernel.entry(self, pid: Pid, fd: Fd) -> Entry? { @processes.entry(pid, fd) }

// What a descriptor refers to, unless it's closed or recalled.
spec fn Kernel.lookup(self, pid: Pid, fd: Fd) -> Reference? { @processes.reference(pid, fd) }

spec fn Kernel.slot_at(self, pid: Pid, fd: Fd) -> Slot? { @lookup(pid, fd)?.slot }

spec fn Kernel.peer_at(self, pid: Pid, channel: Fd) -> Slot? {
  if @slot_at(pid, channel) is some(end) { @objects.peer(end) } else { none }
}

internal spec fn Kernel.file_at(self, pid: Pid, fd: Fd) -> F? {
  if @slot_at(pid, fd) is some(slot) { @objects.file_in(slot) } else { none }
}

internal spec fn Kernel.is_read_only(self, pid: Pid, fd: Fd) -> Bool {
  @lookup(pid, fd) is some(held) and held.loan is some(loan) and loans.is_read_only(loan)
}

spec fn Kernel.only_installs_in(self, owner: Pid?, before: Kernel<F>) -> Bool {
  @processes.only_installs_in(owner, before.processes)
}

// The process's new descriptors are just these, and none is listed twice.
spec fn Kernel.has_gained(self, pid: Pid, gained: [Fd], before: Kernel<F>) -> Bool {
  every fd: Fd {
    gained.count_of(fd) == Int(before.entry(pid, fd) is none and @entry(pid, fd) is not none)
  }
}

// ## Loans

// If it's borrowed, then it's a file, and its loan has been made.
spec fn Kernel.is_valid(self, reference: Reference) -> Bool {
  if reference.loan is some(loan) {
    @loans.has_issued(loan) and not @objects.has_end(reference.slot)
  }
}

// No table and no inbox has a copy of the loan.
spec fn Kernel.has_no_copies(self, loan: Loan) -> Bool {
  (every pid: Pid, fd: Fd { @lookup(pid, fd)?.loan != loan }) and every end: Slot {
    every waiting in @objects.cargo(end) { waiting.loan != loan }
  }
}

// ## Sending

spec fn Kernel.can_send(self, pid: Pid, channel: Fd, byte_count: Int, attached: [Fd]) -> Bool {
  @peer_at(pid, channel) is some(peer) and @can_post(pid, peer, byte_count, attached)
}

// Each attached descriptor is open, and the message fits the allowance and the end's limits.
spec fn Kernel.can_post(self, pid: Pid, peer: Slot, byte_count: Int, attached: [Fd]) -> Bool {
  waiting = @objects.messages(peer)
  (every fd in attached { @lookup(pid, fd) is not none })
    and @objects.sent_by(pid) + attached.size <= @processes.allowance(pid)
    and waiting.size + 1 <= @limits.max_messages
    and inbox.bytes_in(waiting) + byte_count <= @limits.max_bytes
    and inbox.descriptors_in(waiting) + attached.size <= @limits.max_waiting_descriptors
}

// Each attached descriptor is a file that isn't borrowed.
spec fn Kernel.can_lend(self, pid: Pid, attached: [Fd]) -> Bool {
  every fd in attached {
    @lookup(pid, fd) is some(own) and own.loan is none and not @objects.has_end(own.slot)
  }
}

// The message has joined the back of the other end's inbox, and no other inbox has changed.
spec fn Kernel.has_sent(
  self,
  pid: Pid,
  peer: Slot,
  bytes: List<u8>,
  attached: [Fd],
  loan: Loan?,
  before: Kernel<F>,
) -> Bool {
  @has_loaded(peer, pid, attached, loan, before)
    and @objects.messages(peer)
      == before.objects.messages(peer)
        + [Message { sender: pid, bytes, descriptor_count: attached.size }]
    and @objects.keeps_other_inboxes(peer, before.objects)
    and @objects.keeps_objects(before.objects)
}

// The objects that the attached descriptors refer to have joined the back of the end's cargo. Each
// copy is borrowed under the message's loan, if it's one, and otherwise as its original is.
spec fn Kernel.has_loaded(
  self,
  end: Slot,
  pid: Pid,
  attached: [Fd],
  loan: Loan?,
  before: Kernel<F>,
) -> Bool {
  earlier = before.objects.cargo(end)
  cargo = @objects.cargo(end)
  earlier.is_prefix_of(cargo)
    and cargo.size == earlier.size + attached.size
    and every i, fd in attached {
      before.lookup(pid, fd) is some(own)
        and cargo[earlier.size + i] == Reference { slot: own.slot, loan: loan else own.loan }
    }
}

// ## Receiving

// Each descriptor of the oldest message has left the end's cargo, and is either in the receiver's
// table or reported as closed. The sender has its allowance back for all of them.
spec fn Kernel.has_received(
  self,
  end: Slot,
  pid: Pid,
  delivery: Delivery,
  closed: [ObjectId],
  before: Kernel<F>,
) -> Bool {
  message = before.objects.messages(end).first() else return false
  cargo = before.objects.cargo(end)
  count = message.descriptor_count
  installed = delivery.descriptors.size
  delivery.sender == message.sender
    and delivery.bytes == message.bytes
    and delivery.withdrawn == message.withdrawn
    and installed + closed.size == count
    and @objects.messages(end) == before.objects.messages(end)[1..]
    and count <= cargo.size
    and @objects.cargo(end) == cargo[count..]
    and (every i, fd in delivery.descriptors { @lookup(pid, fd) == cargo[i] })
    and (every i, id in closed { before.objects.id(cargo[installed + i].slot) == id })
    and @has_refunded(message, before)
}

// A sender may get back more, if it also had descriptors inside a channel that was truncated.
spec fn Kernel.has_refunded(self, message: Message, before: Kernel<F>) -> Bool {
  sender = message.sender
  if before.processes.is_running(sender) {
    @processes.is_running(sender)
      and @processes.allowance(sender) == before.processes.allowance(sender)
      and @processes.charged(sender) <= before.processes.charged(sender) - message.descriptor_count
  }
}
