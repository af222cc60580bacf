// What the Kernel's calls share: looking up their arguments, and checking and posting a message.

part of fdpass

fn Kernel.process(self, pid: Pid) -> read Process fails Refusal {
  @processes.get(pid) else fail :no_such_process
}

fn Kernel.reference(self, pid: Pid, fd: Fd) -> Reference fails Refusal {
  claim succeeds == (@lookup(pid, fd) is not none)
  claim if succeeds {
    @lookup(pid, fd) == result and @objects.entries_counted(result.slot) > 0
  }

  reference_at(@process(pid).descriptors, fd)
}

fn reference_at(open: Table, fd: Fd) -> Reference fails Refusal {
  match open.get(fd) {
    some(:open(reference)) => reference
    some(:recalled) => fail :recalled
    none => fail :bad_descriptor
  }
}

// The channel end that a descriptor refers to.
fn Kernel.end_slot(self, pid: Pid, channel: Fd) -> Slot fails Refusal {
  claim succeeds == (@slot_at(pid, channel) is some(found) and @objects.has_end(found))
  claim if succeeds {
    @slot_at(pid, channel) == result and @objects.entries_counted(result) > 0
  }

  slot = @reference(pid, channel).slot
  if not @objects.is_end(slot) { fail :not_a_channel }
  slot
}

// Checks that a message may be sent or lent, and returns the end where it would wait.
inline fn Kernel.destination(
  self,
  pid: Pid,
  channel: Fd,
  byte_count: Size,
  attached: [Fd],
  is_loan: Bool,
) -> Slot fails Refusal {
  claim succeeds
    == (@can_send(pid, channel, byte_count, attached) and (not is_loan or @can_lend(pid, attached)))
  claim if succeeds { @peer_at(pid, channel) == result }
  claim never panics

  peer = @objects.end(@end_slot(pid, channel)).peer else fail :peer_closed
  sender = @process(pid)
  for fd in attached {
    reference = reference_at(sender.descriptors, fd)
    if is_loan and @objects.is_end(reference.slot) { fail :not_a_file }
    if is_loan and reference.loan is not none { fail :borrowed }
  }

  if byte_count > @limits.max_bytes { fail :message_too_large }
  if attached.size > @limits.max_waiting_descriptors { fail :message_too_large }
  if attached.size > sender.allowance_left() { fail :over_allowance }
  if not @objects.end(peer).inbox.has_room(byte_count, attached.size, @limits) {
    fail :channel_full
  }

  peer
}

// Charges the sender, and queues a message that `destination` has checked.
fn Kernel.post(edit self, pid: Pid, peer: Slot, take bytes: List<u8>, attached: [Fd], loan: Loan?) {
  proved require @processes.is_running(pid) and @objects.has_end(peer)
  proved require @can_post(pid, peer, bytes.size, attached)
  proved require if loan is some(new) { @loans.has_issued(new) and @can_lend(pid, attached) }
  claim @has_sent(pid, peer, bytes, attached, loan, old self) and @only_installs_in(none, old self)
  claim @allowance_left(pid) == (old self).allowance_left(pid) - attached.size
  claim @loans == old @loans
  claim every other: Loan {
    if other != loan and (old self).has_no_copies(other) { @has_no_copies(other) }
  }

  claim never panics except [out_of_numbers]

  @processes.charge(pid, attached.size)
  sender = @processes.get(pid) else panic("the sender was checked")
  message = Message { sender: pid, bytes, descriptor_count: attached.size }
  @objects.post(peer, message, sender.descriptors, attached, loan)
}
