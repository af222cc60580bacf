// The messages that wait at one end of a channel.

import ./descriptors { Reference, Slot }
import ./loans { Loan }
import ./numbers { max_size }
import ./processes { Pid, Processes }

// How much may wait at each end of a channel.
pub data Limits {
  max_messages: Size = 1024,
  max_bytes: Size = 1 << 20,
  max_waiting_descriptors: Size = 256,  // A mailed end counts as one, whatever is inside it.
}

pub data Message {
  sender: Pid,
  bytes: List<u8>,
  descriptor_count: Size,      // How many it still has.
  withdrawn: List<Size> = [],  // Where the rest were in the message as it was sent, in order.
}

// `cargo` has every message's descriptors in turn, so that a message needs no list of its own.
pub type Inbox {
  pub readonly messages: Deque<Message> = Deque(),
  pub readonly cargo: Deque<Reference> = Deque(),
  pub readonly byte_count: Size = 0,
}
  claim @byte_count == bytes_in(@messages.items())
  claim descriptors_in(@messages.items()) <= @cargo.size

pub fn Inbox.new() -> Inbox { Inbox {} }

pub fn Inbox.has_room(self, byte_count: Size, descriptor_count: Size, limits: Limits) -> Bool {
  @messages.size < limits.max_messages
    and @byte_count + byte_count <= limits.max_bytes
    and @cargo.size + descriptor_count <= limits.max_waiting_descriptors
}

// The message's descriptors have to be loaded first.
internal fn Inbox.push(edit self, take message: Message) {
  proved require descriptors_in(@messages.items()) + message.descriptor_count <= @cargo.size
  proved require @byte_count + message.bytes.size <= max_size

  @byte_count += message.bytes.size
  @messages.push_back(message)
}

pub fn Inbox.pop(edit self) -> Message? {
  message = try @messages.pop_front()
  @byte_count -= message.bytes.size
  message
}

pub fn Inbox.load(edit self, reference: Reference) { @cargo.push_back(reference) }

internal fn Inbox.unload(edit self) -> Reference {
  proved require descriptors_in(@messages.items()) < @cargo.size

  @cargo.pop_front() else panic("the cargo has each message's descriptors")
}

// Takes out a loan's copies, refunds their senders, and returns them. Each message keeps its place.
internal fn Inbox.extract_loan(edit self, loan: Loan, edit senders: Processes) -> List<Reference> {
  spec waiting = (old self).messages.items()
  spec all = (old self).cargo.items()

  proved require descriptors_in(@messages.items()) == @cargo.size
  proved require every pid: Pid {
    if senders.is_running(pid) {
      senders.charged(pid) >= descriptors_from(@messages.items(), pid)
    }
  }

  claim @cargo.items() == without_loan(all, loan)
    and descriptors_in(@messages.items()) == @cargo.size
  claim lacks_only_loan(@messages.items(), waiting, all, loan)
  claim result == all.filter(each => each.loan == loan) and result.size == copies_under(all, loan)
  claim every slot: Slot {
    copies_of(@cargo.items(), slot) + copies_of(result, slot) == copies_of(all, slot)
  } by {
    splits_copies(all, loan, slot)
  }

  claim every other: Loan {
    copies_under(@cargo.items(), other) == if other == loan { 0 } else { copies_under(all, other) }
  } by {
    spares_other_loans(all, loan, other)
  }

  claim refunds_difference(senders, @messages.items(), old senders, waiting)
  claim never panics

  messages = drain(edit @messages)
  cargo = drain(edit @cargo)
  var kept = List<Message>(), start = 0
  for done, message in take messages {
    invariant start == descriptors_in(waiting[..done])
    invariant lacks_only_loan(kept, waiting[..done], all, loan)
    invariant bytes_in(kept) == bytes_in(waiting[..done])
    invariant descriptors_in(kept) + copies_under(all[..start], loan) == start
    invariant refunds_difference(senders, kept, old senders, waiting[..done])

    copies = cargo[start..start + message.descriptor_count]
    start += copies.size
    var rest = message
    withdrawn = rest.mark_withdrawn(copies, loan)
    senders.refund(rest.sender, withdrawn)
    kept.push(rest)
  }

  refill(edit @messages, kept)
  refill(edit @cargo, cargo.filter(each => each.loan != loan))
  cargo.filter(each => each.loan == loan)
}

// These two let a queue keep its room. Freeing that would take longer the larger it once was.
fn drain<T: Owned>(edit queue: Deque<T>) -> List<T> {
  claim identical(result, (old queue).items()) and queue.is_empty()
  claim never panics

  var items = List<T>()
  while queue.pop_front() is some(item) {
    decreases queue.size

    items.push(item)
  }

  items
}

fn refill<T: Owned>(edit queue: Deque<T>, take items: List<T>) {
  proved require queue.is_empty()
  claim identical(queue.items(), items)
  claim never panics

  for item in take items { queue.push_back(item) }
}

// Records which of the message's copies are under a loan, and returns how many.
fn Message.mark_withdrawn(edit self, copies: [Reference], loan: Loan) -> Size {
  proved require copies.size == @descriptor_count
  claim result == copies_under(copies, loan)
  claim @is_short_of(old self, result)
  claim never panics

  var positions = List<Size>(), gaps = 0
  for index, reference in copies {
    // Each copy that an earlier recall took from before this one moves it along.
    while gaps < @withdrawn.size and @withdrawn[gaps] <= index + gaps { gaps += 1 }
    if reference.loan == loan { positions.push(index + gaps) }
  }

  @descriptor_count -= positions.size
  @withdrawn.extend(positions)
  @withdrawn.sort()
  positions.size
}

pub spec fn Inbox.is_empty(self) -> Bool { @messages.is_empty() and @cargo.is_empty() }

pub spec fn descriptors_in(messages: [Message]) -> Int {
  messages.sum(message => message.descriptor_count)
}

pub spec fn descriptors_from(messages: [Message], sender: Pid) -> Int {
  claim 0 <= result <= descriptors_in(messages)

  messages.sum(message => if message.sender == sender { message.descriptor_count } else { 0 })
}

pub spec fn bytes_in(messages: [Message]) -> Int { messages.sum(message => message.bytes.size) }

pub spec fn copies_of(cargo: [Reference], slot: Slot) -> Int {
  cargo.count(each => each.slot == slot)
}

pub spec fn copies_under(cargo: [Reference], loan: Loan) -> Int {
  cargo.count(each => each.loan == loan)
}

pub spec fn carries(cargo: [Reference], slot: Slot) -> Bool {
  any each in cargo { each.slot == slot }
}

pub spec fn without_loan(cargo: [Reference], loan: Loan) -> [Reference] {
  cargo.filter(each => each.loan != loan)
}

// Each message is as it was, except that it has lost the loan's copies in its own part of `cargo`.
pub spec fn lacks_only_loan(
  messages: [Message],
  before: [Message],
  cargo: [Reference],
  loan: Loan,
) -> Bool {
  messages.size == before.size and every i, message in messages {
    start = descriptors_in(before[..i])
    end = start + before[i].descriptor_count
    0 <= start
      and end <= cargo.size
      and message.is_short_of(before[i], copies_under(cargo[start..end], loan))
  }
}

// It's the same message, with this many more copies withdrawn.
spec fn Message.is_short_of(self, before: Message, count: Int) -> Bool {
  @sender == before.sender
    and @bytes == before.bytes
    and @descriptor_count == before.descriptor_count - count
    and @withdrawn.size == before.withdrawn.size + count
}

// No sender has more descriptors in the messages than it had in `before`, and each that's running
// has been refunded the difference.
spec fn refunds_difference(
  senders: Processes,
  messages: [Message],
  earlier: Processes,
  before: [Message],
) -> Bool {
  senders.only_refunds(earlier) and every pid: Pid {
    gone = descriptors_from(before, pid) - descriptors_from(messages, pid)
    gone >= 0 and if earlier.is_running(pid) { senders.charged(pid) == earlier.charged(pid) - gone }
  }
}

proof fn splits_copies(cargo: [Reference], loan: Loan, slot: Slot) {
  claim copies_of(without_loan(cargo, loan), slot)
      + copies_of(cargo.filter(each => each.loan == loan), slot)
    == copies_of(cargo, slot)
  decreases cargo.size

  if not cargo.is_empty() { splits_copies(cargo[..cargo.size - 1], loan, slot) }
}

proof fn spares_other_loans(cargo: [Reference], loan: Loan, other: Loan) {
  claim copies_under(without_loan(cargo, loan), other)
    == if other == loan { 0 } else { copies_under(cargo, other) }
  decreases cargo.size

  if not cargo.is_empty() { spares_other_loans(cargo[..cargo.size - 1], loan, other) }
}
