// Local channels that carry open descriptors between simulated processes.
//
// The host program owns a Kernel, and makes each call on behalf of one of its processes. No call
// waits, and a call that fails changes nothing. Each one begins with its claims, which are what it
// promises. Their terms are in kernel_terms.stet, or else with the objects or the processes.

pub module

part kernel_helpers, kernel_terms

import ./descriptors { Entry, Reference, Slot, Table }
import ./inbox { Message }
import ./loans { Loans }
import ./numbers { out_of_numbers }
import ./objects { Objects }
import ./processes { Process, Processes }

pub type Fd = descriptors.Fd
pub type Limits = inbox.Limits
pub type Loan = loans.Loan
pub type ObjectId = objects.ObjectId
pub type Pid = processes.Pid
pub type Quota = processes.Quota
pub type Released<F: Owned> = objects.Released<F>
pub type Truncation<F: Owned> = objects.Truncation<F>

// Why a call was refused.
pub table Refusal   | message: Str {
  no_such_process   | "the process has exited"
  bad_descriptor    | "the descriptor isn't open"
  table_full        | "the process's table_size leaves no room for another descriptor"
  not_a_file        | "the descriptor is a channel, and not a file"
  not_a_channel     | "the descriptor is a file, and not a channel"
  peer_closed       | "the channel's other end has been released"
  message_too_large | "the message is larger than max_bytes or max_waiting_descriptors"
  channel_full      | "the channel would exceed max_messages, max_bytes or max_waiting_descriptors"
  over_allowance    | "the sender would have more descriptors in flight than its allowance"
  borrowed          | "the descriptor is itself borrowed, so it can't be lent"
  read_only         | "the descriptor is borrowed for reading alone"
  recalled          | "the descriptor's loan has been recalled"
}

Refusal is Shown {
  fn text(self) -> Text { @message }
}

// Why an `open` was refused, and the file that it was given, which is the host's again.
pub data RefusedOpen<F: Owned> { reason: Refusal, file: F }

// This leaves out the file, so that a document can't end up in a log.
RefusedOpen<F: Owned> is Shown {
  fn text(self) -> Text { @reason.text() }
}

pub type Kind = file | channel

// What a descriptor refers to.
pub data Status {
  id: ObjectId,
  kind: Kind,
  references: Size,  // Its entries in every table, plus its copies in flight.
  in_flight: Size,
  loan: Loan? = none,  // The loan that this descriptor is borrowed under.
  read_only: Bool = false,
}

// A message that was received. The kernel records its sender, so that can't be forged.
pub data Delivery {
  sender: Pid,
  bytes: List<u8>,
  descriptors: List<Fd> = [],
  withdrawn: List<Size> = [],  // Where recalled copies were, from 0, in the message as it was sent.
}

pub type Received<F: Owned> =
  | delivered(Delivery)
  | truncated(Delivery, Truncation<F>)
  | empty    // Nothing is waiting, but more may come.
  | hung_up  // Nothing is waiting, and the other end has been released.

pub data Sweep<F: Owned> {
  examined: Size,             // How many channel ends were in flight and in no table.
  groups: List<Released<F>>,  // Each abandoned group's ends, and the files that went with it.
}

pub data Recall<F: Owned> {
  entries: List<(Pid, Fd)> = [],  // Those it ended, oldest process first and then lowest number.
  withdrawn: Size = 0,            // How many copies it took out of messages.
  files: List<F> = [],            // Those that lost their last reference. They're the host's again.
}

// F is the host's own type for an open file. The kernel keeps each one until its last reference
// goes, and then hands it back in a Released.
pub type Kernel<F: Owned> {
  limits: Limits,
  processes: Processes,
  objects: Objects<F>,
  loans: Loans,
}
  // Each object's counts equal its entries in all tables, and its copies in all inboxes.
  claim every slot: Slot {
    @objects.entries_counted(slot) == @processes.entries_for(slot)
  }
  claim every slot: Slot {
    @objects.copies_counted(slot) == @objects.copies_waiting(slot)
  }

  // Each inbox's cargo is just as long as its messages' counts say.
  claim @objects.has_no_spare_cargo()

  // No end has more descriptors waiting than the limit, whether it's held, in flight or trapped.
  claim every slot: Slot { @objects.cargo(slot).size <= @limits.max_waiting_descriptors }

  // A process is charged for just the descriptors that it has in flight, and starts with none.
  claim every pid: Pid {
    if @processes.is_running(pid) { @processes.charged(pid) == @objects.sent_by(pid) }
  }
  claim every pid: Pid { @processes.has_named(pid) or @objects.sent_by(pid) == 0 }

  // Only files are borrowed, and only under loans that have been made.
  claim every pid: Pid, fd: Fd {
    if @lookup(pid, fd) is some(held) { @is_valid(held) }
  }
  claim every end: Slot {
    every waiting in @objects.cargo(end) { @is_valid(waiting) }
  }

  // A loan that has no copies left, as after its recall, never gets another.
  claim every pub method except [file] {
    every loan: Loan {
      if (old @loans).has_issued(loan) and (old self).has_no_copies(loan) { @has_no_copies(loan) }
    }
  }

  // No Pid, ObjectId or Loan is ever given out again, and no limit changes.
  claim every method except [file] {
    @processes.keeps_names(old @processes)
      and @objects.reuses_no_id(old @objects)
      and @loans.keeps_names(old @loans)
      and @limits == old @limits
  }

  // No quota changes either, except for the one allowance that `set_allowance` is given.
  claim every method except [set_allowance, file] { @processes.keeps_quotas(old @processes) }

  // A process only ends by `exit`.
  claim every method except [exit, file] {
    every pid: Pid {
      if (old @processes).is_running(pid) { @processes.is_running(pid) }
    }
  }

  // Messages stay as they are, except in the calls whose own claims say what happens to them.
  claim every pub method except [send, lend, receive, close, exit, recall, sweep, file] {
    @objects.keeps_inboxes(old @objects)
  }

  // Tables stay as they are too, so nobody gets a descriptor that a call didn't return to it.
  claim every pub method except [open, connect, receive, close, exit, recall, file] {
    @only_installs_in(none, old self)
  }

  // Files only come in by `open`, and only leave by a call that claims to report them.
  claim every pub method except [open, close, exit, receive, recall, sweep, file] {
    @objects.keeps_files(old @objects)
  }

// Makes a kernel with no processes. The limits apply to each of its channel ends.
pub fn Kernel.new(limits: Limits = Limits {}) -> Kernel<F> {
  claim result.limits == limits
  claim never panics

  Kernel { limits, processes: Processes.new(), objects: Objects.new(), loans: Loans.new() }
}

// Starts a process with an empty table.
pub fn Kernel.spawn(edit self, quota: Quota = Quota {}) -> Pid {
  claim @room(result) == quota.table_size and @allowance_left(result) == quota.allowance
  claim @processes.table_size(result) == quota.table_size

  // A Pid is never reused.
  claim @processes.has_named(result) and not (old @processes).has_named(result)
  claim never panics except [out_of_numbers]

  @processes.spawn(quota)
}

// Ends a process and closes its descriptors. What it has sent stays in flight.
pub fn Kernel.exit(edit self, pid: Pid) -> Released<F> fails Refusal {
  claim fails == ((old @processes).get(pid) is none)
  claim if fails { identical(self, old self) }
  claim if succeeds {
    @objects.has_reported([result], old @objects) and @objects.keeps_survivors(old @objects)
  }

  claim every other: Pid {
    @processes.is_running(other) == (other != pid and (old @processes).is_running(other))
  }

  claim every other: Pid, fd: Fd {
    other == pid or @entry(other, fd) == (old self).entry(other, fd)
  }

  claim never panics

  process = @processes.remove(pid) else fail :no_such_process
  @objects.close_table(process.descriptors, edit @processes)
}

// Gives a running process a new allowance, and returns the one that it replaced. A process is never
// charged past its allowance, so one that's less than it has in flight is refused.
pub fn Kernel.set_allowance(edit self, pid: Pid, allowance: Size) -> Size fails Refusal {
  claim succeeds == ((old @processes).is_running(pid) and (old @objects).sent_by(pid) <= allowance)
  claim if fails { identical(self, old self) }
  claim if fails refusal {
    refusal == if @processes.is_running(pid) { :over_allowance } else { :no_such_process }
  }

  claim if succeeds {
    result == (old @processes).allowance(pid) and @processes.allowance(pid) == allowance
  }

  // Nobody is left with more in flight than its allowance.
  claim every each: Pid {
    if @processes.is_running(each) { @objects.sent_by(each) <= @processes.allowance(each) }
  }

  // No table, message or other process changes.
  claim identical(@objects, old @objects) and @loans == old @loans
  claim @processes.only_changes_allowance(pid, old @processes)
  claim never panics

  if allowance < @process(pid).in_flight { fail :over_allowance }
  @processes.set_allowance(pid, allowance)
}

// Puts a file that the host has opened in a process's table. If that's refused, the failure has the
// file.
pub fn Kernel.open(edit self, pid: Pid, take file: F) -> Fd fails RefusedOpen<F> {
  claim succeeds == ((old self).room(pid) >= 1)
  claim if fails { identical(self, old self) }
  claim if fails refused {
    identical(refused.file, file)
      and refused.reason == if @processes.is_running(pid) { :table_full } else { :no_such_process }
  }

  claim if succeeds {
    @lookup(pid, result) is some(own)
      and own.loan is none
      and identical(@objects.file_in(own.slot), some(file))
  }

  claim if succeeds {
    @only_installs_in(pid, old self) and @has_gained(pid, [result], old self)
  }

  claim @objects.only_adds(old @objects)

  claim every other: F {
    @objects.files_like(other)
      == (old @objects).files_like(other) + Int(succeeds and identical(other, file))
  }

  claim never panics except [out_of_numbers]

  process = @processes.get(pid) else fail RefusedOpen { reason: :no_such_process, file }
  if process.descriptors.room() == 0 { fail RefusedOpen { reason: :table_full, file } }
  @processes.install(pid, Reference { slot: @objects.add_file(file) })
}

// Makes a two-way channel, and gives one end to each process. They may be the same process.
pub fn Kernel.connect(edit self, first: Pid, second: Pid) -> (Fd, Fd) fails Refusal {
  claim succeeds
    == ((old self).room(first) >= 1 and (old self).room(second) >= 1 + Int(first == second))
  claim if fails { identical(self, old self) }
  claim if succeeds {
    @slot_at(first, result.0) is some(near)
      and @slot_at(second, result.1) is some(far)
      and @objects.peer(near) == far
      and (old @objects).id(near) is none
      and (old @objects).id(far) is none
  }

  claim if succeeds {
    every pid: Pid, fd: Fd {
      if (pid == first and fd == result.0) or (pid == second and fd == result.1) {
        (old self).entry(pid, fd) is none
      } else {
        @entry(pid, fd) == (old self).entry(pid, fd)
      }
    }
  }

  claim @objects.only_adds(old @objects)

  claim never panics except [out_of_numbers]

  room = min(@process(first).descriptors.room(), @process(second).descriptors.room())
  needed = if first == second { 2 } else { 1 }
  if room < needed { fail :table_full }

  (first_end, second_end) = @objects.add_channel()
  first_fd = @processes.install(first, Reference { slot: first_end })
  (first_fd, @processes.install(second, Reference { slot: second_end }))
}

// Queues a message at the other end of a channel, with a copy of each attached descriptor. The
// sender's own stay open. Each copy counts against its allowance for as long as it's in flight.
pub fn Kernel.send(edit self, pid: Pid, channel: Fd, take bytes: List<u8>, attached: [Fd] = [])
    fails Refusal {
  claim succeeds == (old self).can_send(pid, channel, bytes.size, attached)
  claim if fails { identical(self, old self) }
  claim if succeeds {
    @allowance_left(pid) == (old self).allowance_left(pid) - attached.size
  }

  claim if succeeds {
    (old self).peer_at(pid, channel) is some(peer)
      and @has_sent(pid, peer, bytes, attached, none, old self)
  }

  claim never panics except [out_of_numbers]

  peer = @destination(pid, channel, bytes.size, attached, is_loan: false)
  @post(pid, peer, bytes, attached, none)
}

// Sends a message whose attached copies are borrowed under a new Loan. Only files may be lent, and
// not by a process that has only borrowed them.
pub fn Kernel.lend(
  edit self,
  pid: Pid,
  channel: Fd,
  take bytes: List<u8>,
  attached: [Fd] = [],
  read_only: Bool = true,
) -> Loan fails Refusal {
  claim succeeds
    == ((old self).can_send(pid, channel, bytes.size, attached)
      and (old self).can_lend(pid, attached))
  claim if fails { identical(self, old self) }
  claim if succeeds {
    @allowance_left(pid) == (old self).allowance_left(pid) - attached.size
  }

  claim if succeeds {
    (old self).peer_at(pid, channel) is some(peer)
      and @has_sent(pid, peer, bytes, attached, result, old self)
  }

  claim if succeeds { loans.is_read_only(result) == read_only }

  // A Loan is never reused.
  claim if succeeds {
    @loans.has_issued(result) and not (old @loans).has_issued(result)
  }

  claim never panics except [out_of_numbers]

  peer = @destination(pid, channel, bytes.size, attached, is_loan: true)
  loan = @loans.issue(read_only)
  @post(pid, peer, bytes, attached, loan)
  loan
}

// Takes the oldest message that waits at this end of a channel, and installs its descriptors in the
// receiver's table, in order. Those that don't fit are closed. With `max_descriptors`, so are those
// past that many, which keeps an untrusted peer from filling the table.
pub fn Kernel.receive(
  edit self,
  pid: Pid,
  channel: Fd,
  max_descriptors: Size? = none,
) -> Received<F> fails Refusal {
  claim if fails { identical(self, old self) }
  claim succeeds
    == ((old self).slot_at(pid, channel) is some(slot) and (old @objects).has_end(slot))

  // The oldest message arrives whole, and a descriptor is only closed if it doesn't fit.
  claim if succeeds and (old self).slot_at(pid, channel) is some(inside) {
    match result {
      :delivered(whole) => @has_received(inside, pid, whole, [], old self)
      :truncated(rest, cut) => @has_received(inside, pid, rest, cut.closed, old self)
        and cut.closed.size > 0
        and (@room(pid) == 0 or max_descriptors == rest.descriptors.size)
      :empty => (old @objects).messages(inside).is_empty() and @objects.peer(inside) is not none
      :hung_up => (old @objects).messages(inside).is_empty() and @objects.peer(inside) is none
    }
  }

  // The only new entries are the ones that it returns.
  claim @only_installs_in(pid, old self)
  claim if succeeds {
    match result {
      :delivered(whole) => @has_gained(pid, whole.descriptors, old self)
      :truncated(rest, _) => @has_gained(pid, rest.descriptors, old self)
      :empty | :hung_up => @has_gained(pid, [], old self)
    }
  }

  claim if max_descriptors is some(most) { (old self).room(pid) - @room(pid) <= most }

  // Nothing else changes, except for what a truncation releases and reports.
  claim if succeeds and (old self).slot_at(pid, channel) is some(inside) {
    @objects.keeps_other_survivors(inside, old @objects)
  }

  claim if succeeds {
    if result is :truncated(_, cut) {
      @objects.has_reported([cut.released], old @objects)
    } else {
      @objects.keeps_objects(old @objects)
    }
  }

  claim never panics

  end = @end_slot(pid, channel)
  room = @process(pid).descriptors.room()
  Message { sender, bytes, descriptor_count, withdrawn } = @objects.dequeue(end) else {
    return if @objects.is_hung_up(end) { :hung_up } else { :empty }
  }

  @processes.refund(sender, descriptor_count)
  fitting = min(descriptor_count, min(room, max_descriptors else room))
  installed = @objects.deliver(end, fitting, edit @processes, pid)
  delivery = Delivery { sender, bytes, descriptors: installed, withdrawn }
  if fitting == descriptor_count { return :delivered(delivery) }
  :truncated(delivery, @objects.truncate(end, descriptor_count - fitting, edit @processes))
}

// Gives up a descriptor, even one that was recalled, and returns whatever that released.
pub fn Kernel.close(edit self, pid: Pid, fd: Fd) -> Released<F> fails Refusal {
  claim succeeds == ((old self).entry(pid, fd) is not none)
  claim if fails { identical(self, old self) }
  claim if succeeds {
    @objects.has_reported([result], old @objects) and @objects.keeps_survivors(old @objects)
  }

  claim @entry(pid, fd) is none
  claim every other: Pid, number: Fd {
    (other == pid and number == fd) or @entry(other, number) == (old self).entry(other, number)
  }

  claim never panics

  entry = @processes.remove_entry(pid, fd) else {
    fail if @processes.get(pid) is none { :no_such_process } else { :bad_descriptor }
  }

  var released = Released<F> {}
  if entry is :open(reference) {
    @objects.close(reference.slot, edit @processes, edit released)
  }

  released
}

// Ends every copy of a loan, in every table and every waiting message. Its work depends only on
// those copies, and on what waits at the ends that have them.
pub fn Kernel.recall(edit self, loan: Loan) -> Recall<F> {
  claim @has_no_copies(loan)

  // Just the loan's copies are recalled or withdrawn, and each is reported once.
  claim @processes.has_recalled(loan, result.entries, old @processes)
  claim every end: Slot { @objects.has_withdrawn(end, loan, old @objects) }
  claim result.withdrawn == (old @objects).waiting_under(loan)
  claim @objects.only_releases_files(old @objects)

  // Nobody else loses a document or a channel, whether it's held or on its way.
  claim every pid: Pid, fd: Fd {
    if (old self).lookup(pid, fd) is some(held) and held.loan != loan {
      @lookup(pid, fd) == held and @objects.still_has(held.slot, old @objects)
    }
  }

  claim every end: Slot {
    every waiting in @objects.cargo(end) { @objects.still_has(waiting.slot, old @objects) }
  } by {
    objects.carries_only_open_objects(@objects)
  }

  // It returns just the files that it released.
  claim every file: F {
    result.files.count(each => identical(each, file))
      == (old @objects).files_like(file) - @objects.files_like(file)
  }

  claim never panics

  var released = Released<F> {}
  (entries, files) = @processes.recall_entries(loan)
  @objects.close_files(files, edit released)
  withdrawn = @objects.withdraw_everywhere(loan, edit @processes, edit released)
  Recall { entries, withdrawn, files: released.files }
}

// Releases the channels that are only kept open by being inside one another, with all that's in
// them. Its work depends only on the ends that are in flight, and the descriptors inside those.
pub fn Kernel.sweep(edit self) -> Sweep<F> {
  // Whatever a process holds or could still receive stays open. An end keeps its messages, with
  // their senders, bytes and descriptors, and its link to any peer that survives.
  claim every slot: Slot, depth: Int {
    if (old @objects).can_be_received(slot, depth) { @objects.is_intact(slot, old @objects) }
  }

  claim @objects.has_reported(result.groups, old @objects)

  // Nothing else is left. A chain of receives never has to pass through the same end twice.
  claim every slot: Slot {
    if @objects.id(slot) is not none { (old @objects).can_be_received(slot, result.examined + 2) }
  }

  claim result.examined == (old @objects).ends_in_no_table()
  claim never panics except [out_of_numbers]

  examined = @objects.adrift.size
  Sweep { examined, groups: @objects.sweep(edit @processes) }
}

// Returns the file itself, so a change to it shows through every descriptor that refers to it.
// That's refused for a read-only descriptor.
pub fn Kernel.file(self, pid: Pid, fd: Fd) -> edit F fails Refusal {
  reference = @reference(pid, fd)
  if reference.is_read_only() { fail :read_only }
  @objects.file(reference.slot) else fail :not_a_file
}

// Returns the file without the right to edit it, and without copying it. That doesn't stop a change
// that its type allows a reader, such as a write to an `io.File`.
pub fn Kernel.view(self, pid: Pid, fd: Fd) -> read F fails Refusal {
  claim succeeds == (@file_at(pid, fd) is not none)
  claim if succeeds { identical(@file_at(pid, fd), some(result)) }
  claim never panics

  slot = @reference(pid, fd).slot
  @objects.file(slot) else fail :not_a_file
}

// What a descriptor refers to, how many references that has, and any loan that it's borrowed under.
pub fn Kernel.status(self, pid: Pid, fd: Fd) -> Status fails Refusal {
  claim succeeds == (@lookup(pid, fd) is not none)
  claim if succeeds {
    @objects.id(@reference(pid, fd).slot) == result.id
      and (result.kind is :file) == (@file_at(pid, fd) is not none)
  }

  claim if succeeds {
    result.in_flight == @objects.copies_waiting(@reference(pid, fd).slot)
  }

  claim if succeeds {
    result.references == @processes.entries_for(@reference(pid, fd).slot) + result.in_flight
  }

  claim if succeeds {
    result.loan == @reference(pid, fd).loan and result.read_only == @is_read_only(pid, fd)
  }

  claim never panics

  reference = @reference(pid, fd)
  object = @objects.get(reference.slot)
  Status {
    id: object.id,
    kind: if @objects.is_end(reference.slot) { :channel } else { :file },
    references: object.references(),
    in_flight: object.in_flight,
    loan: reference.loan,
    read_only: reference.is_read_only(),
  }
}

// A process's descriptors, lowest first. One that was recalled is listed until it's closed.
pub fn Kernel.descriptors(self, pid: Pid) -> List<Fd> fails Refusal {
  claim succeeds == @processes.is_running(pid)
  claim if succeeds {
    result.is_sorted() and every fd: Fd { result.count_of(fd) == Int(@entry(pid, fd) is not none) }
  }

  claim never panics

  @process(pid).descriptors.numbers()
}

// How many descriptors a process may have in flight at once, as its quota or `set_allowance` gave
// it.
pub fn Kernel.allowance(self, pid: Pid) -> Size fails Refusal {
  claim succeeds == @processes.is_running(pid)
  claim if succeeds { result == @processes.allowance(pid) }
  claim if fails refusal { refusal == :no_such_process }
  claim never panics

  @process(pid).allowance
}

// How many more descriptors a process may put in flight.
pub fn Kernel.allowance_left(self, pid: Pid) -> Size fails Refusal {
  claim succeeds == @processes.is_running(pid)
  claim if succeeds { result == @processes.allowance(pid) - @objects.sent_by(pid) }
  claim never panics

  @process(pid).allowance_left()
}

// How many objects haven't been released.
pub fn Kernel.object_count(self) -> Size {
  claim result == @objects.open_count()
  claim never panics

  @objects.count()
}
