// The terms that the claims about objects are written in. None of this is compiled.
//
// A term that takes `before` says what a change did, or left alone. If it takes `earlier` too, then
// that's the old value of its other argument. The sweep's own terms are in sweep.stet.

part of objects

// ## What's in a slot

pub spec fn Objects.id(self, slot: Slot) -> ObjectId? {
  if @slots.get(slot) is some(some(object)) { object.id } else { none }
}

pub spec fn Objects.has_end(self, slot: Slot) -> Bool {
  @slots.get(slot) is some(some(object)) and object.body is :end(_)
}

pub spec fn Objects.file_in(self, slot: Slot) -> F? {
  if @slots.get(slot) is some(some(object)) and object.body is :file(file) { file } else { none }
}

pub spec fn Objects.peer(self, slot: Slot) -> Slot? {
  if @slots.get(slot) is some(some(object)) and object.body is :end(end) { end.peer } else { none }
}

// Where the end is in `adrift`, if it's there.
spec fn Objects.position_adrift(self, slot: Slot) -> Int? {
  if @slots.get(slot) is some(some(object)) and object.adrift_at is some(position) {
    Int(position)
  } else {
    none
  }
}

pub spec fn Objects.cargo(self, slot: Slot) -> [Reference] {
  if slot < @slots.size { cargo_of(@slots[slot]) } else { [] }
}

pub spec fn Objects.messages(self, slot: Slot) -> [Message] {
  if slot < @slots.size { messages_of(@slots[slot]) } else { [] }
}

spec fn cargo_of<F: Owned>(held: Object<F>?) -> [Reference] {
  if held is some(object) and object.body is :end(end) { end.inbox.cargo.items() } else { [] }
}

spec fn messages_of<F: Owned>(held: Object<F>?) -> [Message] {
  if held is some(object) and object.body is :end(end) { end.inbox.messages.items() } else { [] }
}

pub spec fn Objects.open_count(self) -> Int { @slots.count(held => held is not none) }

pub spec fn Objects.ends_in_no_table(self) -> Int {
  @slots.count(
    held => held is some(object) and object.body is :end(_) and object.table_entries == 0
  )
}

// ## Reference counts
// A slot with no object has counts of 0, so if the counts are right, then nothing refers to an
// object that has been released.

// The object's own count of its table entries.
pub spec fn Objects.entries_counted(self, slot: Slot) -> Int {
  if @slots.get(slot) is some(some(object)) { object.table_entries } else { 0 }
}

// The object's own count of its copies in flight.
pub spec fn Objects.copies_counted(self, slot: Slot) -> Int {
  if @slots.get(slot) is some(some(object)) { object.in_flight } else { 0 }
}

// How many copies of the object are really waiting, in all inboxes.
pub spec fn Objects.copies_waiting(self, slot: Slot) -> Int {
  claim result >= 0

  @slots.sum(held => copies_of(cargo_of(held), slot))
}

// Copies that are counted but aren't in any end's inbox. There are none, except while a discard or
// a recall has taken some out and has yet to give them up.
spec fn Objects.loose_copies(self, slot: Slot) -> Int {
  @copies_counted(slot) - @copies_waiting(slot)
}

// No copy is loose, which is true between the Kernel's calls.
spec fn Objects.counts_every_copy(self) -> Bool {
  every slot: Slot { @loose_copies(slot) == 0 }
}

// Each object counts as many table entries as it did.
spec fn Objects.keeps_entries(self, before: Objects<F>) -> Bool {
  every slot: Slot { @entries_counted(slot) == before.entries_counted(slot) }
}

// Each object has as many loose copies as it did, so its count has followed any that came or went.
spec fn Objects.keeps_loose_copies(self, before: Objects<F>) -> Bool {
  every slot: Slot { @loose_copies(slot) == before.loose_copies(slot) }
}

// Each object's count has grown by the entries that the tables have gained for it.
spec fn Objects.counts_new_entries(
  self,
  holders: Processes,
  before: Objects<F>,
  earlier: Processes,
) -> Bool {
  every slot: Slot {
    @entries_counted(slot) - before.entries_counted(slot)
        == holders.entries_for(slot) - earlier.entries_for(slot)
      and @entries_counted(slot) >= before.entries_counted(slot)
  }
}

// ## Inboxes

// Descriptors in an end's cargo that belong to none of its messages. There are none, except during
// a send or a receive.
pub spec fn Objects.spare_cargo(self, slot: Slot) -> Int {
  claim 0 <= result <= @cargo(slot).size

  @cargo(slot).size - descriptors_in(@messages(slot))
}

pub spec fn Objects.has_no_spare_cargo(self) -> Bool {
  every slot: Slot { @spare_cargo(slot) == 0 }
}

spec fn Objects.has_same_inbox(self, slot: Slot, before: Objects<F>) -> Bool {
  @messages(slot) == before.messages(slot) and @cargo(slot) == before.cargo(slot)
}

pub spec fn Objects.keeps_other_inboxes(self, end: Slot, before: Objects<F>) -> Bool {
  every slot: Slot { slot == end or @has_same_inbox(slot, before) }
}

pub spec fn Objects.keeps_inboxes(self, before: Objects<F>) -> Bool {
  @keeps_sent(before) and every slot: Slot { @has_same_inbox(slot, before) }
}

// The first `count` descriptors have left the end's cargo, and its messages are as they were.
spec fn Objects.has_unloaded(self, end: Slot, count: Int, before: Objects<F>) -> Bool {
  0 <= count <= before.cargo(end).size
    and @cargo(end) == before.cargo(end)[count..]
    and @messages(end) == before.messages(end)
}

// There's no new end, and each descriptor that waits at one was already there.
spec fn Objects.adds_no_cargo(self, before: Objects<F>) -> Bool {
  every slot: Slot {
    (if @has_end(slot) { before.has_end(slot) })
      and every waiting in @cargo(slot) { before.cargo(slot).has(waiting) }
  }
}

// ## Which objects are left

spec fn Objects.is_same_object(self, slot: Slot, before: Objects<F>) -> Bool {
  @id(slot) == before.id(slot)
    and @has_end(slot) == before.has_end(slot)
    and identical(@file_in(slot), before.file_in(slot))
}

pub spec fn Objects.still_has(self, slot: Slot, before: Objects<F>) -> Bool {
  @id(slot) is not none and @is_same_object(slot, before)
}

// The slot has the same peer, or none if that has been released.
spec fn Objects.keeps_open_peer(self, slot: Slot, before: Objects<F>) -> Bool {
  if before.peer(slot) is some(other) and @id(other) is not none {
    @peer(slot) == other
  } else {
    @peer(slot) is none
  }
}

// The slot still has the same file, or else the same end, with the same messages and descriptors
// inside it, and the same peer unless that was released.
pub spec fn Objects.is_intact(self, slot: Slot, before: Objects<F>) -> Bool {
  @id(slot) is not none
    and @is_same_object(slot, before)
    and @has_same_inbox(slot, before)
    and @keeps_open_peer(slot, before)
}

// No object was added or released, and each has the same file or peer.
pub spec fn Objects.keeps_objects(self, before: Objects<F>) -> Bool {
  @open_count() == before.open_count()
    and @keeps_files(before)
    and (every id: ObjectId { @ends_named(id) == before.ends_named(id) })
    and every slot: Slot {
      @is_same_object(slot, before) and @peer(slot) == before.peer(slot)
    }
}

// Objects may have been added, but each that was open has the same file or peer.
pub spec fn Objects.only_adds(self, before: Objects<F>) -> Bool {
  every slot: Slot {
    before.id(slot) is none or (@is_same_object(slot, before) and @peer(slot) == before.peer(slot))
  }
}

// Objects may have gone, and their peers been hung up on, but the rest are the same objects.
spec fn Objects.only_releases(self, before: Objects<F>) -> Bool {
  every slot: Slot {
    @id(slot) is none or (@is_same_object(slot, before) and @keeps_open_peer(slot, before))
  }
}

// Files may have gone, but each end is still there, and the rest are the same objects.
pub spec fn Objects.only_releases_files(self, before: Objects<F>) -> Bool {
  every slot: Slot {
    @has_end(slot) == before.has_end(slot)
      and @peer(slot) == before.peer(slot)
      and (@id(slot) is none or @is_same_object(slot, before))
  }
}

// Objects may have gone, but each that's left is intact.
pub spec fn Objects.keeps_survivors(self, before: Objects<F>) -> Bool {
  every slot: Slot { @id(slot) is none or @is_intact(slot, before) }
}

// Objects may have gone, and of those that are left, only this end's inbox may have changed.
pub spec fn Objects.keeps_other_survivors(self, end: Slot, before: Objects<F>) -> Bool {
  @only_releases(before) and every slot: Slot {
    slot == end or @id(slot) is none or @has_same_inbox(slot, before)
  }
}

// Each object has the id that its slot had before, or one that hadn't been given out.
pub spec fn Objects.reuses_no_id(self, before: Objects<F>) -> Bool {
  @next_id >= before.next_id and every slot: Slot {
    if @id(slot) is some(id) { before.id(slot) == id or id >= before.next_id }
  }
}

// ## What's reported as released

// The host may open equal files, so files are followed by counting each value.
pub spec fn Objects.files_like(self, file: F) -> Int {
  @slots.count(
    held => held is some(object) and object.body is :file(kept) and identical(kept, file)
  )
}

spec fn Objects.ends_named(self, id: ObjectId) -> Int {
  @slots.count(held => held is some(object) and object.body is :end(_) and object.id == id)
}

spec fn Released.files_like(self, file: F) -> Int { @files.count(each => identical(each, file)) }

spec fn Released.ends_named(self, id: ObjectId) -> Int { @channels.count_of(id) }

pub spec fn Objects.keeps_files(self, before: Objects<F>) -> Bool {
  every file: F { @files_like(file) == before.files_like(file) }
}

// Between them, the reports have each file and each end that has gone, once, and nothing else.
pub spec fn Objects.has_reported(self, reports: [Released<F>], before: Objects<F>) -> Bool {
  (every file: F {
    reports.sum(report => report.files_like(file)) == before.files_like(file) - @files_like(file)
  })
    and every id: ObjectId {
      reports.sum(report => report.ends_named(id)) == before.ends_named(id) - @ends_named(id)
    }
}

// The same, of what one report has gained.
spec fn Objects.adds_to_report(
  self,
  report: Released<F>,
  before: Objects<F>,
  earlier: Released<F>,
) -> Bool {
  (every file: F {
    @files_like(file) + report.files_like(file)
      == before.files_like(file) + earlier.files_like(file)
  })
    and every id: ObjectId {
      @ends_named(id) + report.ends_named(id) == before.ends_named(id) + earlier.ends_named(id)
    }
}

// ## What senders are charged

// How many descriptors that a process has sent are waiting, in all inboxes.
pub spec fn Objects.sent_by(self, sender: Pid) -> Int {
  claim result >= 0

  @slots.sum(held => descriptors_from(messages_of(held), sender))
}

// Each process has as many descriptors waiting as it did.
spec fn Objects.keeps_sent(self, before: Objects<F>) -> Bool {
  every pid: Pid { @sent_by(pid) == before.sent_by(pid) }
}

// No process has more descriptors waiting than it did, though it may have fewer.
spec fn Objects.sends_nothing(self, before: Objects<F>) -> Bool {
  every pid: Pid { @sent_by(pid) <= before.sent_by(pid) }
}

// Each running process is charged for just the descriptors that it has waiting.
pub spec fn Objects.charges_exactly(self, senders: Processes) -> Bool {
  every pid: Pid {
    if senders.is_running(pid) { senders.charged(pid) == @sent_by(pid) }
  }
}

// Each sender that's running was refunded for just those of its descriptors that left the inboxes.
spec fn Objects.refunds_exactly(
  self,
  senders: Processes,
  before: Objects<F>,
  earlier: Processes,
) -> Bool {
  senders.only_refunds(earlier) and @sends_nothing(before) and every pid: Pid {
    if earlier.is_running(pid) {
      earlier.charged(pid) - senders.charged(pid) == before.sent_by(pid) - @sent_by(pid)
    }
  }
}

// ## Inboxes that are about to be discarded

// How many copies of an object are in these inboxes, which have been taken from their ends.
spec fn copies_in(inboxes: [Inbox], slot: Slot) -> Int {
  claim result >= 0

  inboxes.sum(each => copies_of(each.cargo.items(), slot))
}

// How many descriptors in these inboxes a process sent.
spec fn sent_in(inboxes: [Inbox], sender: Pid) -> Int {
  claim result >= 0

  inboxes.sum(each => descriptors_from(each.messages.items(), sender))
}

// What a process is charged, beyond the descriptors that it has in the ends' inboxes or in
// `unread`.
spec fn Objects.overcharge(self, senders: Processes, unread: [Inbox], pid: Pid) -> Int {
  if senders.is_running(pid) {
    senders.charged(pid) - @sent_by(pid) - sent_in(unread, pid)
  } else {
    0
  }
}

// Whatever has left the ends' inboxes has joined `unread`, and only the `dropped` copies have come
// off the counts.
spec fn Objects.sets_aside(
  self,
  unread: [Inbox],
  before: Objects<F>,
  earlier: [Inbox],
  dropped: [Reference],
) -> Bool {
  (every slot: Slot {
    @loose_copies(slot) - copies_in(unread, slot)
      == before.loose_copies(slot) - copies_in(earlier, slot) - copies_of(dropped, slot)
  })
    and @sends_nothing(before)
    and every pid: Pid {
      @sent_by(pid) + sent_in(unread, pid) == before.sent_by(pid) + sent_in(earlier, pid)
    }
}

// ## Loans

// How many of a loan's copies are waiting, in all inboxes.
pub spec fn Objects.waiting_under(self, loan: Loan) -> Int {
  claim result >= 0

  @slots.sum(held => copies_under(cargo_of(held), loan))
}

// No message has a borrowed channel end.
pub spec fn Objects.lends_only_files(self) -> Bool {
  every end: Slot {
    every each in @cargo(end) { each.loan is none or not @has_end(each.slot) }
  }
}

// The end has lost a loan's copies, and nothing else. The rest are in the same messages and order.
pub spec fn Objects.has_withdrawn(self, end: Slot, loan: Loan, before: Objects<F>) -> Bool {
  @cargo(end) == without_loan(before.cargo(end), loan)
    and lacks_only_loan(@messages(end), before.messages(end), before.cargo(end), loan)
}

// ## Lemmas

// A copy that's waiting is counted, so its object is open.
proof fn cargo_is_counted<F: Owned>(all: Objects<F>, holder: Slot, slot: Slot) {
  require carries(all.cargo(holder), slot) and all.counts_every_copy()
  claim all.copies_counted(slot) > 0 and all.id(slot) is not none
}

// Nothing that's waiting refers to an object that has been released.
pub proof fn carries_only_open_objects<F: Owned>(all: Objects<F>) {
  require all.counts_every_copy()
  claim every end: Slot {
    every each in all.cargo(end) { all.id(each.slot) is not none }
  }

  prove every end: Slot, each: Reference {
    if all.cargo(end).has(each) { all.id(each.slot) is not none }
  } by {
    cargo_is_counted(all, end, each.slot)
  }
}
