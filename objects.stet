// The open files and channel ends, and their reference counts.

part cargo, closing, mail, object_terms, recall, sweep, sweep_lemmas

import graph { Graph }
import ./descriptors { Fd, Reference, Slot, Table }
import ./inbox {
  Inbox, Message, bytes_in, carries, copies_of, copies_under, descriptors_from, descriptors_in,
  lacks_only_loan, without_loan,
}
import ./loans { Loan }
import ./numbers { max_size, out_of_numbers }
import ./processes { Pid, Processes }
import ./trapped { has_edge }
import ./whereabouts { Whereabouts }

const max_slots = 1 << 32

// Names an object in reports. Ids count up from 0, and are never reused.
pub type ObjectId = distinct Int

// The objects that lost their last reference during a call. The files are the host's again.
pub data Released<F: Owned> { files: List<F> = [], channels: List<ObjectId> = [] }

// One end of a channel. `peer` isn't a counted reference, and is cleared when that end is released.
pub type End { pub readonly peer: Slot?, pub readonly inbox: Inbox = Inbox.new() }

type Body<F: Owned> = file(F) | end(End)

pub type Object<F: Owned> {
  pub readonly id: ObjectId,
  pub readonly table_entries: Size = 1,
  pub readonly in_flight: Size = 0,
  adrift_at: u32? = none,  // Its position in `adrift`, if it's there.
  body: Body<F>,
}
  // An object with no references is gone.
  claim 0 < @table_entries + @in_flight <= max_size
  claim (@adrift_at is not none) == (@table_entries == 0 and @body is :end(_))

pub fn Object.references(self) -> Size { @table_entries + @in_flight }

// `adrift` lists the channel ends that are in flight and in no table. Only those can be trapped, so
// the sweep needn't look at the rest.
pub type Objects<F: Owned> {
  slots: List<Object<F>?> = [],
  vacant: List<Slot> = [],
  pub readonly adrift: List<Slot> = [],
  next_id: ObjectId = 0,
  loans_in_inboxes: Whereabouts<Slot> = Whereabouts.new(),  // cargo.stet keeps this up.
}
  claim @slots.size <= max_slots and @vacant.size == @slots.size - @open_count()
  claim @adrift.size == @ends_in_no_table()
  claim every slot: Slot {
    @vacant.count_of(slot) == Int(slot < @slots.size and @slots[slot] is none)
  }

  claim every position, end in @adrift {
    @position_adrift(end) == position and @entries_counted(end) == 0
  }
  claim every slot: Slot {
    if @position_adrift(slot) is some(position) { @adrift.get(position) == slot }
  }

  // The index counts just the borrowed copies that wait at each end now.
  claim every loan: Loan, end: Slot {
    @loans_in_inboxes.count(loan, end) == copies_under(@cargo(end), loan)
  }

  // No two objects share an id.
  claim every slot: Slot {
    if @id(slot) is some(id) { id < @next_id }
  }
  claim every slot: Slot, other: Slot {
    slot == other or @id(slot) is none or @id(slot) != @id(other)
  }

  // A peer is an open end that points back, and never whatever has since reused its slot.
  claim every slot: Slot {
    if @peer(slot) is some(other) { other != slot and @peer(other) == slot }
  }

pub fn Objects.new() -> Objects<F> { Objects {} }

pub fn Objects.count(self) -> Size {
  claim never panics
  claim result == @open_count()

  @slots.size - @vacant.size
}

pub fn Objects.get(self, slot: Slot) -> read Object<F> { @at(slot) }

fn Objects.at(self, slot: Slot) -> edit Object<F> { object_in(edit @slots, slot) }

pub fn Objects.file(self, slot: Slot) -> edit F? {
  if edit @at(slot).body is :file(file) { file } else { none }
}

pub fn Objects.is_end(self, slot: Slot) -> Bool { @at(slot).body is :end(_) }

pub fn Objects.end(self, slot: Slot) -> read End { end_in(@slots, slot) }

// Whether the end's peer has been released.
internal fn Objects.is_hung_up(self, end: Slot) -> Bool {
  proved require @has_end(end)
  claim result == (@peer(end) is none)
  claim never panics

  @end(end).peer is none
}

fn Objects.inbox(self, end: Slot) -> edit Inbox { end_in(edit @slots, end).inbox }

// These two don't take an Objects, so they can be used midway through a change to one.
fn object_in<F: Owned>(slots: [Object<F>?], slot: Slot) -> edit Object<F> {
  edit held = slots.get(slot) else panic("a slot comes from `add`")
  held else panic("an object outlives its references")
}

fn end_in<F: Owned>(slots: [Object<F>?], slot: Slot) -> edit End {
  if edit object_in(edit slots, slot).body is :end(end) {
    end
  } else {
    panic("the slot holds a channel end")
  }
}

// Adds a file with one reference, which the caller has to put in a table.
pub fn Objects.add_file(edit self, take file: F) -> Slot { @add(:file(file)) }

// Adds both ends of a channel, each with one reference, which the caller has to put in a table.
internal fn Objects.add_channel(edit self) -> (Slot, Slot) {
  proved require @counts_every_copy()
  claim @peer(result.0) == result.1 and @only_adds(old self)
  claim (old self).id(result.0) is none and (old self).id(result.1) is none
  claim @keeps_loose_copies(old self) and @keeps_inboxes(old self) and @keeps_files(old self)
  claim every slot: Slot {
    @entries_counted(slot)
      == (old self).entries_counted(slot) + Int(slot == result.0) + Int(slot == result.1)
  }

  // Neither end takes a slot that a waiting copy refers to, so neither is borrowed.
  claim every end: Slot {
    every each in @cargo(end) { @has_end(each.slot) == (old self).has_end(each.slot) }
  } by {
    carries_only_open_objects(old self)
  }

  claim never panics except [out_of_numbers]

  first = @add(:end(End { peer: none }))
  second = @add(:end(End { peer: none }))
  end_in(edit @slots, first).peer = second
  end_in(edit @slots, second).peer = first
  (first, second)
}

fn Objects.add(edit self, take body: Body<F>) -> Slot {
  proved require body is not :end(end) or (end.peer is none and end.inbox.is_empty())
  claim every other: Slot {
    @entries_counted(other) == (old self).entries_counted(other) + Int(other == result)
  }

  claim @keeps_loose_copies(old self) and @keeps_inboxes(old self)
  claim every file: F {
    @files_like(file)
      == (old self).files_like(file) + Int(body is :file(new) and identical(new, file))
  }

  claim (old self).id(result) is none and @has_end(result) == (body is :end(_))
  claim every other: Slot {
    @peer(other) == (old self).peer(other) and (other == result or @is_same_object(other, old self))
  }

  claim never panics except [out_of_numbers]

  if Int(@next_id) == Int.max_value() { out_of_numbers("objects") }
  slot = @vacant.pop() else {
    if @slots.size == max_slots { out_of_numbers("open objects") }
    @slots.push(none)
    Slot(@slots.size - 1)
  }

  @slots[slot] = Object { id: @next_id, body }
  @next_id += 1
  slot
}

// Counts a copy that has left its inbox as a table entry.
inline fn Objects.land(edit self, slot: Slot) {
  proved require @copies_counted(slot) > 0
  claim every other: Slot {
    @entries_counted(other) == (old self).entries_counted(other) + Int(other == slot)
  }

  claim every other: Slot {
    @loose_copies(other) == (old self).loose_copies(other) - Int(other == slot)
  }

  claim @keeps_objects(old self) and @keeps_inboxes(old self)
  claim never panics

  edit object = @at(slot)
  object.in_flight -= 1
  object.table_entries += 1
  position = object.adrift_at.take() else return
  _ = @adrift.swap_remove(position)
  if @adrift.get(position) is some(moved) { object_in(edit @slots, moved).adrift_at = position }
}
