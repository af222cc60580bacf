// The open files and channel ends, and their reference counts.

import ./descriptors { Slot }
import ./inbox { Inbox }

// Names an object in reports. Ids count up from 0, and are never reused.
pub type ObjectId = distinct Int

// The objects that lost their last reference during a call. The files are the host's again.
pub data Released<F: Owned> { files: List<F> = [], channels: List<ObjectId> = [] }

// One end of a channel. `peer` isn't a counted reference, and is cleared when that end is released.
pub type End { pub readonly peer: Slot?, pub inbox: Inbox = Inbox.new() }

type Body<F: Owned> = file(F) | end(End)

pub type Object<F: Owned> {
  pub readonly id: ObjectId,
  pub readonly table_entries: Size = 1,
  body: Body<F>,
}

pub type Objects<F: Owned> {
  slots: List<Object<F>?> = [],
  vacant: List<Slot> = [],
  next_id: ObjectId = 0,
}

pub fn Objects.new() -> Objects<F> { Objects {} }

pub fn Objects.count(self) -> Size { @slots.size - @vacant.size }

pub fn Objects.at(self, slot: Slot) -> edit Object<F> {
  @slots[slot] else panic("an object outlives its references")
}

pub fn Objects.file(self, slot: Slot) -> edit F? {
  if edit @at(slot).body is :file(file) { file } else { none }
}

pub fn Objects.is_end(self, slot: Slot) -> Bool { @at(slot).body is :end(_) }

pub fn Objects.end(self, slot: Slot) -> edit End {
  if edit @at(slot).body is :end(end) { end } else { panic("the slot holds a channel end") }
}

// Adds a file with one reference, which the caller has to put in a table.
pub fn Objects.add_file(edit self, take file: F) -> Slot { @add(:file(file)) }

// Adds both ends of a channel, each with one reference, which the caller has to put in a table.
pub fn Objects.add_channel(edit self) -> (Slot, Slot) {
  first = @add(:end(End { peer: none }))
  second = @add(:end(End { peer: first }))
  @end(first).peer = second
  (first, second)
}

fn Objects.add(edit self, take body: Body<F>) -> Slot {
  slot = @vacant.pop() else {
    @slots.push(none)
    Slot(@slots.size - 1)
  }

  @slots[slot] = Object { id: @next_id, body }
  @next_id += 1
  slot
}

// Gives up a reference that was in a table.
pub fn Objects.close(edit self, slot: Slot, edit released: Released<F>) {
  @at(slot).table_entries -= 1
  if @at(slot).table_entries > 0 { return }
  Object { id, body, .. } = @slots[slot].take() else panic("an object is released once")
  @vacant.push(slot)
  match take body {
    :file(file) => released.files.push(file)
    :end(end) => {
      if end.peer is some(peer) { @end(peer).peer = none }
      released.channels.push(id)
    }
  }
}
