// The open objects, and their reference counts.

import ./descriptors { Slot }

// Names an object in reports. Ids count up from 0, and are never reused.
pub type ObjectId = distinct Int

// The objects that lost their last reference during a call. The files are the host's again.
pub data Released<F: Owned> { files: List<F> = [] }

pub type Object<F: Owned> {
  pub readonly id: ObjectId,
  pub readonly table_entries: Size = 1,
  file: F,
}

pub type Objects<F: Owned> {
  slots: List<Object<F>?> = [],
  vacant: List<Slot> = [],
  next_id: ObjectId = 0,
}

pub fn Objects.new() -> Objects<F> { Objects {} }

pub fn Objects.count(self) -> Size { @slots.size - @vacant.size }

pub fn Objects.at(self, slot: Slot) -> edit Object<F> {
  @slots[slot] else panic("an object outlives its references")
}

pub fn Objects.file(self, slot: Slot) -> edit F { @at(slot).file }

// Adds a file with one reference, which the caller has to put in a table.
pub fn Objects.add_file(edit self, take file: F) -> Slot {
  slot = @vacant.pop() else {
    @slots.push(none)
    Slot(@slots.size - 1)
  }

  @slots[slot] = Object { id: @next_id, file }
  @next_id += 1
  slot
}

// Gives up a reference that was in a table.
pub fn Objects.close(edit self, slot: Slot, edit released: Released<F>) {
  @at(slot).table_entries -= 1
  if @at(slot).table_entries > 0 { return }
  object = @slots[slot].take() else panic("an object is released once")
  @vacant.push(slot)
  released.files.push(take object.file)
}
