// Local channels that carry open descriptors between simulated processes.
//
// The host program owns a Kernel, and makes each call on behalf of one of its processes. No call
// waits, and a call that fails changes nothing.

pub module

import ./core/descriptors { Slot }
import ./core/objects { Objects }
import ./core/processes { Process, Processes }

pub type Fd = descriptors.Fd
pub type ObjectId = objects.ObjectId
pub type Pid = processes.Pid
pub type Quota = processes.Quota
pub type Released<F: Owned> = objects.Released<F>

// Why a call was refused.
pub table Refusal | message: Str {
  no_such_process | "the process has exited"
  bad_descriptor  | "the descriptor isn't open"
  table_full      | "the process's table_size leaves no room for another descriptor"
}

Refusal is Shown {
  fn text(self) -> Text { @message }
}

// What a descriptor refers to.
pub data Status { id: ObjectId, references: Size }

// F is the host's own type for an open file. The kernel keeps each one until its last reference
// goes, and then hands it back in a Released.
pub type Kernel<F: Owned> { processes: Processes, objects: Objects<F> }

pub fn Kernel.new() -> Kernel<F> {
  Kernel { processes: Processes.new(), objects: Objects.new() }
}

// Starts a process with an empty table.
pub fn Kernel.spawn(edit self, quota: Quota = Quota {}) -> Pid { @processes.spawn(quota) }

// Ends a process and closes its descriptors.
pub fn Kernel.exit(edit self, pid: Pid) -> Released<F> fails Refusal {
  process = @processes.remove(pid) else fail :no_such_process
  var released = Released<F> {}
  for slot in process.descriptors.slots() { @objects.close(slot, edit released) }
  released
}

// Puts a file that the host has opened in a process's table. If that's refused, the file is
// dropped.
pub fn Kernel.open(edit self, pid: Pid, take file: F) -> Fd fails Refusal {
  edit process = @processes.get(pid) else fail :no_such_process
  if process.descriptors.room() == 0 { fail :table_full }
  process.descriptors.install(@objects.add_file(file))
}

pub fn Kernel.close(edit self, pid: Pid, fd: Fd) -> Released<F> fails Refusal {
  slot = @process(pid).descriptors.remove(fd) else fail :bad_descriptor
  var released = Released<F> {}
  @objects.close(slot, edit released)
  released
}

// Returns the file itself, so a change to it shows through every descriptor that refers to it.
pub fn Kernel.file(self, pid: Pid, fd: Fd) -> edit F fails Refusal {
  slot = @slot(pid, fd)
  @objects.file(slot)
}

pub fn Kernel.status(self, pid: Pid, fd: Fd) -> Status fails Refusal {
  object = @objects.at(@slot(pid, fd))
  Status { id: object.id, references: object.table_entries }
}

// A process's open descriptors, lowest first.
pub fn Kernel.descriptors(self, pid: Pid) -> List<Fd> fails Refusal {
  @process(pid).descriptors.numbers()
}

// How many objects haven't been released.
pub fn Kernel.object_count(self) -> Size { @objects.count() }

fn Kernel.process(self, pid: Pid) -> edit Process fails Refusal {
  @processes.get(pid) else fail :no_such_process
}

fn Kernel.slot(self, pid: Pid, fd: Fd) -> Slot fails Refusal {
  @process(pid).descriptors.get(fd) else fail :bad_descriptor
}
