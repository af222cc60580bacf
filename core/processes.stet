// The simulated processes, and their limits.

import idmap { Id, IdMap }
import ./descriptors { Table }

// Names a process. Once that has exited, its Pid never names another.
pub type Pid = distinct u64

// One process's limits.
pub data Quota {
  table_size: Size = 1024,  // How many descriptors it may have open.
}

pub type Process { pub descriptors: Table }

pub type Processes { running: IdMap<Process> }

pub fn Processes.new() -> Processes { Processes { running: IdMap.new() } }

pub fn Processes.spawn(edit self, quota: Quota) -> Pid {
  Pid(@running.add(Process { descriptors: Table.new(quota.table_size) }).number())
}

pub fn Processes.get(self, pid: Pid) -> edit Process? { @running.get(id_of(pid)) }

pub fn Processes.remove(edit self, pid: Pid) -> Process? { @running.remove(id_of(pid)) }

fn id_of(pid: Pid) -> Id<Process> { Id.from_number(u64(pid)) }
