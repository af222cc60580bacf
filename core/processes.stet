// The simulated processes, and their limits.

import idmap { Id, IdMap }
import ./descriptors { Slot, Table }

// Names a process. Once that has exited, its Pid never names another.
pub type Pid = distinct u64

// One process's limits.
pub data Quota {
  table_size: Size = 1024,  // How many descriptors it may have open.
  allowance: Size = 1024,   // How many that it has sent may be in flight at once.
}

pub type Process { pub descriptors: Table, allowance: Size, pub readonly in_flight: Size = 0 }
  claim @in_flight <= @allowance

pub fn Process.allowance_left(self) -> Size { @allowance - @in_flight }

pub fn Process.charge(edit self, count: Size) {
  proved require count <= @allowance_left()

  @in_flight += count
}

pub type Processes { running: IdMap<Process> }

pub fn Processes.new() -> Processes { Processes { running: IdMap.new() } }

pub fn Processes.spawn(edit self, quota: Quota) -> Pid {
  process = Process { descriptors: Table.new(quota.table_size), allowance: quota.allowance }
  Pid(@running.add(process).number())
}

pub fn Processes.get(self, pid: Pid) -> edit Process? { @running.get(id_of(pid)) }

pub fn Processes.remove(edit self, pid: Pid) -> Process? {
  claim if result is some(process) {
    every slot: Slot {
      @entries_for(slot) == (old self).entries_for(slot) - process.descriptors.entries_for(slot)
    }
  }

  @running.remove(id_of(pid))
}

// Restores the allowance for descriptors that are no longer in flight. A message can outlive its
// sender, and then there's nobody to refund.
pub fn Processes.refund(edit self, sender: Pid, count: Size) {
  claim @only_refunds(old self)
  claim if (old self).get(sender) is some(before) {
    @get(sender)?.in_flight == before.in_flight - count
  }

  if edit @get(sender) is some(process) { process.in_flight -= count }
}

// How many entries refer to an object, in all tables.
pub spec fn Processes.entries_for(self, slot: Slot) -> Int {
  @running.values.sum(process => process.descriptors.entries_for(slot))
}

// No table or allowance has changed, and nobody is charged more than before.
pub spec fn Processes.only_refunds(self, before: Processes) -> Bool {
  (every slot: Slot { @entries_for(slot) == before.entries_for(slot) }) and every pid: Pid {
    if before.get(pid) is some(earlier) {
      @get(pid) is some(later)
        and identical(later.descriptors, earlier.descriptors)
        and later.allowance == earlier.allowance
        and later.in_flight <= earlier.in_flight
    }
  }
}

fn id_of(pid: Pid) -> Id<Process> { Id.from_number(u64(pid)) }
