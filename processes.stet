// The simulated processes, and their limits.

part entries

import ./descriptors { Entry, Fd, Reference, Slot, Table, reference_in }
import ./loans { Loan }
import ./numbers { out_of_numbers }
import ./whereabouts { Whereabouts }

// Names a process. Once that has exited, its Pid never names another.
pub type Pid = distinct u64

// One process's limits.
pub data Quota {
  table_size: Size = 1024,  // How many descriptors it may have open.
  allowance: Size = 1024,   // How many that it has sent may be in flight at once.
}

pub type Process {
  pub readonly descriptors: Table,
  pub readonly allowance: Size,
  pub readonly in_flight: Size = 0,
  birth: Int,  // How many were spawned before it. Seats are reused, so its Pid doesn't say.
}
  claim @in_flight <= @allowance

pub fn Process.allowance_left(self) -> Size { @allowance - @in_flight }

// A Pid is a seat's number in its low half, and how many processes sat there earlier in its high
// half. An IdMap works the same way, but its claims don't say that a removed id stays unused, and
// the proof that no refund goes to a later process needs that.
type Seat { generation: u32 = 0, process: Process? }

const max_seats = 1 << 32

pub type Processes {
  seats: List<Seat> = [],
  vacant: List<Size> = [],
  births: Int = 0,
  loans_in_tables: Whereabouts<(Pid, Fd)> = Whereabouts.new(),  // entries.stet keeps this up.
}
  claim @seats.size <= max_seats
  claim every number: Size {
    @vacant.count_of(number) == Int(@seats.get(number) is some(seat) and seat.can_be_reused())
  }

  // The index lists just the entries that are borrowed now.
  claim every loan: Loan, pid: Pid, fd: Fd {
    @loans_in_tables.count(loan, (pid, fd)) == Int(reference_in(@entry(pid, fd))?.loan == loan)
  }

pub fn Processes.new() -> Processes { Processes {} }

pub fn Processes.spawn(edit self, quota: Quota) -> Pid {
  claim not (old self).has_named(result)
  claim every pid: Pid {
    @has_named(pid) == (pid == result or (old self).has_named(pid))
  }

  claim every pid: Pid { pid == result or identical(@get(pid), (old self).get(pid)) }
  claim every slot: Slot { @entries_for(slot) == (old self).entries_for(slot) }
  claim @get(result) is some(new)
    and new.descriptors.room() == quota.table_size
    and new.descriptors.capacity == quota.table_size
    and new.allowance == quota.allowance
    and new.in_flight == 0
  claim never panics except [out_of_numbers]

  if @births == Int.max_value() { out_of_numbers("processes") }
  descriptors = Table.new(quota.table_size)
  process = Process { descriptors, allowance: quota.allowance, birth: @births }
  @births += 1
  if @vacant.pop() is some(number) {
    generation = @seats[number].generation + 1
    @seats[number] = Seat { generation, process }
    return pid_of(number, generation)
  }

  if @seats.size == max_seats { out_of_numbers("processes") }
  @seats.push(Seat { process })
  pid_of(@seats.size - 1, 0)
}

pub fn Processes.get(self, pid: Pid) -> read Process? { process_in(@seats, pid) }

// This doesn't take a Processes, so it can be used midway through a change to one, and so can the
// terms that call it.
fn process_in(seats: [Seat], pid: Pid) -> edit Process? {
  edit seat = try seats.get(seat_of(pid))
  if seat.generation == generation_of(pid) { try seat.process } else { none }
}

// Returns the allowance that it replaced.
internal fn Processes.set_allowance(edit self, pid: Pid, allowance: Size) -> Size {
  proved require @is_running(pid) and @charged(pid) <= allowance

  edit process = process_in(edit @seats, pid) else panic("it's running")
  replace(edit process.allowance, allowance)
}

// Spends some of an allowance, on descriptors that are about to be sent.
internal fn Processes.charge(edit self, sender: Pid, count: Size) {
  proved require @is_running(sender) and @charged(sender) + count <= @allowance(sender)

  edit process = process_in(edit @seats, sender) else panic("it's running")
  process.in_flight += count
}

// Restores the allowance for descriptors that are no longer in flight. A message can outlive its
// sender, and then there's nobody to refund.
internal fn Processes.refund(edit self, sender: Pid, count: Size) {
  proved require if @is_running(sender) { count <= @charged(sender) }
  claim @only_refunds(old self) and @keeps_tables(old self)
  claim if (old self).is_running(sender) { @charged(sender) == (old self).charged(sender) - count }
  claim every other: Pid {
    other == sender or @charged(other) == (old self).charged(other)
  }

  claim never panics

  if edit process_in(edit @seats, sender) is some(process) { process.in_flight -= count }
}

fn Seat.can_be_reused(self) -> Bool { @process is none and @generation < u32.max_value() }

fn pid_of(seat: Size, generation: u32) -> Pid {
  proved require seat < max_seats
  claim every pid: Pid {
    (pid == result) == (seat_of(pid) == seat and generation_of(pid) == generation)
  }

  claim seat_of(result) == seat and generation_of(result) == generation

  Pid(u64(generation) * max_seats + u64(seat))
}

fn seat_of(pid: Pid) -> Size { Size(u64(pid) % max_seats) }

fn generation_of(pid: Pid) -> u32 { u32(u64(pid) / max_seats) }

// Whether the Pid has been given out, to a process that may since have exited.
pub spec fn Processes.has_named(self, pid: Pid) -> Bool {
  @seats.get(seat_of(pid)) is some(seat) and generation_of(pid) <= seat.generation
}

pub spec fn Processes.keeps_names(self, before: Processes) -> Bool {
  every pid: Pid {
    if before.has_named(pid) { @has_named(pid) }
  }
}

pub spec fn Processes.keeps_quotas(self, before: Processes) -> Bool {
  every pid: Pid {
    if before.is_running(pid) and @is_running(pid) {
      @allowance(pid) == before.allowance(pid) and @table_size(pid) == before.table_size(pid)
    }
  }
}

pub spec fn Processes.is_running(self, pid: Pid) -> Bool { process_in(@seats, pid) is not none }

pub spec fn Processes.entry(self, pid: Pid, fd: Fd) -> Entry? {
  if process_in(@seats, pid) is some(process) { process.descriptors.get(fd) } else { none }
}

pub spec fn Processes.reference(self, pid: Pid, fd: Fd) -> Reference? {
  claim if result is some(held) { @entries_for(held.slot) > 0 } by { is_counted(self, pid, fd) }

  if @entry(pid, fd) is some(:open(reference)) { reference } else { none }
}

pub spec fn Processes.allowance(self, pid: Pid) -> Int {
  if process_in(@seats, pid) is some(process) { process.allowance } else { 0 }
}

pub spec fn Processes.table_size(self, pid: Pid) -> Int {
  if process_in(@seats, pid) is some(process) { process.descriptors.capacity } else { 0 }
}

// How many more descriptors fit. A process that has exited has no room.
pub spec fn Processes.room(self, pid: Pid) -> Int {
  if process_in(@seats, pid) is some(process) { process.descriptors.room() } else { 0 }
}

pub spec fn Processes.charged(self, pid: Pid) -> Int {
  if process_in(@seats, pid) is some(process) { process.in_flight } else { 0 }
}

// How many entries refer to an object, in all tables.
pub spec fn Processes.entries_for(self, slot: Slot) -> Int {
  @seats.sum(seat => if seat.process is some(process) {
    process.descriptors.entries_for(slot)
  } else {
    0
  })
}

// No table or allowance has changed, and nobody is charged more than before.
pub spec fn Processes.only_refunds(self, before: Processes) -> Bool {
  @keeps_names(before)
    and (every slot: Slot { @entries_for(slot) == before.entries_for(slot) })
    and every pid: Pid {
      if before.get(pid) is some(earlier) {
        @get(pid) is some(later)
          and identical(later.descriptors, earlier.descriptors)
          and later.allowance == earlier.allowance
          and later.in_flight <= earlier.in_flight
      } else {
        @get(pid) is none
      }
    }
}

pub proof fn is_counted(all: Processes, pid: Pid, fd: Fd) {
  claim if all.get(pid) is some(process) and process.descriptors.reference(fd) is some(held) {
    all.entries_for(held.slot) >= process.descriptors.entries_for(held.slot) > 0
  }
}

// Each table's references are its old ones, or else came from `cargo`.
pub spec fn Processes.only_gains(self, cargo: [Reference], before: Processes) -> Bool {
  every pid: Pid, fd: Fd {
    if @reference(pid, fd) is some(held) { before.reference(pid, fd) == held or cargo.has(held) }
  }
}

// Nothing has changed but what's in the tables.
pub spec fn Processes.keeps_all_but_tables(self, before: Processes) -> Bool {
  @keeps_names(before) and every pid: Pid {
    @is_running(pid) == before.is_running(pid)
      and @allowance(pid) == before.allowance(pid)
      and @table_size(pid) == before.table_size(pid)
      and @charged(pid) == before.charged(pid)
  }
}

// Each table has the same entries and the same room.
pub spec fn Processes.keeps_tables(self, before: Processes) -> Bool {
  (every pid: Pid { @room(pid) == before.room(pid) })
    and every pid: Pid, fd: Fd { @entry(pid, fd) == before.entry(pid, fd) }
}

// Every table entry is as it was, and only `owner` has new ones.
pub spec fn Processes.only_installs_in(self, owner: Pid?, before: Processes) -> Bool {
  every pid: Pid, fd: Fd {
    @entry(pid, fd) == before.entry(pid, fd) or (pid == owner and before.entry(pid, fd) is none)
  }
}

// Nothing has changed but what's in one process's table.
pub spec fn Processes.only_changes_table(self, owner: Pid, before: Processes) -> Bool {
  @keeps_all_but_tables(before)
    and every pid: Pid { pid == owner or identical(@get(pid), before.get(pid)) }
}

// Nothing has changed but one process's allowance.
pub spec fn Processes.only_changes_allowance(self, owner: Pid, before: Processes) -> Bool {
  every pid: Pid {
    if pid == owner and before.get(pid) is some(earlier) {
      @get(pid) is some(later)
        and identical(later.descriptors, earlier.descriptors)
        and later.in_flight == earlier.in_flight
        and later.birth == earlier.birth
    } else {
      identical(@get(pid), before.get(pid))
    }
  }
}
