// Every change to a table's entries, so that just this file has to keep up `loans_in_tables`.
// cargo.stet does the same for inboxes.

part of processes

// Puts a reference in a process's table, at the lowest number that's free.
internal inline fn Processes.install(edit self, pid: Pid, reference: Reference) -> Fd {
  proved require @room(pid) > 0
  claim (old self).entry(pid, result) is none and @entry(pid, result) == :open(reference)
  claim @keeps_other_entries(pid, result, old self) and @only_changes_table(pid, old self)
  claim @room(pid) == (old self).room(pid) - 1
  claim every slot: Slot {
    @entries_for(slot) == (old self).entries_for(slot) + Int(slot == reference.slot)
  }

  claim never panics

  edit owner = process_in(edit @seats, pid) else panic("it has room")
  fd = owner.descriptors.install(reference)
  if reference.loan is some(loan) { @loans_in_tables.add(loan, (pid, fd)) }
  fd
}

// Takes an entry out of a process's table. The caller has to give up any reference that it has.
pub fn Processes.remove_entry(edit self, pid: Pid, fd: Fd) -> Entry? {
  claim result == (old self).entry(pid, fd) and @entry(pid, fd) is none
  claim @keeps_other_entries(pid, fd, old self) and @only_changes_table(pid, old self)
  claim if result is none { identical(self, old self) }
  claim every slot: Slot {
    @entries_for(slot) == (old self).entries_for(slot) - Int(reference_in(result)?.slot == slot)
  }

  claim never panics

  edit owner = try process_in(edit @seats, pid)
  entry = owner.descriptors.remove(fd)
  if reference_in(entry)?.loan is some(loan) { @loans_in_tables.remove(loan, (pid, fd), 1) }
  entry
}

// Takes out a process, with its whole table. The caller has to give up each reference in that.
pub fn Processes.remove(edit self, pid: Pid) -> Process? {
  claim identical(result, (old self).get(pid)) and @get(pid) is none and @keeps_names(old self)
  claim every other: Pid {
    other == pid or identical(@get(other), (old self).get(other))
  }

  claim if result is some(process) {
    every slot: Slot {
      @entries_for(slot) == (old self).entries_for(slot) - process.descriptors.entries_for(slot)
    }
  } else {
    identical(self, old self)
  }

  claim never panics

  process = try process_in(@seats, pid)
  unlist_table(edit @loans_in_tables, pid, process.descriptors)
  edit seat = @seats[seat_of(pid)]
  removed = seat.process.take()
  if seat.can_be_reused() { @vacant.push(seat_of(pid)) }
  removed
}

// Records that all of a process's entries have gone.
fn unlist_table(edit index: Whereabouts<(Pid, Fd)>, pid: Pid, open: Table) {
  proved require every loan: Loan, fd: Fd {
    index.count(loan, (pid, fd)) == Int(open.reference(fd)?.loan == loan)
  }

  claim every loan: Loan, other: Pid, fd: Fd {
    index.count(loan, (other, fd))
      == if other == pid { 0 } else { (old index).count(loan, (other, fd)) }
  }

  claim never panics

  for done, entry in open.entries {
    invariant every loan: Loan, other: Pid, fd: Fd {
      index.count(loan, (other, fd))
        == if other == pid and Int(fd) < done { 0 } else { (old index).count(loan, (other, fd)) }
    }

    if reference_in(entry)?.loan is some(loan) { index.remove(loan, (pid, Fd(done)), 1) }
  }
}

// Makes each of a loan's entries refer to nothing. It returns them, and the files that they
// referred to, whose references the caller has to give up.
pub fn Processes.recall_entries(edit self, loan: Loan) -> (List<(Pid, Fd)>, List<Slot>) {
  claim @has_recalled(loan, result.0, old self) and @keeps_all_but_tables(old self)
  claim every slot: Slot {
    @entries_for(slot) == (old self).entries_for(slot) - result.1.count_of(slot)
  }

  claim every slot in result.1 { (old self).holds_under(loan, slot) }
  claim never panics

  entries = @entries_under(loan)
  var files = List<Slot>()
  files.reserve(entries.size)
  for done, (pid, fd) in entries {
    invariant @keeps_all_but_tables(old self)
    invariant every slot: Slot {
      @entries_for(slot) == (old self).entries_for(slot) - files.count_of(slot)
    }

    invariant every slot in files { (old self).holds_under(loan, slot) }
    invariant every other: Pid, number: Fd {
      @entry(other, number)
        == if entries[..done].count_of((other, number)) > 0 {
          some(Entry.recalled)
        } else {
          (old self).entry(other, number)
        }
    }

    // Each entry is listed once, so this one is still a copy of the loan.
    prove entries[..done].count_of((pid, fd)) == 0 and entries.count_of((pid, fd)) == 1
    edit borrower = process_in(edit @seats, pid) else panic("it has a table")
    files.push(borrower.descriptors.mark_recalled(fd))
  }

  @loans_in_tables.forget(loan)
  (entries, files)
}

// The entries that are copies of a loan, oldest process first and then lowest number.
fn Processes.entries_under(self, loan: Loan) -> List<(Pid, Fd)> {
  claim every pid: Pid, fd: Fd {
    result.count_of((pid, fd)) == Int(@reference(pid, fd)?.loan == loan)
  }

  claim never panics

  var entries = @loans_in_tables.places(loan)
  if entries.size < 2 { return entries }
  entries.sort_by_int(((_, fd)) => Int(fd))
  prove every (pid, _) in entries { @is_running(pid) }
  entries.sort_by_int(((pid, _)) => process_in(@seats, pid)?.birth else panic("it has a table"))
  entries
}

spec fn Processes.keeps_other_entries(self, pid: Pid, fd: Fd, before: Processes) -> Bool {
  every other: Pid, number: Fd {
    (other == pid and number == fd) or @entry(other, number) == before.entry(other, number)
  }
}

// Whether some table has the object as a copy of the loan.
pub spec fn Processes.holds_under(self, loan: Loan, slot: Slot) -> Bool {
  any pid: Pid, fd: Fd { @reference(pid, fd) == Reference { slot, loan } }
}

// Just the loan's entries have been recalled, and each is listed once.
pub spec fn Processes.has_recalled(
  self,
  loan: Loan,
  listed: [(Pid, Fd)],
  before: Processes,
) -> Bool {
  every pid: Pid, fd: Fd {
    if before.reference(pid, fd)?.loan == loan {
      @entry(pid, fd) == :recalled and listed.count_of((pid, fd)) == 1
    } else {
      @entry(pid, fd) == before.entry(pid, fd) and listed.count_of((pid, fd)) == 0
    }
  }
}
