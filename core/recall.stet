// Taking back the copies of a loan. They're all files, so this never releases a channel end.

part of objects

// Withdraws a loan's copies from every waiting message, and returns how many there were.
pub fn Objects.withdraw(
  edit self,
  loan: Loan,
  edit senders: Processes,
  edit released: Released<F>,
) -> Size {
  var count = 0
  for end in 0..@slots.size {
    if @has_copies(Slot(end), loan) {
      taken = @inbox(Slot(end)).withdraw(loan)
      refund_all(taken, edit senders)
      for reference in taken.cargo {
        @land(reference.slot)
        @close_file(reference.slot, edit released)
      }

      count += taken.cargo.size
    }
  }

  count
}

fn Objects.has_copies(self, slot: Slot, loan: Loan) -> Bool {
  @slots.get(slot) is some(some(object))
    and object.body is :end(end)
    and end.inbox.cargo.any(each => each.loan == loan)
}

// Gives up a table entry for a file.
pub fn Objects.close_file(edit self, slot: Slot, edit released: Released<F>) {
  proved require @entries_counted(slot) > 0 and not @has_end(slot)
  claim every other: Slot {
    @entries_counted(other) == (old self).entries_counted(other) - Int(other == slot)
  }

  claim @keeps_copies(old self) and @keeps_inboxes(old self) and @only_releases_files(old self)
  claim @adds_to_report(released, old self, old released)
  claim released.channels == old released.channels
  claim never panics

  if @at(slot).references() > 1 { return @drop_spare_entry(slot) }

  Object { body, .. } = @remove(slot)
  :file(file) = take body else panic("only files are lent")
  released.files.push(file)
}
