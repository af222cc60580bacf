// Taking back the copies of a loan. They're all files, so this never releases a channel end.

part of objects

// Withdraws a loan's copies from every waiting message, and returns how many there were.
internal fn Objects.withdraw_everywhere(
  edit self,
  loan: Loan,
  edit senders: Processes,
  edit released: Released<F>,
) -> Size {
  proved require @counts_every_copy() and @has_no_spare_cargo() and @lends_only_files()
  proved require @charges_exactly(senders)
  claim @keeps_entries(old self)
    and @keeps_loose_copies(old self)
    and @only_releases_files(old self)
  claim @refunds_exactly(senders, old self, old senders) and @has_no_spare_cargo()
  claim every end: Slot { @has_withdrawn(end, loan, old self) }
  claim @adds_to_report(released, old self, old released)
  claim result == (old self).waiting_under(loan)
  claim never panics

  ends = @ends_with(loan)
  var copies = List<Reference>()
  for done, holder in ends {
    invariant @keeps_entries(old self) and @keeps_objects(old self)
    invariant @refunds_exactly(senders, old self, old senders) and @has_no_spare_cargo()
    invariant every end: Slot {
      if ends[..done].has(end) {
        @has_withdrawn(end, loan, old self)
      } else {
        @has_same_inbox(end, old self)
      }
    }

    invariant every slot: Slot { @loose_copies(slot) == copies_of(copies, slot) }
    invariant every each in copies { not @has_end(each.slot) }
    invariant copies.size + @waiting_under(loan) == (old self).waiting_under(loan)

    copies.append(@withdraw_at(holder, loan, edit senders))
  }

  prove every held in @slots { copies_under(cargo_of(held), loan) == 0 }
  prove @waiting_under(loan) == 0
  @drop_files(copies, edit released)
  copies.size
}

// Gives up each copy that was withdrawn.
fn Objects.drop_files(edit self, cargo: [Reference], edit released: Released<F>) {
  proved require every slot: Slot { @loose_copies(slot) >= copies_of(cargo, slot) }
  proved require every each in cargo { not @has_end(each.slot) }
  claim @keeps_entries(old self) and @keeps_inboxes(old self) and @only_releases_files(old self)
  claim every slot: Slot {
    @loose_copies(slot) == (old self).loose_copies(slot) - copies_of(cargo, slot)
  }

  claim @adds_to_report(released, old self, old released)
  claim never panics

  for done, reference in cargo {
    invariant @keeps_entries(old self)
      and @keeps_inboxes(old self)
      and @only_releases_files(old self)
    invariant every slot: Slot {
      @loose_copies(slot) == (old self).loose_copies(slot) - copies_of(cargo[..done], slot)
    }

    @land(reference.slot)
    @close_file(reference.slot, edit released)
  }
}

// Gives up a table entry for each of these files.
internal fn Objects.close_files(edit self, files: [Slot], edit released: Released<F>) {
  proved require every slot: Slot { @entries_counted(slot) >= files.count_of(slot) }
  proved require every slot in files { not @has_end(slot) }
  claim every slot: Slot {
    @entries_counted(slot) == (old self).entries_counted(slot) - files.count_of(slot)
  }

  claim @keeps_loose_copies(old self)
    and @keeps_inboxes(old self)
    and @only_releases_files(old self)
  claim every loan: Loan { @waiting_under(loan) == (old self).waiting_under(loan) }
  claim @adds_to_report(released, old self, old released)
  claim never panics

  for done, file in files {
    invariant @keeps_loose_copies(old self)
      and @keeps_inboxes(old self)
      and @only_releases_files(old self)
    invariant every slot: Slot {
      @entries_counted(slot) == (old self).entries_counted(slot) - files[..done].count_of(slot)
    }

    @close_file(file, edit released)
  }
}
