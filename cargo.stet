// Every change to an end's cargo, so that just this file has to keep up `loans_in_inboxes`.
// entries.stet does the same for tables.

part of objects

// Puts a new reference to an object in flight, at the back of an end's cargo.
fn Objects.load(edit self, end: Slot, reference: Reference) {
  proved require @has_end(end) and @id(reference.slot) is not none
  claim @keeps_entries(old self) and @keeps_loose_copies(old self) and @keeps_objects(old self)
  claim @keeps_other_inboxes(end, old self) and @messages(end) == (old self).messages(end)
  claim @cargo(end) == (old self).cargo(end) + [reference]
  claim @keeps_sent(old self)
  claim never panics except [out_of_numbers]

  edit object = @at(reference.slot)
  if object.references() == max_size { out_of_numbers("references") }
  object.in_flight += 1
  @inbox(end).load(reference)
  if reference.loan is some(loan) { @loans_in_inboxes.add(loan, end) }
}

// Takes the reference at the front of an end's cargo. The caller has to put it in a table, or close
// it.
fn Objects.unload(edit self, end: Slot) -> Reference {
  proved require @spare_cargo(end) > 0
  proved require @counts_every_copy()
  claim every other: Slot {
    @entries_counted(other) == (old self).entries_counted(other) + Int(other == result.slot)
  }

  claim @keeps_loose_copies(old self) and @keeps_objects(old self) and @keeps_sent(old self)
  claim @keeps_other_inboxes(end, old self) and @has_unloaded(end, 1, old self)
  claim (old self).cargo(end).first() == result
  claim never panics

  reference = @inbox(end).unload()
  if reference.loan is some(loan) { @loans_in_inboxes.remove(loan, end, 1) }
  @land(reference.slot)
  reference
}

// Takes all that waits at an end. The caller has to discard it.
fn Objects.seize(edit self, end: Slot) -> Inbox {
  proved require @has_end(end)
  claim @keeps_entries(old self) and @keeps_objects(old self)
  claim @keeps_other_inboxes(end, old self) and @cargo(end).is_empty() and @messages(end).is_empty()
  claim every other: Slot {
    @loose_copies(other) == (old self).loose_copies(other) + copies_of(result.cargo.items(), other)
  }

  claim every pid: Pid {
    @sent_by(pid) == (old self).sent_by(pid) - descriptors_from(result.messages.items(), pid)
  }

  claim never panics

  seized = replace(edit @inbox(end), Inbox.new())
  unlist_cargo(edit @loans_in_inboxes, end, seized)
  seized
}

// Records that all of an end's cargo has left it.
fn unlist_cargo(edit index: Whereabouts<Slot>, end: Slot, emptied: Inbox) {
  spec cargo = emptied.cargo.items()

  proved require every loan: Loan { index.count(loan, end) == copies_under(cargo, loan) }
  claim every loan: Loan, other: Slot {
    index.count(loan, other) == if other == end { 0 } else { (old index).count(loan, other) }
  }

  claim never panics

  for done, reference in emptied.cargo {
    invariant every loan: Loan, other: Slot {
      index.count(loan, other)
        == if other == end {
          copies_under(cargo[done..], loan)
        } else {
          (old index).count(loan, other)
        }
    }

    if reference.loan is some(loan) { index.remove(loan, end, 1) }
  }
}

// Takes a loan's copies from one end, and refunds their senders. The caller has to give them up.
fn Objects.withdraw_at(
  edit self,
  end: Slot,
  loan: Loan,
  edit senders: Processes,
) -> List<Reference> {
  proved require @has_end(end) and @spare_cargo(end) == 0 and copies_under(@cargo(end), loan) > 0
  proved require @charges_exactly(senders)
  claim @keeps_entries(old self)
    and @keeps_objects(old self)
    and @keeps_other_inboxes(end, old self)
  claim @has_withdrawn(end, loan, old self) and @spare_cargo(end) == 0
  claim result == (old self).cargo(end).filter(each => each.loan == loan)
  claim @waiting_under(loan) == (old self).waiting_under(loan) - result.size
  claim every other: Slot {
    @loose_copies(other) == (old self).loose_copies(other) + copies_of(result, other)
  }

  claim @refunds_exactly(senders, old self, old senders)
  claim never panics

  copies = @inbox(end).extract_loan(loan, edit senders)
  @loans_in_inboxes.remove(loan, end, copies.size)
  prove copies_under(@cargo(end), loan) == 0
  copies
}

// The ends where a loan's copies wait. They're sorted, so that the order of a recall's files
// doesn't depend on where the copies have been.
fn Objects.ends_with(self, loan: Loan) -> List<Slot> {
  claim every end: Slot {
    result.count_of(end) == Int(copies_under(@cargo(end), loan) > 0)
  }

  claim every end: Slot { result.has(end) or @has_withdrawn(end, loan, self) }
  claim never panics

  var ends = @loans_in_inboxes.places(loan)
  ends.sort()
  ends
}
