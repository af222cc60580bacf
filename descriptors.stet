// One process's descriptor table.

import ./loans { Loan }

// A descriptor's number. Any number may be passed in, and one that isn't open finds nothing.
pub type Fd = distinct Int

// Where the kernel keeps an object.
pub type Slot = u32

// A descriptor in a table or a message, and its loan if it's borrowed. Each is counted, so it can't
// outlive its object.
pub data Reference { slot: Slot, loan: Loan? = none }

pub fn Reference.is_read_only(self) -> Bool { @loan is some(loan) and loans.is_read_only(loan) }

// The copy that goes in a message. One that's already borrowed stays under its own loan.
pub fn Reference.mailed(self, new_loan: Loan?) -> Reference {
  Reference { slot: @slot, loan: @loan else new_loan }
}

// A recalled entry refers to nothing. It keeps its number until it's closed, so that the process
// can't mistake another document for it.
pub type Entry = open(Reference) | recalled

// `gaps` has the numbers of the empty entries, so that finding the lowest needs no search.
pub type Table {
  pub readonly capacity: Size,
  pub readonly entries: List<Entry?> = [],
  gaps: Heap<Size> = Heap(),
}
  claim @entries.size <= @capacity
  claim @gaps.size == @entries.count(entry => entry is none)
  claim is_heap(@gaps.items(), is_lower)
  claim every number: Size {
    @gaps.items().count_of(number) == Int(number < @entries.size and @entries[number] is none)
  }

pub fn Table.new(capacity: Size) -> Table {
  claim result.room() == capacity
  claim every fd: Fd { result.get(fd) is none }

  Table { capacity }
}

// How many more descriptors fit.
pub fn Table.room(self) -> Size {
  claim result == @capacity - @entries.count(entry => entry is not none)

  @capacity - @entries.size + @gaps.size
}

pub fn Table.get(self, fd: Fd) -> Entry? { try @entries.get(Int(fd)) }

pub fn Table.reference(self, fd: Fd) -> Reference? { reference_in(@get(fd)) }

// Gives the object the lowest number that's free.
internal fn Table.install(edit self, reference: Reference) -> Fd {
  proved require @room() > 0
  claim (old self).get(result) is none and @get(result) == :open(reference)
  claim every fd: Fd { fd == result or @get(fd) == (old self).get(fd) }
  claim result >= 0 and every fd: Fd {
    if 0 <= fd < result { @get(fd) is not none }
  }

  claim @room() == (old self).room() - 1
  claim every other: Slot {
    @entries_for(other) == (old self).entries_for(other) + Int(other == reference.slot)
  }

  if @gaps.pop(is_lower) is some(gap) {
    @entries[gap] = :open(reference)
    return Fd(gap)
  }

  @entries.push(:open(reference))
  Fd(@entries.size - 1)
}

pub fn Table.remove(edit self, fd: Fd) -> Entry? {
  claim result == (old self).get(fd) and @get(fd) is none
  claim every other: Fd { other == fd or @get(other) == (old self).get(other) }
  claim every other: Slot {
    @entries_for(other) == (old self).entries_for(other) - Int(reference_in(result)?.slot == other)
  }

  claim if result is none { identical(self, old self) } else { @room() == (old self).room() + 1 }

  entry = try @get(fd)
  @entries[Int(fd)] = none
  @gaps.push(Int(fd), is_lower)
  entry
}

// Makes an entry refer to nothing. The caller has to give up its reference.
internal fn Table.mark_recalled(edit self, fd: Fd) -> Slot {
  proved require @reference(fd) is not none
  claim (old self).reference(fd)?.slot == result and @get(fd) == :recalled
  claim every other: Fd { other == fd or @get(other) == (old self).get(other) }
  claim every other: Slot {
    @entries_for(other) == (old self).entries_for(other) - Int(other == result)
  }

  claim @room() == (old self).room()
  claim never panics

  reference = @reference(fd) else panic("the entry was found")
  @entries[Int(fd)] = :recalled
  reference.slot
}

// The open numbers, lowest first.
pub fn Table.numbers(self) -> List<Fd> {
  claim result.is_sorted()
  claim every fd: Fd { result.count_of(fd) == Int(@get(fd) is not none) }

  var numbers = List<Fd>()
  for number, entry in @entries {
    invariant every fd: Fd {
      numbers.count_of(fd) == Int(Int(fd) < number and @get(fd) is not none)
    }

    if entry is not none { numbers.push(Fd(number)) }
  }

  numbers
}

pub fn Table.slots(self) -> List<Slot> {
  claim every slot: Slot { result.count_of(slot) == @entries_for(slot) }

  @entries.filter_map(entry => reference_in(entry)?.slot)
}

pub spec fn Table.entries_for(self, slot: Slot) -> Int {
  @entries.count(entry => reference_in(entry)?.slot == slot)
}

pub fn reference_in(entry: Entry?) -> Reference? {
  if entry is some(:open(reference)) { reference } else { none }
}

fn is_lower(a: Size, b: Size) -> Bool { a < b }
