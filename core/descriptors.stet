// One process's descriptor table.

// A descriptor's number. Any number may be passed in, and one that isn't open finds nothing.
pub type Fd = distinct Int

// Where the kernel keeps an object. Each Slot in a table or a message is one counted reference, so
// it can't outlive its object.
pub type Slot = u32

// `gaps` has the numbers of the empty entries, so that finding the lowest needs no search.
pub type Table { capacity: Size, entries: List<Slot?> = [], gaps: Heap<Size> = Heap() }

pub fn Table.new(capacity: Size) -> Table { Table { capacity } }

pub fn Table.open_count(self) -> Size { @entries.size - @gaps.size }

// How many more descriptors fit.
pub fn Table.room(self) -> Size { @capacity - @open_count() }

pub fn Table.get(self, fd: Fd) -> Slot? { try @entries.get(Int(fd)) }

// Gives the object the lowest number that's free.
pub fn Table.install(edit self, slot: Slot) -> Fd {
  require @room() > 0

  if @gaps.pop(is_lower) is some(gap) {
    @entries[gap] = slot
    return Fd(gap)
  }

  @entries.push(slot)
  Fd(@entries.size - 1)
}

pub fn Table.remove(edit self, fd: Fd) -> Slot? {
  slot = try @get(fd)
  @entries[Int(fd)] = none
  @gaps.push(Int(fd), is_lower)
  slot
}

// The open numbers, lowest first.
pub fn Table.numbers(self) -> List<Fd> {
  var numbers = List<Fd>()
  for number, entry in @entries {
    if entry is not none { numbers.push(Fd(number)) }
  }

  numbers
}

pub fn Table.slots(self) -> List<Slot> { @entries.filter_map(entry => entry) }

fn is_lower(a: Size, b: Size) -> Bool { a < b }
