test "the lowest free number is used first" {
  var open = Table.new(5)
  for slot in 0..4 { _ = open.install(Reference { slot: u32(slot) }) }
  for number in [2, 0, 3] {
    expect open.remove(Fd(number)) == :open(Reference { slot: u32(number) })
  }

  expect open.numbers() == [Fd(1)] and open.room() == 4
  for number in [0, 2, 3, 4] { expect open.install(Reference { slot: 9 }) == Fd(number) }
  expect open.room() == 0
}

test "a number that isn't open finds nothing" {
  var open = Table.new(2)
  _ = open.remove(open.install(Reference { slot: 7 }))
  fd = Fd(each(Int.min_value(), -1, 0, 1, Int.max_value()))
  expect open.get(fd) is none and open.remove(fd) is none and open.room() == 2
}
