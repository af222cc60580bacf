test "the lowest free number is used first" {
  var open = Table.new(5)
  for slot in 0..4 { _ = open.install(u32(slot)) }
  expect open.remove(Fd(2)) == 2 and open.remove(Fd(0)) == 0 and open.remove(Fd(3)) == 3
  expect open.numbers() == [Fd(1)] and open.room() == 4
  for number in [0, 2, 3, 4] { expect open.install(9) == Fd(number) }
  expect open.room() == 0
}

test "a number that isn't open finds nothing" {
  var open = Table.new(2)
  _ = open.remove(open.install(7))
  fd = Fd(each(Int.min_value(), -1, 0, 1, Int.max_value()))
  expect open.get(fd) is none and open.remove(fd) is none and open.room() == 2
}
