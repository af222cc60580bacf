test "a seat is reused under a new Pid, until its generations run out" {
  var all = Processes.new()
  first = all.spawn(Quota {})
  _ = all.remove(first)
  all.seats[0].generation = u32.max_value() - 1

  last = all.spawn(Quota {})
  expect seat_of(last) == 0 and all.get(first) is none and all.remove(first) is none
  expect all.remove(last) is not none
  expect seat_of(all.spawn(Quota {})) == 1 and all.get(first) is none and all.get(last) is none
}

test "a Pid that was made up finds nothing" {
  var all = Processes.new()
  _ = all.spawn(Quota {})
  pid = Pid(each(u64(1), 1 << 32, u64.max_value()))
  expect all.get(pid) is none and all.remove(pid) is none
}
