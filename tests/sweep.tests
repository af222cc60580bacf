import fdpass { Fd, Kernel, Quota }
import random
import ./helpers { give, nest, receive_one }

test "a ring of ends is released with its files, and the allowance comes back" {
  length = each(1, 2, 5)
  var kernel = Kernel<Text>.new()
  pid = kernel.spawn(Quota { allowance: length + 1 })
  (entrance, first) = kernel.connect(pid, pid)
  last = nest(edit kernel, pid, first, length - 1)
  deed = kernel.open(pid, "deed")
  give(edit kernel, pid, entrance, [last, deed])
  expect kernel.allowance_left(pid) == 0

  // The process can still send into the ring, but could never receive from it.
  [group] = kernel.sweep().groups else panic("expected one group")
  expect group.channels.size == length and group.files == ["deed"]
  expect kernel.allowance_left(pid) == length + 1 and kernel.object_count() == 1
  expect kernel.send(pid, entrance, []) fails :peer_closed
  expect kernel.sweep().examined == 0
}

test "a ring is kept for as long as a chain of receives could reach it" {
  depth = each(1, 2, 5)
  var kernel = Kernel<Text>.new()
  pid = kernel.spawn()
  (entrance, ring) = kernel.connect(pid, pid)
  deed = kernel.open(pid, "deed")
  give(edit kernel, pid, entrance, [deed])
  kernel.send(pid, entrance, [], [ring])
  var reached = nest(edit kernel, pid, ring, depth)

  swept = kernel.sweep()
  expect swept.examined == depth and swept.groups.is_empty()
  for _ in 0..=depth { reached = receive_one(edit kernel, pid, reached) }
  expect kernel.file(pid, reached) == "deed"
}

test "what's inside an abandoned ring survives if it can be reached another way" {
  var kernel = Kernel<Text>.new()
  pid = kernel.spawn()
  (entrance, ring) = kernel.connect(pid, pid)
  (held, mailed) = kernel.connect(pid, pid)
  ring_id = kernel.status(pid, ring).id
  kernel.send(pid, entrance, [], [held, mailed])
  give(edit kernel, pid, entrance, [ring])
  outer = nest(edit kernel, pid, mailed, 1)

  expect kernel.sweep().groups.map(group => group.channels) == [[ring_id]]
  arrived = receive_one(edit kernel, pid, outer)
  expect kernel.status(pid, arrived).references == 1 and kernel.status(pid, held).references == 1
}

test "separate rings are separate groups, oldest first, and a shared file goes with the last" {
  var kernel = Kernel<Text>.new()
  pid = kernel.spawn()
  deed = kernel.open(pid, "deed")
  rings = [kernel.connect(pid, pid), kernel.connect(pid, pid)]
  ids = rings.map(((_, ring)) => kernel.status(pid, ring).id)
  for (entrance, ring) in reverse rings {
    kernel.send(pid, entrance, [], [deed, ring, ring])
    _ = kernel.close(pid, ring)
  }

  expect kernel.exit(pid).files.is_empty()
  [older, newer] = kernel.sweep().groups else panic("expected two groups")
  expect older.channels == [ids[0]] and older.files.is_empty()
  expect newer.channels == [ids[1]] and newer.files == ["deed"]
  expect kernel.object_count() == 0
}

test "files, and channels that a process holds, aren't examined" {
  var kernel = Kernel<Text>.new()
  pid = kernel.spawn()
  (near, far) = kernel.connect(pid, pid)
  deed = kernel.open(pid, "deed")
  give(edit kernel, pid, near, [deed])
  kernel.send(pid, near, [], [far])
  swept = kernel.sweep()
  expect swept.examined == 0 and swept.groups.is_empty()
}

test "a very deep chain is released without recursion, by a close or by the sweep" {
  set_time_limit(120s)
  depth = 100_000
  var kernel = Kernel<Text>.new()
  pid = kernel.spawn(Quota { allowance: depth + 1 })
  (entrance, first) = kernel.connect(pid, pid)
  last = nest(edit kernel, pid, first, depth)
  is_ring = each(false, true)
  if is_ring { kernel.send(pid, entrance, [], [last]) }
  expect kernel.sweep().groups.is_empty()

  closed = kernel.close(pid, last).channels.size
  swept = kernel.sweep().groups.sum(group => group.channels.size)
  expect (closed, swept) == if is_ring { (0, depth + 1) } else { (depth + 1, 0) }
  expect kernel.allowance_left(pid) == depth + 1
}

// The model is too slow for this many ends, so the groups are chosen first and then built.
test "hundreds of groups, made and closed in a shuffled order, come out as they were built" {
  var rng = random.new(each(1, 2, 3)), kernel = Kernel<Text>.new()
  end_count = 3000
  pid = kernel.spawn(Quota { table_size: 2 * end_count, allowance: 2 * end_count })
  var entrances = List<Fd>(), ends = List<Fd>(), members = Map<Int, List<Int>>()
  for number in 0..end_count {
    (entrance, end) = kernel.connect(pid, pid)
    entrances.push(entrance)
    ends.push(end)
    kernel.send(pid, entrance, [], [end])

    // An end joins its group by going inside an earlier member, or by holding one.
    edit group = members.get_or_insert(rng.below(600), [])
    if rng.choice(group) is some(earlier) {
      (outer, inner) = if rng.below(2) == 0 { (earlier, number) } else { (number, earlier) }
      kernel.send(pid, entrances[outer], [], [ends[inner]])
    }

    group.push(number)
  }

  expected = members.map((_, group) => group.map(number => kernel.status(pid, ends[number]).id))
  rng.shuffle(edit ends)
  for end in ends { _ = kernel.close(pid, end) }
  expect kernel.sweep().groups.map(group => group.channels.sorted()) == expected
}
