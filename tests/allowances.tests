// Changing a running process's allowance.

import fdpass { Fd, Kernel, Loan, Pid, Quota }
import ./helpers { give, receive_one, receive_whole }
import ./office { deed, office, to_clerk, to_helper, from_viewer, from_helper }

const notes = Fd(2)  // The helper's own file.

fn office_with_notes(helper_quota: Quota = Quota {}) -> (Kernel<Text>, Pid, Pid, Pid) {
  var (kernel, viewer, helper, clerk) = office(helper_quota)
  expect kernel.open(helper, "notes") == notes
  (kernel, viewer, helper, clerk)
}

test "a helper that started with no allowance can be given one" {
  var (kernel, _, helper, clerk) = office_with_notes(Quota { allowance: 0 })
  expect kernel.send(helper, to_clerk, [], [notes]) fails :over_allowance
  expect kernel.set_allowance(helper, 2) == 0

  kernel.send(helper, to_clerk, [], [notes, notes])
  expect kernel.allowance_left(helper) == 0
  expect kernel.send(helper, to_clerk, [], [notes]) fails :over_allowance
  expect receive_whole(edit kernel, clerk, from_helper) == [Fd(1), Fd(2)]
  expect kernel.allowance_left(helper) == 2
}

test "an allowance that's used up can be raised, and a recall comes back to the new one" {
  var (kernel, viewer, _, _) = office_with_notes()
  var loans = List<Loan>()
  for _ in 0..4 {
    (to_stalled, _) = kernel.connect(viewer, kernel.spawn())
    loans.push(kernel.lend(viewer, to_stalled, [], List.filled(256, deed)))
  }

  expect kernel.send(viewer, to_helper, [], [deed]) fails :over_allowance
  expect kernel.set_allowance(viewer, 1500) == 1024
  expect kernel.allowance_left(viewer) == 476

  kernel.send(viewer, to_helper, [], [deed])
  expect kernel.allowance_left(viewer) == 475
  _ = kernel.recall(loans[0])
  expect kernel.allowance_left(viewer) == 731
}

test "with an allowance of 0, a helper still sends bytes and receives, until that's put back" {
  var (kernel, viewer, helper, _) = office_with_notes()
  expect kernel.set_allowance(helper, 0) == 1024
  expect kernel.send(helper, to_clerk, [], [notes]) fails :over_allowance
  expect kernel.lend(helper, to_clerk, [], [notes]) fails :over_allowance
  kernel.send(helper, to_clerk, "still here")
  kernel.send(viewer, to_helper, [], [deed])
  expect receive_one(edit kernel, helper, from_viewer) == Fd(3)

  expect kernel.set_allowance(helper, 1024) == 0
  kernel.send(helper, to_clerk, [], [notes])
  expect kernel.allowance_left(helper) == 1023
}

test "what's in flight counts against a lowered allowance, and comes back to it" {
  var (kernel, viewer, helper, clerk) = office_with_notes()
  everyone = [viewer, helper, clerk]
  kernel.send(helper, to_clerk, [], [notes, notes, notes])
  expect kernel.set_allowance(helper, 5) == 1024
  expect everyone.map(pid => kernel.allowance_left(pid)) == [1024, 2, 1024]

  expect kernel.send(helper, to_clerk, [], [notes, notes, notes]) fails :over_allowance
  kernel.send(helper, to_clerk, [], [notes, notes])
  expect everyone.map(pid => kernel.allowance_left(pid)) == [1024, 0, 1024]

  expect receive_whole(edit kernel, clerk, from_helper) == [Fd(1), Fd(2), Fd(3)]
  expect everyone.map(pid => kernel.allowance_left(pid)) == [1024, 3, 1024]
  expect receive_whole(edit kernel, clerk, from_helper) == [Fd(4), Fd(5)]
  expect everyone.map(pid => kernel.allowance_left(pid)) == [1024, 5, 1024]
}

test "a larger allowance doesn't raise a channel's limits" {
  var (kernel, viewer, _, _) = office_with_notes()
  _ = kernel.set_allowance(viewer, 5000)
  expect kernel.send(viewer, to_helper, [], List.filled(257, deed)) fails :message_too_large
  kernel.send(viewer, to_helper, [], List.filled(256, deed))
  expect kernel.send(viewer, to_helper, [], [deed]) fails :channel_full
  expect kernel.allowance_left(viewer) == 4744
}

test "a process that has exited has no allowance to set, and the next one has its own" {
  var (kernel, _, helper, _) = office_with_notes()
  _ = kernel.set_allowance(helper, 7)
  _ = kernel.exit(helper)
  next = kernel.spawn()
  expect kernel.set_allowance(helper, 9) fails :no_such_process
  expect kernel.allowance(helper) fails :no_such_process
  expect kernel.allowance(next) == 1024 and kernel.allowance_left(next) == 1024
}

test "an allowance can go down to what's in flight, and no further" {
  var (kernel, _, helper, clerk) = office_with_notes()
  kernel.send(helper, to_clerk, [], [notes, notes, notes])
  expect kernel.set_allowance(helper, each(0, 2)) fails :over_allowance
  expect kernel.allowance_left(helper) == 1021

  expect kernel.set_allowance(helper, 3) == 1024
  expect kernel.allowance_left(helper) == 0
  kernel.send(helper, to_clerk, "still here")
  expect receive_whole(edit kernel, clerk, from_helper) == [Fd(1), Fd(2), Fd(3)]
  expect kernel.set_allowance(helper, 0) == 3
}

test "a trapped descriptor holds an allowance up until it's swept" {
  var (kernel, _, helper, _) = office_with_notes()
  (entrance, trap) = kernel.connect(helper, helper)
  give(edit kernel, helper, entrance, [trap])
  expect kernel.set_allowance(helper, 0) fails :over_allowance
  _ = kernel.sweep()
  expect kernel.set_allowance(helper, 0) == 1024
}

test "the largest allowance can be set, used and replaced" {
  largest = 1 << 56
  var (kernel, _, helper, _) = office_with_notes()
  kernel.send(helper, to_clerk, [], [notes])
  expect kernel.set_allowance(helper, largest) == 1024
  kernel.send(helper, to_clerk, [], [notes])
  expect kernel.allowance_left(helper) == largest - 2
  expect kernel.set_allowance(helper, 2) == largest
}

test "lowering an allowance before each send stops a helper that has descriptors in flight" {
  var (kernel, _, helper, clerk) = office_with_notes()
  for _ in 0..3 { kernel.send(helper, to_clerk, [], [notes]) }

  for unread in reverse 0..=3 {
    allowance = kernel.allowance(helper)
    expect allowance == if unread == 3 { 1024 } else { unread + 1 }
    in_flight = allowance - kernel.allowance_left(helper)
    expect in_flight == unread and kernel.set_allowance(helper, in_flight) == allowance
    expect kernel.send(helper, to_clerk, [], [notes]) fails :over_allowance
    if unread > 0 { _ = receive_one(edit kernel, clerk, from_helper) }
  }
}
