// Recalling a loan.

import fdpass { Delivery, Fd, Quota, Recall, Released, Status, Sweep, Truncation }
import ./helpers { give, receive_one }
import ./office { deed, from_helper, from_viewer, office, to_clerk, to_helper }

test "a recall ends its own loan, and not another of the same file" {
  var (kernel, viewer, helper, _) = office()
  loan = kernel.lend(viewer, to_helper, [], [deed])
  expect kernel.allowance_left(viewer) == 1023
  expect receive_one(edit kernel, helper, from_viewer) == Fd(2)
  expect kernel.view(helper, Fd(2)) == "deed"
  expect kernel.file(helper, Fd(2)) fails :read_only
  status = kernel.status(helper, Fd(2))
  expect status is Status { references: 2, in_flight: 0, read_only: true, .. }
    and status.loan == loan

  _ = kernel.lend(viewer, to_helper, [], [deed], read_only: false)
  expect receive_one(edit kernel, helper, from_viewer) == Fd(3)
  kernel.file(helper, Fd(3)).add(" v2")
  expect kernel.view(helper, Fd(2)) == "deed v2"

  expect kernel.recall(loan) == Recall { entries: [(helper, Fd(2))] }
  expect kernel.file(helper, Fd(3)) == "deed v2" and kernel.status(helper, Fd(3)).references == 2
}

test "a recalled entry refers to nothing, and keeps its number and room until it's closed" {
  var (kernel, viewer, helper, _) = office(Quota { table_size: 3 })
  loan = kernel.lend(viewer, to_helper, [], [deed])
  expect receive_one(edit kernel, helper, from_viewer) == Fd(2)
  _ = kernel.recall(loan)

  expect kernel.descriptors(helper) == [Fd(0), Fd(1), Fd(2)]
  expect kernel.view(helper, Fd(2)) fails :recalled
  expect kernel.file(helper, Fd(2)) fails :recalled
  expect kernel.status(helper, Fd(2)) fails :recalled
  expect kernel.receive(helper, Fd(2)) fails :recalled
  expect kernel.send(helper, Fd(2), []) fails :recalled
  expect kernel.send(helper, to_clerk, [], [Fd(2)]) fails :recalled
  expect kernel.lend(helper, to_clerk, [], [Fd(2)]) fails :recalled

  kernel.send(viewer, to_helper, [], [deed])
  expect kernel.receive(helper, from_viewer) is :truncated(_, _)
  expect kernel.close(helper, Fd(2)) == Released {}
  expect kernel.close(helper, Fd(2)) fails :bad_descriptor

  kernel.send(viewer, to_helper, [], [deed])
  expect receive_one(edit kernel, helper, from_viewer) == Fd(2)
  expect kernel.status(helper, Fd(2)).loan is none
}

test "a copy that's sent back to its lender is still borrowed" {
  var (kernel, viewer, helper, _) = office()
  loan = kernel.lend(viewer, to_helper, [], [deed])
  kernel.send(viewer, to_helper, [], [deed])
  for number in [2, 3] {
    expect receive_one(edit kernel, helper, from_viewer) == Fd(number)
  }

  kernel.send(helper, from_viewer, [], [Fd(2)])
  _ = kernel.close(helper, Fd(2))
  expect receive_one(edit kernel, viewer, to_helper) == Fd(2)
  expect kernel.file(viewer, Fd(2)) fails :read_only
  kernel.file(viewer, deed).add(" v2")

  expect kernel.recall(loan) == Recall { entries: [(viewer, Fd(2))] }
  for (pid, fd) in [(viewer, deed), (helper, Fd(3))] {
    expect kernel.file(pid, fd) == "deed v2"
    expect kernel.status(pid, fd) is Status { references: 2, loan: none, .. }
  }
}

test "entries are reported oldest process first, even once a Pid's seat has been reused" {
  var (kernel, viewer, helper, clerk) = office()
  loan = kernel.lend(viewer, to_helper, [], [deed])
  borrowed = receive_one(edit kernel, helper, from_viewer)
  _ = kernel.exit(viewer)
  second = kernel.spawn()
  third = kernel.spawn()
  for pid in [third, second, clerk] {
    (near, far) = kernel.connect(helper, pid)
    kernel.send(helper, near, [], [borrowed, borrowed])
    _ = kernel.receive(pid, far)
  }

  expect kernel.recall(loan) == Recall {
    entries: [
      (helper, Fd(2)),
      (clerk, Fd(2)),
      (clerk, Fd(3)),
      (second, Fd(1)),
      (second, Fd(2)),
      (third, Fd(1)),
      (third, Fd(2)),
    ],
    files: ["deed"],
  }
}

test "a recall reaches the copies that were passed on, held or waiting" {
  var (kernel, viewer, helper, clerk) = office()
  loan = kernel.lend(viewer, to_helper, [], [deed])
  _ = kernel.close(viewer, deed)
  expect receive_one(edit kernel, helper, from_viewer) == Fd(2)
  for word in ["first", "second"] { kernel.send(helper, to_clerk, word.bytes, [Fd(2)]) }
  expect receive_one(edit kernel, clerk, from_helper) == Fd(1)
  expect kernel.status(clerk, Fd(1)).read_only and kernel.status(clerk, Fd(1)).loan == loan
  expect kernel.allowance_left(helper) == 1023

  expect kernel.recall(loan)
    == Recall { entries: [(helper, Fd(2)), (clerk, Fd(1))], withdrawn: 1, files: ["deed"] }
  expect kernel.allowance_left(helper) == 1024 and kernel.object_count() == 4
  expect kernel.receive(clerk, from_helper)
    == :delivered(Delivery { sender: helper, bytes: "second", withdrawn: [0] })
  expect kernel.recall(loan) == Recall {}
}

test "a recall follows copies that have moved, and spares whatever has taken their place" {
  var (kernel, viewer, helper, clerk) = office()
  loan = kernel.lend(viewer, to_helper, [], [deed])
  expect receive_one(edit kernel, helper, from_viewer) == Fd(2)
  for _ in 0..2 { kernel.send(helper, to_clerk, [], [Fd(2)]) }
  _ = kernel.close(helper, Fd(2))
  expect kernel.open(helper, "notes") == Fd(2)
  expect receive_one(edit kernel, clerk, from_helper) == Fd(1)
  expect kernel.connect(clerk, clerk) == (Fd(2), Fd(3))
  give(edit kernel, clerk, Fd(2), [from_helper])

  expect kernel.recall(loan) == Recall { entries: [(clerk, Fd(1))], withdrawn: 1 }
  expect kernel.view(helper, Fd(2)) == "notes" and kernel.allowance_left(helper) == 1024
  expect receive_one(edit kernel, clerk, Fd(3)) == from_helper
  expect kernel.receive(clerk, from_helper)
    == :delivered(Delivery { sender: helper, bytes: [], withdrawn: [0] })
}

test "withdrawn copies don't count toward max_descriptors, and aren't a truncation" {
  var (kernel, viewer, helper, clerk) = office()
  loan = kernel.lend(viewer, to_helper, [], [deed])
  expect receive_one(edit kernel, helper, from_viewer) == Fd(2)
  expect kernel.open(helper, "will") == Fd(3) and kernel.open(helper, "lease") == Fd(4)
  kernel.send(helper, to_clerk, [], [Fd(2), Fd(3), Fd(2), Fd(4)])
  expect kernel.allowance_left(helper) == 1020
  expect kernel.recall(loan) == Recall { entries: [(helper, Fd(2))], withdrawn: 2 }
  expect kernel.allowance_left(helper) == 1022

  delivery = Delivery { sender: helper, bytes: [], descriptors: [Fd(1)], withdrawn: [0, 2] }
  if each(true, false) {
    expect kernel.receive(clerk, from_helper, max_descriptors: 1)
      == :truncated(delivery, Truncation { closed: [kernel.status(helper, Fd(4)).id] })
  } else {
    expect kernel.receive(clerk, from_helper, max_descriptors: 2)
      == :delivered(Delivery { ..delivery, descriptors: [Fd(1), Fd(2)] })
    expect kernel.view(clerk, Fd(2)) == "lease"
  }

  expect kernel.view(clerk, Fd(1)) == "will" and kernel.allowance_left(helper) == 1024
}

test "a recall frees the allowance and the room that a helper which never reads has tied up" {
  var (kernel, viewer, _, _) = office()
  stalled = List.filled_by(4, _ => kernel.connect(viewer, kernel.spawn()).0)
  loans = stalled.map(channel => kernel.lend(viewer, channel, [], List.filled(256, deed)))
  expect kernel.send(viewer, to_helper, [], [deed]) fails :over_allowance

  expect kernel.recall(loans[0]) == Recall { withdrawn: 256 }
  expect kernel.allowance_left(viewer) == 256
  kernel.send(viewer, to_helper, [], [deed])
  kernel.send(viewer, stalled[0], [], List.filled(255, deed))
  expect kernel.allowance_left(viewer) == 0
}

test "a recall reaches into a trapped end, after the lender has exited" {
  var (kernel, viewer, helper, _) = office()
  loan = kernel.lend(viewer, to_helper, [], [deed])
  _ = kernel.close(viewer, deed)
  expect receive_one(edit kernel, helper, from_viewer) == Fd(2)
  expect kernel.connect(helper, helper) == (Fd(3), Fd(4))
  trap = kernel.status(helper, Fd(4)).id
  kernel.send(helper, Fd(3), [], [Fd(2), Fd(4)])
  expect kernel.exit(helper).files.is_empty() and kernel.exit(viewer).files.is_empty()

  expect kernel.recall(loan) == Recall { withdrawn: 1, files: ["deed"] }
  expect kernel.sweep() == Sweep { examined: 1, groups: [Released<Text> { channels: [trap] }] }
}

test "positions count in the message as it was sent, whatever the order of its recalls" {
  var (kernel, viewer, helper, clerk) = office()
  loans = List.filled_by(3, _ => kernel.lend(viewer, to_helper, [], [deed]))
  [a, b, c] = loans.map(_ => receive_one(edit kernel, helper, from_viewer)) else panic("three")
  kernel.send(helper, to_clerk, [], [a, a, b, c, a, b, b, c, a])
  for number in each([0, 1], [1, 0]) { _ = kernel.recall(loans[number]) }
  expect kernel.receive(clerk, from_helper) == :delivered(Delivery {
    sender: helper,
    bytes: [],
    descriptors: [Fd(1), Fd(2)],
    withdrawn: [0, 1, 2, 4, 5, 6, 8],
  })
}

test "a loan of nothing is still a new one, and recalling it leaves its message" {
  var (kernel, viewer, helper, _) = office()
  loan = kernel.lend(viewer, to_helper, "job")
  expect kernel.recall(loan) == Recall {}
  expect kernel.lend(viewer, to_helper, "job") != loan
  expect kernel.receive(helper, from_viewer)
    == :delivered(Delivery { sender: viewer, bytes: "job" })
}
