// Recalling a loan.

import fdpass { Fd, Quota, Recall, Released, Status }
import ./helpers { receive_one }
import ./office { deed, from_viewer, office, to_clerk, to_helper }

test "a recall ends its own loan, and not another of the same file" {
  var (kernel, viewer, helper, _) = office()
  loan = kernel.lend(viewer, to_helper, [], [deed])
  expect kernel.allowance_left(viewer) == 1023
  expect receive_one(edit kernel, helper, from_viewer) == Fd(2)
  expect kernel.view(helper, Fd(2)) == "deed"
  expect kernel.file(helper, Fd(2)) fails :read_only
  status = kernel.status(helper, Fd(2))
  expect status is Status { references: 2, in_flight: 0, read_only: true, .. }
    and status.loan == loan

  _ = kernel.lend(viewer, to_helper, [], [deed], read_only: false)
  expect receive_one(edit kernel, helper, from_viewer) == Fd(3)
  kernel.file(helper, Fd(3)).add(" v2")
  expect kernel.view(helper, Fd(2)) == "deed v2"

  expect kernel.recall(loan) == Recall { entries: [(helper, Fd(2))] }
  expect kernel.file(helper, Fd(3)) == "deed v2" and kernel.status(helper, Fd(3)).references == 2
}

test "a recalled entry refers to nothing, and keeps its number and room until it's closed" {
  var (kernel, viewer, helper, _) = office(Quota { table_size: 3 })
  loan = kernel.lend(viewer, to_helper, [], [deed])
  expect receive_one(edit kernel, helper, from_viewer) == Fd(2)
  _ = kernel.recall(loan)

  expect kernel.descriptors(helper) == [Fd(0), Fd(1), Fd(2)]
  expect kernel.view(helper, Fd(2)) fails :recalled
  expect kernel.file(helper, Fd(2)) fails :recalled
  expect kernel.status(helper, Fd(2)) fails :recalled
  expect kernel.receive(helper, Fd(2)) fails :recalled
  expect kernel.send(helper, Fd(2), []) fails :recalled
  expect kernel.send(helper, to_clerk, [], [Fd(2)]) fails :recalled
  expect kernel.lend(helper, to_clerk, [], [Fd(2)]) fails :recalled

  kernel.send(viewer, to_helper, [], [deed])
  expect kernel.receive(helper, from_viewer) is :truncated(_, _)
  expect kernel.close(helper, Fd(2)) == Released {}
  expect kernel.close(helper, Fd(2)) fails :bad_descriptor

  kernel.send(viewer, to_helper, [], [deed])
  expect receive_one(edit kernel, helper, from_viewer) == Fd(2)
  expect kernel.status(helper, Fd(2)).loan is none
}

test "a copy that's sent back to its lender is still borrowed" {
  var (kernel, viewer, helper, _) = office()
  loan = kernel.lend(viewer, to_helper, [], [deed])
  kernel.send(viewer, to_helper, [], [deed])
  for number in [2, 3] {
    expect receive_one(edit kernel, helper, from_viewer) == Fd(number)
  }

  kernel.send(helper, from_viewer, [], [Fd(2)])
  _ = kernel.close(helper, Fd(2))
  expect receive_one(edit kernel, viewer, to_helper) == Fd(2)
  expect kernel.file(viewer, Fd(2)) fails :read_only
  kernel.file(viewer, deed).add(" v2")

  expect kernel.recall(loan) == Recall { entries: [(viewer, Fd(2))] }
  for (pid, fd) in [(viewer, deed), (helper, Fd(3))] {
    expect kernel.file(pid, fd) == "deed v2"
    expect kernel.status(pid, fd) is Status { references: 2, loan: none, .. }
  }
}

test "entries are reported oldest process first, even once a Pid's seat has been reused" {
  var (kernel, viewer, helper, clerk) = office()
  loan = kernel.lend(viewer, to_helper, [], [deed])
  borrowed = receive_one(edit kernel, helper, from_viewer)
  _ = kernel.exit(viewer)
  second = kernel.spawn()
  third = kernel.spawn()
  for pid in [third, second, clerk] {
    (near, far) = kernel.connect(helper, pid)
    kernel.send(helper, near, [], [borrowed, borrowed])
    _ = kernel.receive(pid, far)
  }

  expect kernel.recall(loan) == Recall {
    entries: [
      (helper, Fd(2)),
      (clerk, Fd(2)),
      (clerk, Fd(3)),
      (second, Fd(1)),
      (second, Fd(2)),
      (third, Fd(1)),
      (third, Fd(2)),
    ],
    files: ["deed"],
  }
}
