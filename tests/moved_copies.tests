// Recalling a loan whose copies have moved or gone. Each way for one to do that has to keep the
// index of loans up to date.

import fdpass { Delivery, Fd, Recall, Status }
import ./helpers { receive_one }
import ./office { deed, from_helper, from_viewer, office, to_clerk, to_helper }

test "a recall spares a new process that has the number of a borrower which exited" {
  var (kernel, viewer, helper, _) = office()
  loan = kernel.lend(viewer, to_helper, [], [deed])
  expect receive_one(edit kernel, helper, from_viewer) == Fd(2)
  _ = kernel.exit(helper)
  next = kernel.spawn()
  expect kernel.connect(next, viewer) == (Fd(0), Fd(2))
  expect kernel.open(next, "notes") == Fd(1) and kernel.open(next, "will") == Fd(2)

  expect kernel.recall(loan) == Recall {}
  expect kernel.view(next, Fd(2)) == "will" and kernel.status(viewer, deed).references == 1
}

test "a recall spares a new end that replaces the one where its copy was discarded" {
  var (kernel, viewer, helper, _) = office()
  loan = kernel.lend(viewer, to_helper, [], [deed])
  _ = kernel.close(helper, from_viewer)
  expect kernel.allowance_left(viewer) == 1024
  expect kernel.connect(helper, viewer) == (Fd(0), Fd(2))
  kernel.send(viewer, Fd(2), [], [deed])

  expect kernel.recall(loan) == Recall {}
  expect kernel.receive(helper, Fd(0))
    == :delivered(Delivery { sender: viewer, bytes: [], descriptors: [Fd(2)] })
  expect kernel.view(helper, Fd(2)) == "deed"
  expect kernel.status(helper, Fd(2)) is Status { references: 2, loan: none, .. }
}

test "a recall refunds each sender for its own copies, when several have sent to one end" {
  var (kernel, viewer, helper, clerk) = office()
  loan = kernel.lend(viewer, to_helper, [], [deed])
  expect receive_one(edit kernel, helper, from_viewer) == Fd(2)
  kernel.send(helper, from_viewer, [], [to_clerk, Fd(2)])
  expect kernel.receive(viewer, to_helper)
    == :delivered(Delivery { sender: helper, bytes: [], descriptors: [Fd(2), Fd(3)] })
  kernel.send(helper, to_clerk, [], [Fd(2), Fd(2)])
  kernel.send(viewer, Fd(2), [], [Fd(3), deed])
  expect kernel.allowance_left(viewer) == 1022 and kernel.allowance_left(helper) == 1022

  expect kernel.recall(loan) == Recall { entries: [(viewer, Fd(3)), (helper, Fd(2))], withdrawn: 3 }
  expect kernel.allowance_left(viewer) == 1023 and kernel.allowance_left(helper) == 1024
  expect kernel.receive(clerk, from_helper)
    == :delivered(Delivery { sender: helper, bytes: [], withdrawn: [0, 1] })
  expect kernel.receive(clerk, from_helper)
    == :delivered(Delivery { sender: viewer, bytes: [], descriptors: [Fd(1)], withdrawn: [0] })
  expect kernel.view(clerk, Fd(1)) == "deed" and kernel.status(clerk, Fd(1)).loan is none
}

test "a recall ends the copy that was installed, and not the one that was truncated" {
  var (kernel, viewer, helper, _) = office()
  will = kernel.open(viewer, "will")
  expect will == Fd(2)
  loan = kernel.lend(viewer, to_helper, [], [deed, will])
  for fd in [deed, will] { _ = kernel.close(viewer, fd) }
  :truncated(rest, cut) = kernel.receive(helper, from_viewer, max_descriptors: 1) else {
    panic("expected a truncation")
  }

  expect rest.descriptors == [Fd(2)] and kernel.view(helper, Fd(2)) == "deed"
  expect cut.released.files == ["will"]

  expect kernel.recall(loan) == Recall { entries: [(helper, Fd(2))], files: ["deed"] }
  expect kernel.object_count() == 4
}

test "a recall finds nothing once its only copy has been swept" {
  var (kernel, viewer, helper, _) = office()
  loan = kernel.lend(viewer, to_helper, [], [deed])
  _ = kernel.close(viewer, deed)
  expect kernel.connect(helper, helper) == (Fd(2), Fd(3))
  trapped = [from_viewer, Fd(3)].map(fd => kernel.status(helper, fd).id)
  kernel.send(helper, Fd(2), [], [from_viewer, Fd(3)])
  expect kernel.exit(helper).files.is_empty() and kernel.allowance_left(viewer) == 1023

  sweep = kernel.sweep()
  [group] = sweep.groups else panic("expected one group")
  expect sweep.examined == 2 and group.channels.sorted() == trapped and group.files == ["deed"]
  expect kernel.allowance_left(viewer) == 1024
  expect kernel.recall(loan) == Recall {}
}
