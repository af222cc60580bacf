// Lending a document, and passing a borrowed one on.

import fdpass { Fd, Kernel, Limits, Quota, Status }
import ./helpers { Upload, receive_one }
import ./office { deed, office, to_clerk, to_helper, from_viewer, from_helper }

test "a borrowed copy is read-only unless the lender says otherwise, wherever it's sent" {
  var (kernel, viewer, helper, clerk) = office()
  read_only = each(true, false)
  loan = kernel.lend(viewer, to_helper, [], [deed], read_only)
  kernel.send(helper, to_clerk, [], [receive_one(edit kernel, helper, from_viewer)])
  passed_on = receive_one(edit kernel, clerk, from_helper)

  status = kernel.status(clerk, passed_on)
  expect status.loan == loan and status.read_only == read_only and status.references == 3
  expect kernel.status(viewer, deed) is Status { loan: none, read_only: false, .. }
  expect kernel.view(clerk, passed_on) == "deed"
  if read_only {
    expect kernel.file(clerk, passed_on) fails :read_only
  } else {
    kernel.file(clerk, passed_on).add(" v2")
    expect kernel.view(viewer, deed) == "deed v2"
  }
}

test "only a process's own files may be lent, and the first descriptor at fault gives the reason" {
  var (kernel, viewer, helper, clerk) = office()
  _ = kernel.lend(viewer, to_helper, [], [deed])
  expect receive_one(edit kernel, helper, from_viewer) == Fd(2)

  expect kernel.lend(helper, to_clerk, [], [Fd(2)]) fails :borrowed
  expect kernel.lend(helper, to_clerk, [], [Fd(0)]) fails :not_a_file
  expect kernel.lend(helper, to_clerk, [], [Fd(9), Fd(2)]) fails :bad_descriptor
  expect kernel.lend(helper, to_clerk, [], [Fd(2), Fd(9)]) fails :borrowed
  expect kernel.allowance_left(helper) == 1024 and kernel.receive(clerk, from_helper) is :empty
  expect kernel.lend(viewer, to_helper, [], List.filled(257, deed)) fails :message_too_large
}

test "a lend's refusals keep a send's order" {
  var kernel = Kernel<Text>.new(Limits { max_messages: 0, max_bytes: 1 })
  pid = kernel.spawn(Quota { allowance: 0 })
  (near, far) = kernel.connect(pid, pid)
  will = kernel.open(pid, "will")
  expect kernel.lend(pid, near, []) fails :channel_full
  expect kernel.lend(pid, near, [], [will]) fails :over_allowance
  expect kernel.lend(pid, near, "long", [will]) fails :message_too_large
  expect kernel.lend(pid, near, "long", [will, near]) fails :not_a_file
  _ = kernel.close(pid, far)
  expect kernel.lend(pid, near, "long", [will, near]) fails :peer_closed
  expect kernel.lend(pid, will, "long", [will, near]) fails :not_a_channel
  _ = kernel.exit(pid)
  expect kernel.lend(pid, will, "long", [will, near]) fails :no_such_process
}

test "a borrowed descriptor keeps its file open, even one that can't be copied" {
  var kernel = Kernel<Upload>.new()
  viewer = kernel.spawn()
  helper = kernel.spawn()
  (near, far) = kernel.connect(viewer, helper)
  will = kernel.open(viewer, Upload.new("will")) catch _ { panic("the table has room") }
  _ = kernel.lend(viewer, near, [], [will])
  expect kernel.exit(viewer).files.is_empty()

  :delivered(delivery) = kernel.receive(helper, far) else panic("the table has room")
  expect kernel.view(helper, delivery.descriptors[0]).name == "will"
  expect kernel.close(helper, delivery.descriptors[0]).files[0].name == "will"
}
