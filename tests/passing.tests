import fdpass { Fd, Kernel, Quota }
import ./helpers { give, receive_one }

test "the receiver gets the same open file, and a copy in flight is a reference" {
  var kernel = Kernel<Text>.new()
  viewer = kernel.spawn()
  helper = kernel.spawn()
  (near, far) = kernel.connect(viewer, helper)
  deed = kernel.open(viewer, "deed")
  kernel.send(viewer, near, "sign", [deed])
  expect kernel.status(viewer, deed) is fdpass.Status { references: 2, in_flight: 1, .. }

  received = receive_one(edit kernel, helper, far)
  expect kernel.status(helper, received)
    is fdpass.Status { kind: :file, references: 2, in_flight: 0, .. }
  kernel.file(helper, received).add(", signed")
  expect kernel.file(viewer, deed) == "deed, signed"
  expect kernel.close(viewer, deed).files.is_empty()
  expect kernel.close(helper, received).files == ["deed, signed"]
}

test "a channel that's mailed keeps its messages, and takes more on the way" {
  var kernel = Kernel<Text>.new()
  viewer = kernel.spawn()
  helper = kernel.spawn()
  (near, far) = kernel.connect(viewer, helper)
  (kept, mailed) = kernel.connect(viewer, viewer)
  kernel.send(viewer, kept, [], [kernel.open(viewer, "deed")])
  give(edit kernel, viewer, near, [mailed])
  kernel.send(viewer, kept, [], [kernel.open(viewer, "will")])

  arrived = receive_one(edit kernel, helper, far)
  for name in ["deed", "will"] {
    fd = receive_one(edit kernel, helper, arrived)
    expect kernel.file(helper, fd) == name
  }
}

test "every copy counts against the allowance, on any channel, until it's received" {
  var kernel = Kernel<Text>.new()
  viewer = kernel.spawn(Quota { allowance: 3 })
  helper = kernel.spawn(Quota { allowance: 0 })
  (near, far) = kernel.connect(viewer, helper)
  (other, _) = kernel.connect(viewer, helper)
  deed = kernel.open(viewer, "deed")
  kernel.send(viewer, near, [], [deed, deed])
  expect kernel.send(viewer, other, [], [deed, deed]) fails :over_allowance
  kernel.send(viewer, other, [], [deed])
  kernel.send(viewer, near, "bytes need no allowance")
  expect kernel.allowance_left(viewer) == 0
  _ = kernel.receive(helper, far)
  expect kernel.allowance_left(viewer) == 2 and kernel.allowance_left(helper) == 0
}

test "one bad descriptor refuses the whole message" {
  var kernel = Kernel<Text>.new()
  pid = kernel.spawn(Quota { allowance: 2 })
  (near, far) = kernel.connect(pid, pid)
  deed = kernel.open(pid, "deed")
  expect kernel.send(pid, near, [], [deed, Fd(each(-1, 3))]) fails :bad_descriptor
  expect kernel.status(pid, deed).references == 1 and kernel.allowance_left(pid) == 2
  expect kernel.receive(pid, far) is :empty
}

test "descriptors that don't fit are closed and reported, and the allowance is restored" {
  var kernel = Kernel<Text>.new()
  (table_size, max_descriptors) = each((2, 9), (9, 1))
  viewer = kernel.spawn(Quota { allowance: 3 })
  helper = kernel.spawn(Quota { table_size })
  (near, far) = kernel.connect(viewer, helper)
  opened = ["deed", "will", "lease"].map(name => kernel.open(viewer, name))
  ids = opened.map(fd => kernel.status(viewer, fd).id)
  kernel.send(viewer, near, "render", opened)
  _ = kernel.close(viewer, opened[2])

  :truncated(delivery, truncation) =
    kernel.receive(helper, far, max_descriptors) else panic("expected a truncation")
  expect delivery.bytes == "render" and delivery.descriptors == [Fd(1)]
  expect kernel.file(helper, Fd(1)) == "deed"
  expect truncation.closed == ids[1..] and truncation.released.files == ["lease"]
  expect kernel.status(viewer, opened[1]).references == 1
  expect kernel.allowance_left(viewer) == 3
}

test "truncating a channel discards what was inside it" {
  var kernel = Kernel<Text>.new()
  viewer = kernel.spawn(Quota { allowance: 2 })
  helper = kernel.spawn(Quota { table_size: 1 })
  (near, far) = kernel.connect(viewer, helper)
  (kept, mailed) = kernel.connect(viewer, viewer)
  deed = kernel.open(viewer, "deed")
  give(edit kernel, viewer, kept, [deed])
  give(edit kernel, viewer, near, [mailed])

  :truncated(_, truncation) = kernel.receive(helper, far) else panic("expected a truncation")
  expect truncation.released.channels == truncation.closed and truncation.released.files == ["deed"]
  expect kernel.allowance_left(viewer) == 2
  expect kernel.receive(viewer, kept) is :hung_up
}

test "a receiver that exits without reading gives back the files and the allowance" {
  var kernel = Kernel<Text>.new()
  viewer = kernel.spawn(Quota { allowance: 1 })
  helper = kernel.spawn()
  (near, _) = kernel.connect(viewer, helper)
  deed = kernel.open(viewer, "deed")
  give(edit kernel, viewer, near, [deed])
  expect kernel.exit(helper).files == ["deed"] and kernel.allowance_left(viewer) == 1
}

test "a message outlives its sender, and the refund doesn't go to a later process" {
  var kernel = Kernel<Text>.new()
  viewer = kernel.spawn()
  helper = kernel.spawn()
  (near, far) = kernel.connect(viewer, helper)
  kernel.send(viewer, near, [], [kernel.open(viewer, "deed")])
  expect kernel.exit(viewer).files.is_empty()

  later = kernel.spawn(Quota { allowance: 1 })
  fd = receive_one(edit kernel, helper, far)
  expect kernel.file(helper, fd) == "deed" and kernel.allowance_left(later) == 1
}
