import fdpass { Delivery, Kernel, Limits, Quota }

test "messages arrive whole and in order, in both directions" {
  var kernel = Kernel<Text>.new()
  viewer = kernel.spawn()
  helper = kernel.spawn()
  (near, far) = kernel.connect(viewer, helper)
  kernel.send(viewer, near, "render")
  kernel.send(viewer, near, [])
  kernel.send(helper, far, "ready")
  expect kernel.receive(helper, far) == :delivered(Delivery { sender: viewer, bytes: "render" })
  expect kernel.receive(helper, far) == :delivered(Delivery { sender: viewer, bytes: [] })
  expect kernel.receive(helper, far) is :empty
  expect kernel.receive(viewer, near) == :delivered(Delivery { sender: helper, bytes: "ready" })
}

test "what was sent before a close is received before the hang-up" {
  var kernel = Kernel<Text>.new()
  pid = kernel.spawn()
  (near, far) = kernel.connect(pid, pid)
  near_id = kernel.status(pid, near).id
  kernel.send(pid, near, "bye")
  expect kernel.close(pid, near).channels == [near_id]

  // This reuses the closed end's memory, and mustn't be taken for it.
  _ = kernel.connect(pid, pid)
  expect kernel.send(pid, far, "wait") fails :peer_closed
  expect kernel.receive(pid, far) is :delivered(_)
  expect kernel.receive(pid, far) is :hung_up
}

test "a full channel refuses a message until one is received" {
  var kernel = Kernel<Text>.new(Limits { max_messages: 2, max_bytes: 4 })
  pid = kernel.spawn()
  (near, far) = kernel.connect(pid, pid)
  expect kernel.send(pid, near, "12345") fails :message_too_large
  kernel.send(pid, near, "1234")
  expect kernel.send(pid, near, "5") fails :channel_full
  kernel.send(pid, near, [])
  expect kernel.send(pid, near, []) fails :channel_full
  kernel.send(pid, far, "1234")
  _ = kernel.receive(pid, far)
  kernel.send(pid, near, "5678")
}

test "a channel is made only if both ends fit" {
  var kernel = Kernel<Text>.new()
  one = kernel.spawn(Quota { table_size: 1 })
  full = kernel.spawn(Quota { table_size: 0 })
  (first, second) = each((one, one), (one, full), (full, one))
  expect kernel.connect(first, second) fails :table_full
  expect kernel.descriptors(one).is_empty() and kernel.object_count() == 0
}

test "a file isn't a channel, and a channel isn't a file" {
  var kernel = Kernel<Text>.new()
  pid = kernel.spawn()
  deed = kernel.open(pid, "deed")
  (near, _) = kernel.connect(pid, pid)
  expect kernel.send(pid, deed, []) fails :not_a_channel
  expect kernel.receive(pid, deed) fails :not_a_channel
  expect kernel.file(pid, near) fails :not_a_file
}
