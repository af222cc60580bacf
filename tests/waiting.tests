// The limit on the descriptors that wait at one end.

import fdpass { Delivery, Kernel, Limits, Quota, Refusal }
import ./helpers { give, receive_one }

fn with_limit(max_waiting_descriptors: Size) -> Kernel<Text> {
  Kernel.new(Limits { max_waiting_descriptors })
}

test "a helper that never reads doesn't block sends to another" {
  var kernel = Kernel<Text>.new()
  viewer = kernel.spawn()
  (to_stalled, _) = kernel.connect(viewer, kernel.spawn())
  (to_healthy, _) = kernel.connect(viewer, kernel.spawn())
  deed = kernel.open(viewer, "deed")
  for _ in 0..256 { kernel.send(viewer, to_stalled, [], [deed]) }
  expect kernel.send(viewer, to_stalled, [], [deed]) fails :channel_full
  expect kernel.allowance_left(viewer) == 768
  kernel.send(viewer, to_stalled, "are you there?")
  kernel.send(viewer, to_healthy, [], [deed])
  expect kernel.allowance_left(viewer) == 767
}

test "the limit may be reached, and a receive frees room for what it installs or closes" {
  var kernel = with_limit(3)
  viewer = kernel.spawn(Quota { allowance: 10 })
  helper = kernel.spawn()
  (near, far) = kernel.connect(viewer, helper)
  deed = kernel.open(viewer, "deed")
  kernel.send(viewer, near, [], [deed, deed])
  expect kernel.send(viewer, near, [], [deed, deed]) fails :channel_full
  expect kernel.status(viewer, deed).in_flight == 2 and kernel.allowance_left(viewer) == 8
  kernel.send(viewer, near, [], [deed])
  expect kernel.allowance_left(viewer) == 7

  :truncated(delivery, truncation) =
    kernel.receive(helper, far, max_descriptors: 1) else panic("expected a truncation")
  expect delivery.descriptors.size == 1 and truncation.closed.size == 1
  expect kernel.allowance_left(viewer) == 9
  kernel.send(viewer, near, [], [deed, deed])
  expect kernel.allowance_left(viewer) == 7
}

test "a message's size is refused before the allowance, and that before a full channel" {
  var kernel = with_limit(3)
  viewer = kernel.spawn(Quota { allowance: 2 })
  helper = kernel.spawn()
  (near, _) = kernel.connect(viewer, helper)
  deed = kernel.open(viewer, "deed")
  expect kernel.send(viewer, near, [], [deed, deed, deed, deed]) fails :message_too_large
  expect kernel.send(viewer, near, [], [deed, deed, deed]) fails :over_allowance

  clerk = kernel.spawn(Quota { allowance: 3 })
  (own, _) = kernel.connect(clerk, helper)
  will = kernel.open(clerk, "will")
  kernel.send(clerk, own, [], [will, will, will])
  expect kernel.send(clerk, own, [], [will]) fails :over_allowance
}

test "copies count whoever sent them, even after an exit, and only at their own end" {
  var kernel = with_limit(2)
  viewer = kernel.spawn()
  clerk = kernel.spawn()
  helper = kernel.spawn()
  (near, far) = kernel.connect(viewer, helper)
  (to_clerk, from_viewer) = kernel.connect(viewer, clerk)
  kernel.send(viewer, to_clerk, [], [near])
  clerks_copy = receive_one(edit kernel, clerk, from_viewer)
  will = kernel.open(clerk, "will")
  kernel.send(clerk, clerks_copy, [], [will, will])
  _ = kernel.exit(clerk)

  deed = kernel.open(viewer, "deed")
  expect kernel.allowance_left(viewer) == 1024
  expect kernel.send(viewer, near, [], [deed]) fails :channel_full
  lease = kernel.open(helper, "lease")
  expect kernel.send(helper, far, [], [lease, lease]) succeeds
}

test "a mailed end counts as one, and keeps its own limit" {
  var kernel = with_limit(2)
  pid = kernel.spawn()
  (a, b) = kernel.connect(pid, pid)
  (c, _) = kernel.connect(pid, pid)
  deed = kernel.open(pid, "deed")
  kernel.send(pid, a, [], [deed, deed])
  give(edit kernel, pid, c, [b])
  kernel.send(pid, c, [], [deed])
  expect kernel.send(pid, c, [], [deed]) fails :channel_full
  expect kernel.send(pid, a, [], [deed]) fails :channel_full
}

test "a trapped end keeps its limit too" {
  var kernel = with_limit(2)
  pid = kernel.spawn()
  (entrance, trap) = kernel.connect(pid, pid)
  deed = kernel.open(pid, "deed")
  give(edit kernel, pid, entrance, [trap])
  kernel.send(pid, entrance, [], [deed])
  expect kernel.send(pid, entrance, [], [deed]) fails :channel_full
}

test "a limit of 0 lets only bytes through" {
  var kernel = with_limit(0)
  pid = kernel.spawn()
  (near, far) = kernel.connect(pid, pid)
  kernel.send(pid, near, "render")
  expect kernel.receive(pid, far) == :delivered(Delivery { sender: pid, bytes: "render" })
  deed = kernel.open(pid, "deed")
  expect kernel.send(pid, near, [], [deed]) fails :message_too_large
}

test "both refusals name the limit" {
  refusal = each(Refusal.message_too_large, :channel_full)
  expect "{refusal}".contains("max_waiting_descriptors")
}
