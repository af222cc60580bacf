// What a hostile helper can tie up, and how the host gets it back.

import fdpass { Kernel, Quota }
import ./helpers { give, nest, receive_one }

test "a helper that never reads can use up a small allowance, until it exits" {
  var kernel = Kernel<Text>.new()
  viewer = kernel.spawn(Quota { allowance: 3 })
  stalled = kernel.spawn(Quota { table_size: 1, allowance: 0 })
  (to_stalled, _) = kernel.connect(viewer, stalled)
  (to_other, _) = kernel.connect(viewer, kernel.spawn())
  deed = kernel.open(viewer, "deed")
  kernel.send(viewer, to_stalled, [], [deed, deed, deed])

  _ = kernel.close(viewer, to_stalled)
  expect kernel.sweep().groups.is_empty()
  expect kernel.send(viewer, to_other, [], [deed]) fails :over_allowance
  _ = kernel.exit(stalled)
  kernel.send(viewer, to_other, [], [deed])
}

test "at the defaults, it takes four stalled channels to use up an allowance" {
  var kernel = Kernel<Text>.new()
  viewer = kernel.spawn()
  (to_healthy, _) = kernel.connect(viewer, kernel.spawn())
  deed = kernel.open(viewer, "deed")
  for _ in 0..4 {
    (to_stalled, _) = kernel.connect(viewer, kernel.spawn())
    kernel.send(viewer, to_stalled, [], List.filled(256, deed))
  }

  expect kernel.send(viewer, to_healthy, [], [deed]) fails :over_allowance
}

test "an end that a helper mails back outlasts its exit, until the viewer closes its own" {
  var kernel = Kernel<Text>.new()
  viewer = kernel.spawn(Quota { allowance: 2 })
  helper = kernel.spawn(Quota { allowance: 1 })
  (near, far) = kernel.connect(viewer, helper)
  give(edit kernel, helper, far, [far])
  _ = kernel.exit(helper)
  expect kernel.sweep().groups.is_empty()

  deed = kernel.open(viewer, "deed")
  give(edit kernel, viewer, near, [deed])
  expect kernel.allowance_left(viewer) == 1
  expect kernel.close(viewer, near).files == ["deed"] and kernel.allowance_left(viewer) == 2
}

test "each restart can leave another allowance of ends in a channel that nobody reads" {
  allowance = 8
  var kernel = Kernel<Text>.new()
  viewer = kernel.spawn()
  keeper = kernel.spawn(Quota { table_size: 1, allowance: 0 })
  (to_keeper, _) = kernel.connect(viewer, keeper)
  for restarts in 1..=3 {
    helper = kernel.spawn(Quota { allowance })
    (near, far) = kernel.connect(viewer, helper)
    kernel.send(viewer, near, [], [to_keeper])
    outlet = receive_one(edit kernel, helper, far)
    chain = nest(edit kernel, helper, far, allowance - 1)
    give(edit kernel, helper, outlet, [chain])
    _ = kernel.exit(helper)
    _ = kernel.close(viewer, near)

    swept = kernel.sweep()
    expect swept.examined == restarts * allowance and swept.groups.is_empty()
  }

  _ = kernel.exit(keeper)
  expect kernel.object_count() == 1
}
