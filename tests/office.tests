// Where the tests of loans and allowances start.

import fdpass { Fd, Kernel, Pid, Quota }

// The viewer's descriptors, the helper's, and the clerk's.
pub const to_helper = Fd(0)
pub const deed = Fd(1)

pub const from_viewer = Fd(0)
pub const to_clerk = Fd(1)

pub const from_helper = Fd(0)

// Returns a kernel and its viewer, helper and clerk. The viewer has the deed open.
pub fn office(helper_quota: Quota = Quota {}) -> (Kernel<Text>, Pid, Pid, Pid) {
  var kernel = Kernel<Text>.new()
  viewer = kernel.spawn()
  helper = kernel.spawn(helper_quota)
  clerk = kernel.spawn()
  expect kernel.connect(viewer, helper) == (to_helper, from_viewer)
  expect kernel.connect(helper, clerk) == (to_clerk, from_helper)
  expect kernel.open(viewer, "deed") == deed
  (kernel, viewer, helper, clerk)
}
