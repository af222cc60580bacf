// Some of what README.md says that the limits don't stop. hostile.tests has the end that's mailed
// back.

import fdpass { Delivery, Fd, Recall }
import ./helpers { receive_one }
import ./office { deed, from_helper, from_viewer, office, to_clerk, to_helper }

test "a Pid or a Loan from another kernel acts on this one's" {
  var (kernel, viewer, _, _) = office()
  var (other, other_viewer, _, _) = office()
  other.file(other_viewer, deed) = "will"
  _ = kernel.lend(viewer, to_helper, [], [deed])
  other_loan = other.lend(other_viewer, to_helper, [], [deed])

  expect kernel.view(other_viewer, deed) == "deed"
  expect kernel.recall(other_loan) == Recall { withdrawn: 1 }
}

test "a helper that has mailed its end on passes documents along, with no allowance and once gone" {
  var (kernel, viewer, helper, clerk) = office()
  kernel.send(helper, to_clerk, [], [from_viewer])
  expect receive_one(edit kernel, clerk, from_helper) == Fd(1)
  expect kernel.set_allowance(helper, 0) == 1024
  kernel.send(viewer, to_helper, [], [deed])

  released = kernel.exit(helper)
  expect released.channels.size == 1 and released.files.is_empty()
  expect kernel.receive(clerk, Fd(1))
    == :delivered(Delivery { sender: viewer, bytes: [], descriptors: [Fd(2)] })
  expect kernel.view(clerk, Fd(2)) == "deed"
}

test "a recall doesn't free a channel that's full of messages" {
  var (kernel, viewer, helper, _) = office()
  for _ in 0..1024 {
    loan = kernel.lend(viewer, to_helper, [], [deed])
    expect kernel.recall(loan) == Recall { withdrawn: 1 }
  }

  expect kernel.lend(viewer, to_helper, [], [deed]) fails :channel_full
  expect kernel.allowance_left(viewer) == 1024
  expect kernel.receive(helper, from_viewer)
    == :delivered(Delivery { sender: viewer, bytes: [], withdrawn: [0] })
  _ = kernel.lend(viewer, to_helper, [], [deed])
}
