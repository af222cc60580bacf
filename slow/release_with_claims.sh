#!/bin/sh
# A program that asks for proofs of its own can be released too. Its claim rests on the package's,
# so its release proves those again, for its own type of file and with none of proofs/found/.
# That takes over a minute, so the gate doesn't run it. Run it from the package's folder.
set -eu
. test/support/user.sh

new_program claims <<'END'
must only panic explicitly
must terminate

import kernel/fdpass { Kernel, Pid, Refusal }

data Document { title: Text, pages: Int }

fn rein_in(edit kernel: Kernel<Document>, helper: Pid) fails Refusal {
  claim if succeeds { kernel.allowance_left(helper) == 0 }

  in_flight = kernel.allowance(helper) - kernel.allowance_left(helper)
  _ = kernel.set_allowance(helper, in_flight)
}

fn main() {
  var kernel = Kernel<Document>.new()
  viewer = kernel.spawn()
  helper = kernel.spawn()
  (to_helper, from_viewer) = kernel.connect(viewer, helper)
  deed = kernel.open(viewer, Document { title: "deed", pages: 3 })
  kernel.send(viewer, to_helper, "keep", [deed])
  loan = kernel.lend(viewer, to_helper, "render", [deed])
  rein_in(edit kernel, viewer)
  _ = kernel.receive(helper, from_viewer)
  _ = kernel.recall(loan)
  _ = kernel.close(viewer, deed)
  for file in kernel.exit(helper).files { Console.print("{file.title}, {file.pages} pages") }
  Console.print("examined {kernel.sweep().examined}")
}
END
release
expect_output "deed, 3 pages
examined 0" out/main
