#!/bin/sh
# A program that leaves out most of the calls can be released.
set -eu
. test/support/user.sh

new_program closes <<'END'
import kernel/fdpass { Kernel }

fn main() {
  var kernel = Kernel<Text>.new()
  pid = kernel.spawn()
  deed = kernel.open(pid, "deed")
  for file in kernel.close(pid, deed).files { Console.print(file) }
}
END
release
expect_output deed out/main

new_program recalls <<'END'
import kernel/fdpass { Kernel }

fn main() {
  var kernel = Kernel<Text>.new()
  viewer = kernel.spawn()
  (to_helper, _) = kernel.connect(viewer, kernel.spawn())
  loan = kernel.lend(viewer, to_helper, "render", [kernel.open(viewer, "deed")])
  Console.print("withdrew {kernel.recall(loan).withdrawn}")
}
END
release
expect_output "withdrew 1" out/main
