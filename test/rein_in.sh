#!/bin/sh
# README.md's recipe for reining in a helper can be run again and again.
set -eu
. test/support/user.sh

readme_example_with 'fn rein_in' > "$scratch/example"
new_program twice <<END
$(sed '/^fn main/,$d' "$scratch/example")

fn main() {
  var kernel = Kernel<Text>.new()
  helper = kernel.spawn()
  (to_clerk, _) = kernel.connect(helper, kernel.spawn())
  notes = kernel.open(helper, "notes")
  for _ in 0..3 { kernel.send(helper, to_clerk, [], [notes]) }

  for _ in 0..2 {
    _ = rein_in(edit kernel, helper, 1024)
    Console.print("{kernel.allowance_left(helper)} left")
  }
}
END
printed=$(stet run)
expect_printed "0 left
0 left"
