#!/bin/sh
# README.md's recipe for reining in a helper is the one that's proved, and can be run again and
# again.
set -eu
. test/support/user.sh

readme_example_with 'fn rein_in' > "$scratch/example"

# Prints the recipe's code, which follows any claims and a blank line.
recipe_in() {
  awk '/fn rein_in/ { inside = 1; next }
    inside && /^}/ { printf "%s", code; exit }
    inside { code = $0 == "" ? "" : code $0 "\n" }' "$1"
}

expect_output "$(recipe_in proved.stet)" recipe_in "$scratch/example"

new_program twice <<END
$(sed '/^fn main/,$d' "$scratch/example")

fn show(kernel: Kernel<Text>, helper: Pid) {
  Console.print("{kernel.allowance(helper)}, with {kernel.allowance_left(helper)} left")
}

fn main() {
  var kernel = Kernel<Text>.new()
  helper = kernel.spawn()
  clerk = kernel.spawn()
  (to_clerk, from_helper) = kernel.connect(helper, clerk)
  notes = kernel.open(helper, "notes")
  for _ in 0..3 { kernel.send(helper, to_clerk, [], [notes]) }
  show(kernel, helper)

  for _ in 0..2 {
    rein_in(edit kernel, helper)
    show(kernel, helper)
  }

  _ = kernel.set_allowance(helper, 2) catch refusal { Console.print(refusal.name) }
  _ = kernel.receive(clerk, from_helper)
  show(kernel, helper)
  rein_in(edit kernel, helper)
  show(kernel, helper)

  _ = kernel.exit(helper)
  _ = kernel.allowance(helper) catch refusal { Console.print(refusal.name) }
}
END
expect_output "1024, with 1021 left
3, with 0 left
3, with 0 left
over_allowance
3, with 1 left
2, with 0 left
no_such_process" stet run
