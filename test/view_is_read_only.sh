#!/bin/sh
# A program that tries to change a file through `view` mustn't compile.
set -eu
. test/support/user.sh

example=$scratch/example
cat > "$example" <<'END'
import kernel/fdpass { Kernel }

fn main() {
  var kernel = Kernel<Text>.new()
  pid = kernel.spawn()
  fd = kernel.open(pid, "deed")
  Console.print(kernel.view(pid, fd))
}
END
new_program misuse < "$example"

# Each change does compile through `file`, so it's only `view` that's refused.
expect_accepted "$example" 'kernel.file(pid, fd) = "forged"'
expect_rejected "$example" 'kernel.view(pid, fd) = "forged"' immutable

# A Text that can only be read is a Str, which has no `add`.
expect_accepted "$example" 'kernel.file(pid, fd).add(" v2")'
expect_rejected "$example" 'kernel.view(pid, fd).add(" v2")' unknown-member
