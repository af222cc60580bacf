#!/bin/sh
# A file on disk that's lent as README.md shows can be written by its lender, and only read by a
# read-only borrower.
set -eu
. test/support/user.sh

example=$scratch/example
readme_example_with io.open_to_write > "$example"
new_program on_disk < "$example"

expect_output "pay 100
the descriptor is borrowed for reading alone
pay 200" stet run
expect_output "pay 200" cat bill.txt

# These do compile through `file`, so it's only `view` that's refused.
for change in 'write_at(4, "999")' 'resize(0)'; do
  expect_accepted "$example" "kernel.file(viewer, bill).$change"
  expect_rejected "$example" "kernel.view(helper, borrowed).$change" immutable
done

# Nor can it reach past the methods, to the open file inside.
for change in 'write_at(4, "999")' 'write_at_yielding(4, "999")' 'add("0")' 'resize(0)'; do
  expect_rejected "$example" "kernel.view(helper, borrowed).file.$change" other-route
done
