#!/bin/sh
# A file on disk that's lent as README.md shows can be written by its lender, and only read by a
# read-only borrower.
set -eu
. test/support/user.sh

readme_example_with io.open_to_write > "$scratch/example"
new_program on_disk < "$scratch/example"

printed=$(stet run)
expect_printed "pay 100
the descriptor is borrowed for reading alone
pay 200"
printed=$(cat bill.txt)
expect_printed "pay 200"

# Puts one more line at the end of the example's main.
add_line() {
  { sed '$d' "$scratch/example"; echo "  $1"; echo "}"; } > src/main.stet
}

# Takes a change, and the error that stet has to give for it.
expect_rejected() {
  add_line "kernel.view(helper, borrowed).$1"
  if stet check > "$scratch/log" 2>&1 || ! grep -q "error: $2:" "$scratch/log"; then
    cat "$scratch/log" >&2
    echo "a change through view wasn't rejected as $2: $1" >&2
    exit 1
  fi
}

# These do compile through `file`, so it's only `view` that's refused.
for change in 'write_at(4, "999")' 'resize(0)'; do
  add_line "kernel.file(viewer, bill).$change"
  quietly stet check
  expect_rejected "$change" immutable
done

# Nor can it reach past the methods, to the open file inside.
for change in 'write_at(4, "999")' 'write_at_yielding(4, "999")' 'add("0")' 'resize(0)'; do
  expect_rejected "file.$change" other-route
done
