#!/bin/sh
# Each example in README.md, and the demo, can be released as a user's own program.
set -eu
. test/support/user.sh

for number in $(seq "$example_count"); do
  readme_example "$number" > "$scratch/source"
  new_program "example$number" < "$scratch/source"
  release

  # The sentence after it quotes each line that it prints.
  expect_output "$(grep '^This prints' "$package/README.md" | sed -n "${number}p" |
    sed 's/`\. .*/`/' | grep -o '`[^`]*`' | tr -d '`')" out/main
done

sed 's|^import fdpass|import kernel/fdpass|' "$package/demo/main.stet" > "$scratch/source"
new_program demo < "$scratch/source"
release
