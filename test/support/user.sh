# Does what a user of the package does. Scripts include this from the package's folder.

package=$(pwd)
example_count=$(grep -c '^```stet' README.md)
scratch=$(mktemp -d)
trap 'rm -rf "$scratch"' EXIT

# Ends the script with a message, which names the program whose folder it's in.
fail() {
  printf '%s: %s\n' "$(basename "$PWD")" "$1" >&2
  exit 1
}

# Runs a command, and only shows what it printed if it fails.
quietly() {
  "$@" > "$scratch/log" 2>&1 || { cat "$scratch/log" >&2; fail "$* failed"; }
}

# Makes a new program called $1 from standard input, adds the package as README.md says, and goes
# into its folder.
new_program() {
  cd "$scratch"
  quietly stet new "$1" tool empty < /dev/null
  cd "$1"
  cat > src/main.stet
  quietly stet add "$package" kernel/fdpass
  if grep -q '^import io' src/main.stet; then quietly stet needs src/main.stet --fix; fi
}

# Makes the program's first release, out/main. That has to print what `stet run` does.
release() {
  quietly stet check --fix
  quietly stet release --fresh
  expect_output "$(stet run 2> /dev/null)" out/main
}

# Takes some text, and then a command, which has to succeed and print just that.
expect_output() (
  expected=$1
  shift
  actual=$("$@") || fail "$* failed"
  [ "$actual" = "$expected" ] || fail "$* printed:
$actual
and not:
$expected"
)

# Takes a source file and a line. The program becomes that file, with the line at its main's end.
add_to_main() {
  { sed '$d' "$1"; echo "  $2"; echo "}"; } > src/main.stet
}

# With that line added, the program has to compile.
expect_accepted() {
  add_to_main "$1" "$2"
  quietly stet check
}

# With that line added, the program has to be rejected, with the error $3.
expect_rejected() {
  add_to_main "$1" "$2"
  if stet check > "$scratch/log" 2>&1 || ! grep -q "error: $3:" "$scratch/log"; then
    cat "$scratch/log" >&2
    fail "this wasn't rejected as $3: $2"
  fi
}

# Prints README.md's example number $1, counting from 1.
readme_example() {
  awk -v wanted="$1" '/^```/ { inside = /stet/ && ++seen == wanted; next } inside' "$package/README.md"
}

# Prints the example in README.md that has the text $1.
readme_example_with() {
  for number in $(seq "$example_count"); do
    if readme_example "$number" | grep -qF "$1"; then readme_example "$number"; return; fi
  done

  fail "README.md has no example with $1"
}
