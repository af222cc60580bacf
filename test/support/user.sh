# Does what a user of the package does. Scripts include this from the package's folder.

package=$(pwd)
example_count=$(grep -c '^```stet' README.md)
scratch=$(mktemp -d)
trap 'rm -rf "$scratch"' EXIT

# Runs a command, and only shows what it printed if it fails.
quietly() {
  "$@" > "$scratch/log" 2>&1 || { cat "$scratch/log" >&2; echo "$name: $* failed" >&2; exit 1; }
}

# Makes a new program called $1 from standard input, adds the package as README.md says, and goes
# into its folder.
new_program() {
  name=$1
  cd "$scratch"
  quietly stet new "$name" tool empty < /dev/null
  cd "$name"
  cat > src/main.stet
  quietly stet add "$package" kernel/fdpass
  if grep -q '^import io' src/main.stet; then quietly stet needs src/main.stet --fix; fi
}

# Makes the program's first release. That has to print what `stet run` does, which is left in
# $printed.
release() {
  quietly stet check --fix
  quietly stet release --fresh
  printed=$(out/main)
  expect_printed "$(stet run 2> /dev/null)"
}

expect_printed() {
  [ "$printed" = "$1" ] && return
  printf '%s printed:\n%s\nand not:\n%s\n' "$name" "$printed" "$1" >&2
  exit 1
}

# Prints README.md's example number $1, counting from 1.
readme_example() {
  awk -v wanted="$1" '/^```/ { inside = /stet/ && ++seen == wanted; next } inside' "$package/README.md"
}

# Prints the example in README.md that has the text $1.
readme_example_with() {
  for number in $(seq "$example_count"); do
    if readme_example "$number" | grep -qF "$1"; then readme_example "$number"; return; fi
  done

  echo "README.md has no example with $1" >&2
  exit 1
}
