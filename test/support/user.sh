# Does what a user of the package does. Scripts include this from the package's folder.

package=$(pwd)
scratch=$(mktemp -d)
trap 'rm -rf "$scratch"' EXIT

# Runs a command, and only shows what it printed if it fails.
quietly() {
  "$@" > "$scratch/log" 2>&1 || { cat "$scratch/log" >&2; echo "$name: $* failed" >&2; exit 1; }
}

# Makes a new program called $1 from standard input, adds the package as README.md says, and goes
# into its folder.
new_program() {
  name=$1
  cd "$scratch"
  quietly stet new "$name" tool empty < /dev/null
  cd "$name"
  cat > src/main.stet
  quietly stet add "$package" kernel/fdpass
}

# Makes the program's first release. That has to print what `stet run` does, which is left in
# $printed.
release() {
  quietly stet check --fix
  quietly stet release --fresh
  printed=$(out/main)
  expect_printed "$(stet run 2> /dev/null)"
}

expect_printed() {
  [ "$printed" = "$1" ] && return
  printf '%s printed:\n%s\nand not:\n%s\n' "$name" "$printed" "$1" >&2
  exit 1
}

# Prints README.md's example number $1, counting from 1.
readme_example() {
  awk -v wanted="$1" '/^```/ { inside = /stet/ && ++seen == wanted; next } inside' "$package/README.md"
}
