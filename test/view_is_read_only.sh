#!/bin/sh
# A program that tries to change a file through `view` mustn't compile.
set -eu
mkdir -p tmp

write_program() {
  cat > tmp/misuse.stet <<END
import fdpass { Kernel }

fn main() {
  var kernel = Kernel<Text>.new()
  pid = kernel.spawn()
  fd = kernel.open(pid, "deed")
  $1
  Console.print(kernel.view(pid, fd))
}
END
}

# Each change does compile through `file`, so it's only `view` that's refused.
for change in 'kernel.CALL(pid, fd).add(" v2")' 'kernel.CALL(pid, fd) = "forged"'; do
  write_program "$(echo "$change" | sed s/CALL/file/)"
  stet check tmp/misuse.stet
  write_program "$(echo "$change" | sed s/CALL/view/)"
  if stet check tmp/misuse.stet; then
    echo "a view let the file be changed: $change" >&2
    exit 1
  fi
done

rm tmp/misuse.stet
