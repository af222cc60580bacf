#!/bin/sh
# A program that makes every call can be released, with any type of file, and its release has none
# of the package's claims to prove. If it had, then whether it passed would depend on the user's
# type, on which calls they make, and on a search that the package's own proof never ran.
set -eu
. test/support/user.sh

cat > "$scratch/calls" <<'END'

fn main() {
  var kernel = Kernel<Document>.new()
  viewer = kernel.spawn()
  helper = kernel.spawn()
  (to_helper, from_viewer) = kernel.connect(viewer, helper)
  deed = kernel.open(viewer, document(1)) catch _ { panic("the table has room") }
  kernel.file(viewer, deed) = document(2)
  kernel.send(viewer, to_helper, "keep", [deed])
  loan = kernel.lend(viewer, to_helper, "render", [deed])
  Console.print("replaced {kernel.set_allowance(viewer, 5)}")
  Console.print("{kernel.allowance_left(viewer)} of {kernel.allowance(viewer)} left")
  :delivered(job) = kernel.receive(helper, from_viewer) else panic("the table has room")
  Console.print("viewed {number(kernel.view(helper, job.descriptors[0]))}")
  Console.print("{kernel.status(viewer, deed).references} references")
  Console.print("withdrew {kernel.recall(loan).withdrawn}")
  _ = kernel.close(viewer, deed)
  Console.print("{kernel.descriptors(viewer).size} open")
  for file in kernel.exit(helper).files { Console.print("released {number(file)}") }
  Console.print("swept {kernel.sweep().examined} of {kernel.object_count()}")
}
END

for call in $(sed -n 's/^pub fn Kernel\.\([a-z_]*\).*/\1/p' fdpass.stet); do
  grep -q "\.$call(" "$scratch/calls" || fail "this program has to call $call"
done

# Takes a name, a type, how to make a file of that type from n, and how to get n back from the file.
release_with() {
  new_program "$1" <<END
import kernel/fdpass { Kernel }

$2

fn document(n: Int) -> Document { $3 }

fn number(file: Document) -> Int { $4 }
$(cat "$scratch/calls")
END
  release
  if grep '^Proved .*[0-9] claim' out/main.report >&2; then
    fail "its release had to prove the package's claims"
  fi

  expect_output "replaced 1024
3 of 5 left
viewed 2
3 references
withdrew 1
1 open
released 2
swept 0 of 1" out/main
}

release_with number 'type Document = Int' 'n' 'file'
release_with record 'data Document { title: Text, pages: Int }' \
  'Document { title: "deed", pages: n }' 'file.pages'
release_with uncopyable 'unique type Document { pages: List<Int> }' \
  'Document { pages: [n] }' 'file.pages.sum()'
