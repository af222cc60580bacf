#!/bin/sh
# Twenty million loans that are never recalled need no more memory than a thousand, however their
# copies end. This measures memory, so the gate doesn't run it. Run it from the package's folder.
set -eu
. test/support/user.sh

new_program finished_loans <<'END'
import io
import kernel/fdpass { Kernel }

type Ending = close | truncation | exit | release | sweep

fn main() {
  [arg] = Env.args() else panic("it takes the number of loans")
  count = arg.to_int() else panic("that's a number")

  var kernel = Kernel<Int>.new()
  viewer = kernel.spawn()
  deed = kernel.open(viewer, 0)
  for number in 0..count {
    helper = kernel.spawn()
    (to_helper, from_viewer) = kernel.connect(viewer, helper)
    _ = kernel.lend(viewer, to_helper, [], [deed])
    match Ending.all[number % Ending.all.size] {
      :close => {
        :delivered(job) = kernel.receive(helper, from_viewer) else panic("the table has room")
        _ = kernel.close(helper, job.descriptors[0])
      }
      :truncation => _ = kernel.receive(helper, from_viewer, max_descriptors: 0)
      :exit => {
        _ = kernel.receive(helper, from_viewer)
        _ = kernel.exit(helper)
      }
      :release => _ = kernel.close(helper, from_viewer)
      :sweep => {
        (entrance, trap) = kernel.connect(helper, helper)
        kernel.send(helper, entrance, [], [from_viewer, trap])
        for fd in [from_viewer, trap] { _ = kernel.close(helper, fd) }
        _ = kernel.sweep()
      }
    }

    if kernel.status(viewer, deed).references != 1 { panic("the loan still has a copy") }
    _ = kernel.exit(helper) catch :no_such_process {}
    _ = kernel.close(viewer, to_helper)
  }

  Console.print(io.read("/proc/self/status").utf8_lossy())
}
END
quietly stet build

# Prints the most memory that the program had, in KiB. The program reads that from Linux itself,
# since the peak that a launcher is told of includes the launcher's own memory.
peak() {
  tmp/main "$1" > "$scratch/status" || fail "it couldn't make $1 loans"
  awk '$1 == "VmHWM:" { print $2; found = 1 } END { exit !found }' "$scratch/status"
}

few=$(peak 1000)
many=$(peak 20000000)
echo "$few KiB for a thousand loans, and $many KiB for twenty million"

# Two runs of the same size differ by a few pages. A bit for each loan would be over 2 MiB.
[ "$many" -le $((few + 1024)) ] || fail "finished loans took more than 1 MiB"
