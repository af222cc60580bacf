// Claims that can't stand on the functions that they're about.

// A panic or an endless loop that one process could cause would stop the whole host. These two
// lines cover all that fdpass.stet does, even a call that is added later, and each call rules out
// the explicit panics as well. They're here because users don't import this file. In one that they
// did, each of their releases would have to prove the package's claims again.
must only panic explicitly
must terminate

import ./fdpass { Fd, Kernel, Pid, Refusal }

// Kernel.file lends a place, and so can have no claims of its own.
pub fn read_file(kernel: Kernel<Int>, pid: Pid, fd: Fd) -> Int fails Refusal {
  claim succeeds == (kernel.file_at(pid, fd) is not none and not kernel.is_read_only(pid, fd))
  claim if succeeds { kernel.file_at(pid, fd) == result }
  claim never panics

  kernel.file(pid, fd)
}

// An attempt to change a file through a read-only descriptor changes nothing.
pub fn write_file(edit kernel: Kernel<Int>, pid: Pid, fd: Fd, contents: Int) fails Refusal {
  claim if (old kernel).is_read_only(pid, fd) { fails and identical(kernel, old kernel) }

  kernel.file(pid, fd) = contents
}

// README.md's recipe for reining in a helper. test/rein_in.sh checks that they're the same.
pub fn rein_in(edit kernel: Kernel<Int>, helper: Pid) fails Refusal {
  // It never raises an allowance, and leaves a running helper nothing to spend.
  claim succeeds == ((old kernel).allowance_left(helper) succeeds)
  claim if succeeds {
    kernel.allowance_left(helper) == 0
      and kernel.allowance(helper) <= (old kernel).allowance(helper)
  }

  in_flight = kernel.allowance(helper) - kernel.allowance_left(helper)
  _ = kernel.set_allowance(helper, in_flight)
}
