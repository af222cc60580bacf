// Claims that can't stand on the functions that they're about.

import ./fdpass { Fd, Kernel, Pid, Refusal }

// Kernel.file lends a place, and so can have no claims of its own.
pub fn read_file(kernel: Kernel<Int>, pid: Pid, fd: Fd) -> Int fails Refusal {
  claim kernel.file_at(pid, fd) == if succeeds { some(result) } else { none }
  claim never panics

  kernel.file(pid, fd)
}
