#!/bin/sh
# A recall's time doesn't depend on anything but the loan's copies and the places that have them.
# This grows the kernel in each other way, and times the first recall of a loan with two copies.
set -eu
. test/support/user.sh

new_program shapes <<'END'
import kernel/fdpass { Fd, Kernel, Limits, Loan, Pid, Quota }

const size = 300_000
const roomy = Quota { table_size: 4 * size, allowance: 4 * size }

// Each of these is tried as it is, and again once it's gone.
type Growth =
  | files_in_its_table
  | processes
  | other_loans
  | messages_elsewhere
  | messages_at_its_end
  | copies_in_its_table
  | copies_in_other_tables
  | copies_at_other_ends

// The process holds a copy of the loan, and `entrance` leads to the end where another will wait.
type Scene { kernel: Kernel<Int>, pid: Pid, entrance: Fd, end: Fd, deed: Fd, loan: Loan, held: Fd }

fn Scene.new() -> Scene {
  var kernel = Kernel<Int>.new(Limits { max_messages: 2 * size, max_waiting_descriptors: 2 * size })
  pid = kernel.spawn(roomy)
  (entrance, end) = kernel.connect(pid, pid)
  deed = kernel.open(pid, 0)
  loan = kernel.lend(pid, entrance, [], [deed])
  :delivered(first) = kernel.receive(pid, end) else panic("the table has room")
  Scene { kernel, pid, entrance, end, deed, loan, held: first.descriptors[0] }
}

// Returns the processes that it spawned.
fn Scene.grow(edit self, growth: Growth) -> List<Pid> {
  var others: List<Pid> = [@kernel.spawn(roomy)]
  (near, far) = @kernel.connect(@pid, others[0])
  for n in 0..size {
    match growth {
      :files_in_its_table => _ = @kernel.open(@pid, n)
      :processes => others.push(@kernel.spawn())
      :other_loans => {
        _ = @kernel.lend(@pid, near, [], [@deed])
        if n % 2 == 0 { _ = @kernel.receive(others[0], far) }
      }
      :messages_elsewhere => @kernel.send(@pid, near, [], [@deed])
      :messages_at_its_end => @kernel.send(@pid, @entrance, [], [@deed])
      :copies_in_its_table => {
        @kernel.send(@pid, @entrance, [], [@held])
        _ = @kernel.receive(@pid, @end)
      }
      :copies_in_other_tables | :copies_at_other_ends => {
        other = @kernel.spawn()
        others.push(other)
        (to_other, from_first) = @kernel.connect(@pid, other)
        @kernel.send(@pid, to_other, [], [@held])
        _ = @kernel.close(@pid, to_other)
        if growth is :copies_in_other_tables { _ = @kernel.receive(other, from_first) }
      }
    }
  }

  others
}

fn Scene.shrink(edit self, others: [Pid]) {
  for other in others { _ = @kernel.exit(other) }
  while @kernel.receive(@pid, @end, max_descriptors: 0) is not :empty {}
  for fd in @kernel.descriptors(@pid) {
    if fd > @held { _ = @kernel.close(@pid, fd) }
  }
}

fn time_recall(growth: Growth, is_gone: Bool) -> Duration {
  var scene = Scene.new()
  others = scene.grow(growth)
  if is_gone { scene.shrink(others) }
  scene.kernel.send(scene.pid, scene.entrance, [], [scene.held])

  start = Clock.monotonic()
  report = scene.kernel.recall(scene.loan)
  time = Clock.monotonic() - start
  if report.entries != [(scene.pid, scene.held)] or report.withdrawn != 1 { panic("wrong report") }
  time
}

// These add to the loan's own copies, or to an end that has one, so they may count until they go.
const may_count: List<Growth> =
  [:messages_at_its_end, :copies_in_its_table, :copies_in_other_tables, :copies_at_other_ends]

fn main() -> u8 {
  var code = u8(0)
  for growth in Growth.all {
    for is_gone in [false, true] {
      if may_count.has(growth) and not is_gone { continue }

      // A recall takes a few microseconds, and a look at each thing that grew would take hundreds.
      // A busy machine may hold up any one try.
      var best = time_recall(growth, is_gone)
      for _ in 0..9 {
        if best > 100us { best = min(best, time_recall(growth, is_gone)) }
      }

      Console.print("{growth.name}{if is_gone { ", now gone" } else { "" }}: {best}")
      if best > 100us { code = 1 }
    }
  }

  code
}
END
quietly stet build
tmp/main
