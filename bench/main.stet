// Times the common calls, and the largest shapes that a hostile process could build.

import fdpass { Fd, Kernel, Limits, Loan, Pid, Quota }

const count = 1_000_000

fn main() {
  var kernel = Kernel<Int>.new(Limits { max_waiting_descriptors: count })
  pid = kernel.spawn(Quota { table_size: 4 * count, allowance: 4 * count })
  time_allowances(edit kernel, pid, "in an empty kernel")
  time_passing(edit kernel, pid)
  time_ring(edit kernel, pid)
  time_separate_ends(edit kernel, pid)
  time_loans()
  time_bundle()
}

// Prints the work's result too, so that the work can't be optimized away.
fn timed<E>(label: Str, work: fn() -> Int fails E) fails E {
  start = Clock.monotonic()
  answer = work()
  Console.print("{label}: {answer} in {Clock.monotonic() - start}")
}

// Each change is worked out from the last one's answer, so that none can be skipped.
fn time_allowances(edit kernel: Kernel<Int>, pid: Pid, setting: Str) {
  timed("allowances changed {setting}", () => {
    var other: Size = 3 * count
    for _ in 0..count { other = kernel.set_allowance(pid, other) }
    count
  })
}

fn time_passing(edit kernel: Kernel<Int>, pid: Pid) {
  helper = kernel.spawn(Quota { table_size: count / 2 + 1 })
  (near, far) = kernel.connect(pid, helper)
  file = kernel.open(pid, 0)
  timed("descriptors sent, received and closed, one at a time", () => {
    for _ in 0..count {
      kernel.send(pid, near, [], [file])
      :delivered(delivery) = kernel.receive(helper, far) else panic("the table has room")
      _ = kernel.close(helper, delivery.descriptors[0])
    }

    count
  })

  timed("descriptors truncated from one message of twice as many", () => {
    kernel.send(pid, near, [], List.filled(count, file))
    :truncated(_, cut) = kernel.receive(helper, far) else panic("only half of them fit")
    cut.closed.size
  })
}

fn time_ring(edit kernel: Kernel<Int>, pid: Pid) {
  (first_entrance, first) = kernel.connect(pid, pid)
  var last = first
  for _ in 1..count {
    (entrance, outer) = kernel.connect(pid, pid)
    kernel.send(pid, entrance, [], [last])
    for fd in [entrance, last] { _ = kernel.close(pid, fd) }
    last = outer
  }

  kernel.send(pid, first_entrance, [], [last])
  timed("ends examined in a ring that's still held", () => kernel.sweep().examined)
  _ = kernel.close(pid, last)
  timed("ends released once it's abandoned", () => kernel.sweep().groups[0].channels.size)
}

fn time_separate_ends(edit kernel: Kernel<Int>, pid: Pid) {
  for _ in 0..count {
    (entrance, trap) = kernel.connect(pid, pid)
    kernel.send(pid, entrance, [], [trap])
  }

  time_allowances(edit kernel, pid, "beside a million ends in flight")
  timed("ends examined while all are held", () => kernel.sweep().examined)
  timed("ends released by an exit", () => kernel.exit(pid).channels.size)
  timed("separate groups released", () => kernel.sweep().groups.size)
}

fn time_loans() {
  var kernel = Kernel<Int>.new(Limits { max_waiting_descriptors: count })
  pid = kernel.spawn(Quota { table_size: 4 * count, allowance: count })
  helper = kernel.spawn(Quota { table_size: 2 * count })
  (near, far) = kernel.connect(pid, helper)
  file = kernel.open(pid, 0)
  timed("loans made, received, recalled and closed, one at a time", () => {
    for _ in 0..count {
      loan = kernel.lend(pid, near, [], [file])
      _ = kernel.receive(helper, far)
      for (borrower, fd) in kernel.recall(loan).entries { _ = kernel.close(borrower, fd) }
    }

    count
  })

  held = kernel.lend(pid, near, [], List.filled(count, file))
  _ = kernel.receive(helper, far)
  timed("entries ended by one recall", () => kernel.recall(held).entries.size)
  waiting = kernel.lend(pid, near, [], List.filled(count, file))
  timed("copies withdrawn from one message", () => kernel.recall(waiting).withdrawn)
  _ = kernel.receive(helper, far)

  for _ in 0..count / 2 { _ = kernel.connect(pid, pid) }
  lone = kernel.lend(pid, near, [], [file])
  timed("copies withdrawn beside a million other objects", () => kernel.recall(lone).withdrawn)
}

// Each document has a loan of its own, and each helper has a thousand of them.
fn time_bundle() {
  var kernel = Kernel<Int>.new(), loans = List<Loan>()
  viewer = kernel.spawn()
  for _ in 0..100 {
    helper = kernel.spawn()
    (near, far) = kernel.connect(viewer, helper)
    for number in 0..1000 {
      document = kernel.open(viewer, number)
      loans.push(kernel.lend(viewer, near, [], [document]))
      _ = kernel.close(viewer, document)
      _ = kernel.receive(helper, far)
    }
  }

  timed("documents recalled, one loan at a time", () => {
    var returned = 0
    for loan in loans { returned += kernel.recall(loan).files.size }
    returned
  })
}
