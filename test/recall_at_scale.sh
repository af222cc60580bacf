#!/bin/sh
# A large bundle of loans is recalled quickly, and so is a loan in a kernel that is or was large.
set -eu
. test/support/user.sh

new_program bundle <<'END'
import kernel/fdpass { Kernel, Loan, Quota, Recall }

fn check(is_right: Bool, what: Str) {
  if is_right { return }
  Log.line("wrong: {what}")
  panic("a check failed")
}

fn recall_a_bundle() {
  var kernel = Kernel<Int>.new(), loans = List<Loan>()
  viewer = kernel.spawn()
  for _ in 0..100 {
    helper = kernel.spawn()
    (to_helper, from_viewer) = kernel.connect(viewer, helper)
    for _ in 0..1000 {
      document = kernel.open(viewer, loans.size)
      loans.push(kernel.lend(viewer, to_helper, [], [document]))
      _ = kernel.close(viewer, document)
      _ = kernel.receive(helper, from_viewer)
    }
  }

  start = Clock.monotonic()
  for document, loan in loans {
    report = kernel.recall(loan)
    check(report.entries.size == 1 and report.withdrawn == 0, "the copies")
    check(report.files == [document], "the files")
  }

  time = Clock.monotonic() - start
  check(time < 2s, "100,000 recalls took {time}")
  check(kernel.object_count() == 200, "the object count")
}

fn recall_beside_a_million_files() {
  var kernel = Kernel<Int>.new()
  first = kernel.spawn(Quota { table_size: 2_000_000 })
  _ = kernel.connect(first, first)
  deed = kernel.open(first, 0)
  others = List.filled_by(1_000_000, n => kernel.open(first, n + 1))
  second = kernel.spawn()
  (from_first, to_second) = kernel.connect(second, first)
  for state in ["open", "closed"] {
    if state == "closed" {
      for fd in others { _ = kernel.close(first, fd) }
    }

    start = Clock.monotonic()
    for _ in 0..1000 {
      loan = kernel.lend(first, to_second, [], [deed])
      check(kernel.recall(loan) == Recall { withdrawn: 1 }, "the report")
      _ = kernel.receive(second, from_first)
    }

    time = Clock.monotonic() - start
    check(time < 100ms, "with a million files {state}, 1,000 recalls took {time}")
  }
}

fn main() {
  recall_beside_a_million_files()
  recall_a_bundle()
}
END
quietly stet build
tmp/main
