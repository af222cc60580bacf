// Whatever calls are made, only the host ever drops a file, and it gets to drop each one once.

import fdpass { Fd, Kernel, Loan, Quota }
import random
import ./helpers { Upload, Uploads }

// Makes a call, and checks that no cleanup has run by the time that the host has the answer. Then
// it drops the answer, with any files that are in it.
fn expect_no_drop<T: Owned, E>(call: fn() -> T fails E) {
  dropped = Uploads.discard.calls.size
  _answer = call() catch _refusal {
    expect Uploads.discard.calls.size == dropped
    return
  }

  expect Uploads.discard.calls.size == dropped
}

// Tables are small, so that opens are refused and messages truncated.
fn random_quota(edit rng: random.Rng) -> Quota { Quota { table_size: rng.below(7) } }

test "every file that's passed to open comes back exactly once" (seed: u32) {
  set_time_limit(120s)
  var rng = random.new(seed), kernel = Kernel<Upload>.new(), opened = List<Text>()
  var pids = List.filled_by(2, _ => kernel.spawn(random_quota(edit rng)))
  var loans = List<Loan>()
  for step in 0..500 {
    caller = rng.below(2)
    pid = pids[caller]
    fd = Fd(rng.below(4))
    match rng.below(50) {
      0 => expect_no_drop(() => kernel.exit(pid))
      1..=2 => {
        expect_no_drop(() => kernel.exit(pid))
        pids[caller] = kernel.spawn(random_quota(edit rng))
      }
      3..=7 => {
        opened.push("{step}")
        expect_no_drop(() => kernel.open(pid, Upload.new("{step}")))
      }
      8..=12 => expect_no_drop(() => kernel.connect(pid, pids[rng.below(2)]))
      13..=26 => {
        attached = List.filled_by(1 + rng.below(2), _ => Fd(rng.below(4)))
        expect_no_drop(() => kernel.send(pid, fd, [], attached))
      }
      27..=31 => expect_no_drop(() => kernel.receive(pid, fd, rng.below(3)))
      32..=38 => expect_no_drop(() => kernel.close(pid, fd))
      39..=45 => {
        attached = [Fd(rng.below(4))]
        expect_no_drop(() => loans.push(kernel.lend(pid, fd, [], attached)))
      }
      46..=48 => if rng.choice(loans.last_items(3)) is some(loan) {
        expect_no_drop(() => kernel.recall(loan))
      }
      else => expect_no_drop(() => kernel.sweep())
    }
  }

  for pid in pids { expect_no_drop(() => kernel.exit(pid)) }
  expect_no_drop(() => kernel.sweep())
  expect Uploads.discard.calls.map(call => call.args.name).sorted() == opened.sorted()
  expect kernel.object_count() == 0
}
