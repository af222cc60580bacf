# Reviews

## 2027-01-08, after `set_allowance`
**No bug found.**

### What was tried
All of it ran from a separate program that added this package with `stet add`.
- The README's three examples print what it says. The demo runs, and `stet prove deps` passes.
- About 6 million random calls on an optimized build got the answers of a new model, written from README.md and NOTES.md. That compared what isn't proved too: which refusal comes first, the sweep's groups and their order, a recall's order, withdrawn positions, and changes through `file`. Limits and allowances ran from 0 to 2^56, with exited Pids, and negative and huge descriptor numbers.
- Sweeps stayed linear. One group of 100,000 ends among 100,000 small ones took under 0.1 s in each of 18 orders, and four tangles of a million ends took under 0.25 s each.
- Real `io.File`s were closed just when a truncation or an exit gave them back. Twenty million loans, spawns and exits used no more memory than a thousand.

### For the owner to decide
Each of these is documented, and behaves as documented, but could hurt a user. The worst is first.
1. **A helper can keep its allowance from being set to 0.** This is the open question in NOTES.md. A helper mails itself one descriptor and never reads it. Then `set_allowance(helper, 0)` is `:over_allowance`, even after a sweep. The ticket names only `no_such_process` as a refusal, and a helper that's mailing documents is the one that it wants stopped. The README's way around it is easy to get wrong, with no warning:
   - A helper with 3 copies in flight was lowered once, to 3. It went on to send 3,000 more, as its peer read them. The host has to lower it again before each send.
   - No call reads an allowance, so the host has to remember it. Calling the README's `rein_in` a second time with the original 1,024 raised the allowance from 3 back to 1,024.

   Should an allowance be able to go below what's in flight? That would end both, but rule 5 would have to change.
2. **Helpers that have exited can still use up the viewer's allowance.** The viewer sends 256 copies to each of four helpers. Each mails its own end back to the viewer, and exits. A sweep releases nothing, and the viewer has 0 left until it closes its own ends of those channels. README.md says to do that, but a host that only exits and sweeps is stuck.
3. **Recalls stay slow after a burst.** A thousand recalls took 0.15 ms in a kernel of 3 objects. After a million files had been opened and all closed again, they took 4.9 s, with the same 3 objects.
4. **A Pid or a Loan from another Kernel isn't refused.** With two kernels, recalling one's first loan in the other withdrew the other's first loan, and one's Pid viewed a file of the other's process. Only NOTES.md warns of this.

### What's called proved
Each rule in README.md was read against its claims, and three slips were planted in a scratch copy.
- **The sizes at which the kernel panics aren't proved,** though README.md said that they were. With a panic after 65,536 loans or 100,000 spawns, all 421 claims still proved. The sizes in the committed code are the ones that README.md gives.
- A recall that skips one inbox fails the proof. So core/recall.stet is covered, despite the note from `stet prove` that "this program doesn't build" some of its lines.
- A loop that may not end fails both `stet prove` and a user's `stet prove deps`.

## 2027-01-09, a second look at the same code
**One bug found:** programs that use the package can't be released. No call gave a wrong answer.

### Bug: `stet release` fails for each of the README's examples
**Input.** Make a new program with `stet new app tool`, and delete its sample rules and tests. In it, run `stet add DIR kernel/fdpass`, as README.md says. Put one of the README's three examples in src/main.stet, run `stet check --fix`, commit, and run `stet release`.

**The right answer** is a release in out/. SPEC.md asks for "a package that other programs import", and a release is how Stet ships a program. README.md mentions only warnings from `stet add`.

**What it did.** It exits with 1 and builds nothing, in one of two ways. Both point into the package, and not at the user's code.
- The second and third examples get 8 and 7 errors like this one:
  ```
  deps/kernel.fdpass/core/closing.stet:159:3: error: unproved: This value may not satisfy its `where` clause, and `must only panic explicitly` covers it. This is in package `kernel/fdpass`. Its author needs to fix it.
  ```
  The first example gets 7 too if its sweep is left out, and so does this:
  ```stet
  import kernel/fdpass { Kernel }

  fn main() {
    var kernel = Kernel<Text>.new()
    pid = kernel.spawn()
    Console.print("{kernel.close(pid, kernel.open(pid, "deed")).files}")
  }
  ```
- The first example gets this, and its own `stet prove` fails the same way:
  ```
  deps/kernel.fdpass/core/closing.stet:7: not proved: the step on sweep_lemmas.stet:107 isn't proved. The search reached its limit at sweep_lemmas.stet:107.
  ```
  So do the demo, when it's copied to a user's project, and a program that makes every call. Int or a record as the file's type makes no difference.

All three examples also fail with `--fresh` on an idle machine. `--thorough` and the package's proofs/found/ didn't help the first, and running `stet prove deps` beforehand didn't help the second. A program that only spawns and opens is released. The first example was released at 34c9b31, and already failed at e3893fd.

These all pass, which hides it: the package's own `stet release --scripts`, and a user's `stet run`, `stet build` and `stet prove deps`.

### What else was tried
All of it ran from separate programs, and gave the right answers.
- Fifteen types of file went through every way out of the kernel, in optimized, dev and JavaScript builds. They included nested optionals, an empty record, a 64 KiB array, a type that can't be copied, and another Kernel.
- Over 2^32 processes in turn reused no old Pid or allowance. Loans and ObjectIds were right past 2^32 too.
- Withdrawn positions were right for every mix of three loans and a plain copy in a message of eight, recalled in every order. So was the order of a recall's 2 million entries, across 100,000 processes in shuffled, reused seats.
- Four threads made 2 million random calls through a locked port, and each file came back once.
- Files and messages of 100 MB weren't copied. Dropping a Kernel, even in a panic, ran each file's cleanup once. A `RefusedOpen` never printed its file, even inside a list, a record or the log.

### For the owner to decide
These are gaps that README.md or NOTES.md names, and that the last review didn't list. Each behaves as documented, but could hurt a user. The worst is first.
1. **A read-only loan of an `io.File` can be overwritten.** The viewer lends a file from `io.open_to_write`, holding "pay 100". The helper's `file` is refused with `:read_only`, but `kernel.view(helper, fd).write_at(4, "999")` made it "pay 999", and `resize(0)` emptied it on disk. README.md warns of what "your file type lets a reader change", but not that Stet's own open file is such a type. Rule 12 in NOTES.md has no exception. A file from `io.open` refused the write.
2. **A helper can pass on documents with an allowance of 0.** It mails its end of the viewer's channel to the clerk, who receives it. Setting its allowance to 0 then succeeds, but the clerk can receive whatever the viewer sends to that helper, and change a file that wasn't lent. Messages still reach the clerk after the helper exits. "Reining in a helper" doesn't mention this.
3. **Recalling many loans takes quadratic time.** Each document was lent by itself, 1,000 to a helper, and then each loan was recalled. That took 0.2 s for 10,000 loans, 19 s for 100,000, and 149 s for 200,000.
4. **One helper can hold a gigabyte, even with an allowance of 0.** At the default limits, it filled 1,023 ends of its own with 1 MiB each. With the default allowance, three helpers in turn trapped 3 GiB, which outlasted them until a sweep.
5. **A recall doesn't free a full table or a full channel.** A helper mailed a borrowed file back in four replies of 256 copies, which the viewer received without `max_descriptors`. After the recall, the helper's exit and a sweep, the viewer's `open` was still `:table_full`. And after 1,024 loans to a stalled helper, each recalled at once, the next was `:channel_full`.
