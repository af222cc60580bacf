# Reviews

## 2027-01-08, after `set_allowance`
**No bug found.**

### What was tried
All of it ran from a separate program that added this package with `stet add`.
- The README's three examples print what it says. The demo runs, and `stet prove deps` passes.
- About 6 million random calls on an optimized build got the answers of a new model, written from README.md and NOTES.md. That compared what isn't proved too: which refusal comes first, the sweep's groups and their order, a recall's order, withdrawn positions, and changes through `file`. Limits and allowances ran from 0 to 2^56, with exited Pids, and negative and huge descriptor numbers.
- Sweeps stayed linear. One group of 100,000 ends among 100,000 small ones took under 0.1 s in each of 18 orders, and four tangles of a million ends took under 0.25 s each.
- Real `io.File`s were closed just when a truncation or an exit gave them back. Twenty million loans, spawns and exits used no more memory than a thousand.

### For the owner to decide
Each of these is documented, and behaves as documented, but could hurt a user. The worst is first.
1. **A helper can keep its allowance from being set to 0.** This is the open question in NOTES.md. A helper mails itself one descriptor and never reads it. Then `set_allowance(helper, 0)` is `:over_allowance`, even after a sweep. The ticket names only `no_such_process` as a refusal, and a helper that's mailing documents is the one that it wants stopped. The README's way around it is easy to get wrong, with no warning:
   - A helper with 3 copies in flight was lowered once, to 3. It went on to send 3,000 more, as its peer read them. The host has to lower it again before each send.
   - No call reads an allowance, so the host has to remember it. Calling the README's `rein_in` a second time with the original 1,024 raised the allowance from 3 back to 1,024.

   Should an allowance be able to go below what's in flight? That would end both, but rule 5 would have to change.
2. **Helpers that have exited can still use up the viewer's allowance.** The viewer sends 256 copies to each of four helpers. Each mails its own end back to the viewer, and exits. A sweep releases nothing, and the viewer has 0 left until it closes its own ends of those channels. README.md says to do that, but a host that only exits and sweeps is stuck.
3. **Recalls stay slow after a burst.** A thousand recalls took 0.15 ms in a kernel of 3 objects. After a million files had been opened and all closed again, they took 4.9 s, with the same 3 objects.
4. **A Pid or a Loan from another Kernel isn't refused.** With two kernels, recalling one's first loan in the other withdrew the other's first loan, and one's Pid viewed a file of the other's process. Only NOTES.md warns of this.

### What's called proved
Each rule in README.md was read against its claims, and three slips were planted in a scratch copy.
- **The sizes at which the kernel panics aren't proved,** though README.md said that they were. With a panic after 65,536 loans or 100,000 spawns, all 421 claims still proved. The sizes in the committed code are the ones that README.md gives.
- A recall that skips one inbox fails the proof. So core/recall.stet is covered, despite the note from `stet prove` that "this program doesn't build" some of its lines.
- A loop that may not end fails both `stet prove` and a user's `stet prove deps`.
