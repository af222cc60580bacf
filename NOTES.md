# Notes

## Rules that must always hold
1. An object's reference count equals its table entries plus its copies in flight. A borrowed descriptor counts like any other, and a recalled entry or a withdrawn copy doesn't count.
2. The sweep never releases a channel that some process could still receive, or changes what waits in it. It leaves nothing open that no process could reach, and examines only channels in flight.
3. A process gets a descriptor only from an `open`, a `connect` or a `receive` that's made for it, and that returns the number. Descriptors that don't fit the receiver's table are closed and reported.
4. A sender is charged for just the descriptors that it has in flight, and gets each back when it's delivered, truncated, discarded or withdrawn. It's never charged past its allowance, so an allowance below what it has in flight is refused with `:over_allowance`. Only `set_allowance` changes an allowance, and it changes no table, no message and no other process.
5. README.md's recipe for reining in a helper needs no remembered figure, and never raises an allowance.
6. No channel end ever has more descriptors waiting than `max_waiting_descriptors`, whether it's held, in flight or trapped.
7. Every file that the host passes to `open` comes back to it exactly once: with the refusal, or when its last reference goes.
8. Only files are ever borrowed, and every copy of a borrowed descriptor has the same loan, on the same terms. No copy of a read-only loan gives its holder the right to edit the file. That stops just those changes for which the file's type demands that right. Stet's standard open file, `io.File`, demands it for none, so it isn't protected.
9. After a recall, no process holds or can ever receive a copy of that loan, and every other descriptor, held or in flight, refers to what it did before. A recalled entry keeps its number and its room until it's closed, or its process exits.
10. A loan with no copies left costs the kernel no memory. A recall's time depends only on the loan's copies, and on the tables and channel ends that have them now. That's on average, since it may be the call that shrinks the index.
11. A call that's refused leaves the kernel as it was.
12. No call panics or runs forever, short of running out of memory or of the numbers that README.md lists.
13. A correct program that adds this package can be released, whichever calls it makes and whatever its type of file. Its release has none of the package's claims to prove, unless its own proofs rest on them.

## Other rules
**Messages**
- A message may have no bytes and no descriptors. A descriptor that's attached twice is two copies, and costs two.
- A message that by itself has more descriptors than `max_waiting_descriptors` is `:message_too_large`, and one that would take the end past it is `:channel_full`. The limit may be 0, and never refuses a message that has no descriptors.
- A send or a lend with several faults is refused for the first of these: the process, the channel, a released peer, an attached descriptor, the message's size, the allowance, a full channel. The first attached descriptor at fault gives the reason.
- Messages that were sent before an end was released can still be received at its peer, and `:hung_up` comes after them.

**Files and loans**
- A `RefusedOpen` prints just its reason, and never the file. Viewing a channel is `:not_a_file`.
- A lend may attach nothing, and still returns a new Loan.
- A borrowed descriptor stays borrowed if it's sent back to its lender, or if its lender exits.
- A recall lists processes in the order that they were spawned, which needn't be the order of their Pids. The order of its files isn't promised.
- A message whose copies were all withdrawn still counts toward `max_messages` and `max_bytes`. Its positions count from 0 in the message as it was sent, even if several recalls withdraw from it.

**The sweep**
- An end that's in flight or trapped still takes messages. Holding its peer doesn't save it from the sweep.
- Trapped descriptors count against their senders until the host calls the sweep, which never runs by itself.
- A group is the abandoned ends that are inside one another, directly or through other abandoned ends. Being the two ends of one channel, or holding the same file, doesn't join two groups.
- Groups are reported in the order of their oldest ends, and a file that several hold goes with the last. The order within one `Released` isn't promised.
