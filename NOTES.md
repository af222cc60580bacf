# Notes

## Open questions
None.

## Rules that must always hold
1. An object's reference count equals its table entries plus its copies in flight. A borrowed descriptor counts like any other, and a recalled entry or a withdrawn copy doesn't count.
2. The sweep never releases a channel that some process could still receive, or changes what waits in it.
3. A sweep leaves nothing open that no process could reach, and examines only channels in flight.
4. Descriptors that don't fit the receiver's table are closed and reported.
5. A sender is charged for just the descriptors that it has in flight, and never for more than its allowance. It gets each back when it's delivered, truncated, discarded or withdrawn.
6. Every file that the host passes to `open` comes back to it exactly once: with the refusal, or when its last reference goes.
7. A call that's refused leaves the kernel as it was.
8. No call panics or runs forever, short of running out of memory or of the numbers that README.md lists.
9. A process gets a descriptor only from an `open`, a `connect` or a `receive` that's made for it, and that returns the number.
10. No channel end ever has more descriptors waiting than `max_waiting_descriptors`, whether it's held, in flight or trapped.
11. After a recall, no process holds or can ever receive a copy of that loan, and every other descriptor, held or in flight, refers to what it did before.
12. No copy of a read-only loan ever gives its holder the right to edit the file. That stops just those changes for which the file's type demands that right. Stet's standard open file, `io.File`, demands it for none, so it isn't protected.
13. Only files are ever borrowed, and every copy of a borrowed descriptor has the same loan, on the same terms.
14. A recalled entry keeps its number and its room until it's closed, or its process exits.
15. A loan with no copies left costs the kernel no memory.
16. Only `set_allowance` changes an allowance, and it changes no table, no message and no other process. An allowance below what the process has in flight is refused with `:over_allowance`.
17. A correct program that adds this package can be released, whichever calls it makes and whatever its type of file. Its release has none of the package's claims to prove, unless its own proofs rest on them.
18. README.md's recipe for reining in a helper needs no remembered figure, and never raises an allowance.
19. A recall's time depends only on the loan's copies, and on the tables and channel ends that have them now. That's on average, since it may be the call that shrinks the index.

## Other rules
- A message arrives whole, or not at all. Only its descriptors can be truncated or withdrawn, and never its bytes. It may have neither.
- A descriptor that's attached twice is two copies, and costs two.
- `max_waiting_descriptors` counts each copy that waits at an end, whoever sent it, even a process that has exited. A mailed end counts as one, and what waits inside it counts only there.
- A message that by itself has more descriptors than that limit is `:message_too_large`, and one that would take the end past it is `:channel_full`. The limit may be 0, and never refuses a message that has no descriptors.
- A receive frees room for all of its message's descriptors, whether they were installed or closed.
- An allowance belongs to one process, and a new process starts with its own.
- An allowance may be set to just what the process has in flight, which leaves it 0 until some of that comes back. Trapped descriptors count as in flight until they're swept.
- Messages that were sent before an end was released can still be received at its peer, and `:hung_up` comes after them.
- An end that's in flight or trapped still takes messages. Holding its peer doesn't save it from the sweep.
- Unread descriptors count against their senders until they're withdrawn, or the end where they wait is released. An end that its holder has mailed outlasts that process, so its peer can go on sending after the exit.
- A send or a lend with several faults is refused for the first of these: the process, the channel, a released peer, an attached descriptor, the message's size, the allowance, a full channel. The first attached descriptor at fault gives the reason.
- A lend may attach nothing, and still returns a new Loan. One that's refused uses up no Loan.
- A recalled entry is no longer borrowed, so lending it is `:recalled`. Viewing a channel is `:not_a_file`.
- A borrowed descriptor stays borrowed if it's sent back to its lender. An exit recalls nothing.
- A recall lists processes in the order that they were spawned, which needn't be the order of their Pids. The order of its files isn't promised.
- A message whose copies were all withdrawn still waits, and counts toward `max_messages` and `max_bytes`. It keeps their positions until it's received or discarded.
- If several recalls withdraw from one message, each position still counts from 0 in the message as it was sent.
- The sweep runs only when the host calls it. Until then, trapped descriptors count against their senders.
- A group is the abandoned ends that are inside one another, directly or through other abandoned ends. Being the two ends of one channel, or holding the same file, doesn't join two groups.
- Groups are reported in the order of their oldest ends, and a file that several hold goes with the last. The order within one `Released` isn't promised.
- A `RefusedOpen` prints just its reason, and never the file.
- A Pid, an ObjectId or a Loan is never reused, and means something only to the Kernel that made it.
