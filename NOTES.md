# Notes

## Open questions
- **Whose is an allowance?** SPEC.md says "the sender's" and has no users, so it belongs to a process. What a process sent stays in flight after it exits, and a new process starts with a fresh allowance. So nothing limits the total in flight: each restart of a hostile helper can leave another allowance of ends in a channel that some process holds and never reads, where no sweep may release them. A host can give its replacement less. The alternative is an allowance that a helper's restarts share.
- **Should one helper be able to use up the viewer's allowance?** It covers all of a sender's channels, so a helper that never reads can block the viewer's descriptors to every other. Closing the viewer's end or sweeping doesn't help, and the host has to end that helper. The alternative is a limit on the descriptors that wait at each end.
- **When does the sweep run?** Only when the host calls it, so that no report of a group can be missed. Until then, trapped descriptors count against their senders.
- **What is one group?** Abandoned channel ends that are inside one another, directly or through other abandoned ends. Being the two ends of one channel, or holding the same file, doesn't join two groups.

## Rules that must always hold
1. An object's reference count equals its table entries plus its copies in flight.
2. The sweep never releases a channel that some process could still receive, or changes what waits in it.
3. A sweep leaves nothing open that no process could reach, and examines only channels in flight.
4. Descriptors that don't fit the receiver's table are closed and reported.
5. A sender is charged for just the descriptors that it has in flight, and never for more than its allowance. It gets each back when it's delivered, truncated or discarded.
6. Every file that the host passes to `open` comes back to it exactly once: with the refusal, or when its last reference goes.
7. A call that's refused leaves the kernel as it was.
8. No call panics or runs forever, short of running out of memory or of the numbers that README.md lists.
9. A process gets a descriptor only from an `open`, a `connect` or a `receive` that's made for it, and that returns the number.

## Other rules
- A message arrives whole, or not at all. Only its descriptors can be truncated, and never its bytes. It may have neither.
- A descriptor that's attached twice is two copies, and costs two.
- Messages that were sent before an end was released can still be received at its peer, and `:hung_up` comes after them.
- An end that's in flight or trapped still takes messages. Holding its peer doesn't save it from the sweep.
- Unread descriptors count against their senders until the end where they wait is released. An end that its holder has mailed outlasts that process, so its peer can go on sending after the exit.
- A send with several faults is refused for the first of these: the process, the channel, a released peer, an attached descriptor, the message's size, the allowance, a full channel.
- Groups are reported in the order of their oldest ends, and a file that several hold goes with the last. The order within one `Released` isn't promised.
- A `RefusedOpen` prints just its reason, and never the file.
- A Pid or an ObjectId is never reused, and means something only to the Kernel that made it.
