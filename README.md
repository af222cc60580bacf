# fdpass
Local channels that carry open descriptors between simulated processes, as Unix sockets do with `SCM_RIGHTS`. It limits what's in flight, and has a sweep for channels that are trapped inside one another.

Add it to a program with `stet add DIR kernel/fdpass`, where DIR is this folder.

```stet
import kernel/fdpass { Kernel, Quota }

fn main() {
  var kernel = Kernel<Text>.new()  // Text stands for your own type of open file.
  viewer = kernel.spawn()
  helper = kernel.spawn(Quota { table_size: 8, allowance: 0 })
  (to_helper, from_viewer) = kernel.connect(viewer, helper)

  deed = kernel.open(viewer, "deed.pdf")
  kernel.send(viewer, to_helper, "render", [deed])
  _ = kernel.close(viewer, deed)  // The copy in flight keeps the file open.

  match kernel.receive(helper, from_viewer) {
    :delivered(message) => Console.print("got {kernel.file(helper, message.descriptors[0])}")
    :truncated(_, cut) => Console.print("{cut.closed.size} didn't fit")
    :empty | :hung_up => Console.print("no message")
  }

  for file in kernel.exit(helper).files { Console.print("released {file}") }
  for group in kernel.sweep().groups { Console.print("swept {group.channels}") }
}
```

This prints `got deed.pdf` and `released deed.pdf`. For a helper that overflows its table and traps a document, run `stet run demo/main.stet`.

## Calls
Your program owns the Kernel, and makes each call on behalf of a process. No call waits. One that's refused fails with a `Refusal`.

| Call | What it does |
|-|-|
| `spawn(quota)`, `exit(pid)` | Starts or ends a process. What it has sent stays in flight. |
| `open(pid, file)` | Puts your file in a table. If that's refused, the file is dropped. |
| `connect(first, second)` | Makes a two-way channel, with an end for each process. They may be the same one. |
| `send(pid, channel, bytes, attached)` | Queues a message with copies of any files or channels. The sender's own stay open. |
| `receive(pid, channel)` | Takes the oldest message, and installs its descriptors in order. Those that don't fit are closed and reported. Add `max_descriptors: n` to keep an untrusted peer from filling the table. |
| `close(pid, fd)` | Gives up a descriptor. |
| `sweep()` | Releases each group of channel ends that nobody could receive. Call it after an exit, after `:over_allowance`, or on a timer. |
| `file`, `status`, `descriptors`, `allowance_left`, `object_count` | Look at a file, a reference count, a table or a total. |

A close, an exit, a truncation and each swept group report a `Released`: the ids of the channel ends that lost their last reference, and the files that did, which are yours again.

| Limit | Default | What it bounds |
|-|-|-|
| `Quota.table_size` | 1,024 | A process's open descriptors |
| `Quota.allowance` | 1,024 | The descriptors that a process has in flight, on all channels |
| `Limits.max_messages`, `Limits.max_bytes` | 1,024 and 1 MiB | What waits at each channel end. Pass these to `Kernel.new`. |

## What's proved
- An object's reference count always equals its table entries plus its copies in flight, and no table or message refers to an object that was released.
- The sweep keeps whatever a process holds or could still receive, through any depth of channels, with the same descriptors inside.
- A send that succeeds puts the attached objects in flight at the other end, in order, and charges the sender for each. Nobody is charged past their allowance.
- Each descriptor of a received message is either installed, or closed and reported, and the sender gets at least that much allowance back. None is closed unless the table is full or `max_descriptors` is reached.
- A table never grows past its size, and gives out the lowest free number.
- A call that's refused leaves the kernel as it was.

The proofs are checked with Int and Text as the file's type. They cover calls that return: indexes, counts and internal lookups are checked at run time, and it isn't proved that those checks never fail.

## What's only tested
- The sweep releases all that's abandoned, groups it rightly, and examines only ends that are in flight and in no table.
- The allowance comes back when a message is discarded unread, and nobody gets back too much.
- Each file is handed back exactly once, and each report of what was released is complete.
- Which sends are refused, the limits on a channel, the order and bytes of messages, and hang-ups.

The tests compare 120,000 random calls with a plain model that stores no counts (tests/model.tests), and release a chain of channels that's 100,000 deep.

## Speed
Sending, receiving and closing a descriptor takes about 40 ns. Sweeping a million trapped ends takes 0.1 to 0.4 s, as one ring or as a million groups. To measure it, run `stet build bench/main.stet -o tmp/bench && tmp/bench`.
