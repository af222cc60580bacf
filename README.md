# fdpass
This Stet package lets simulated processes pass open files to one another in messages, as Unix sockets do with `SCM_RIGHTS`. It's for a program such as a document viewer, which opens files in a trusted process and hands them to helpers that it doesn't trust.

Your program, the *host*, owns a `Kernel`, and makes each call on behalf of one of its processes. Each process has a table of *descriptors*, which are numbered handles to open files and to the *ends* of two-way channels. A descriptor that has been sent and not yet received is *in flight*, and each process has an *allowance* of how many it may have in flight at once.

A channel's end can be sent too, so ends can become *trapped* inside one another, where no process could ever receive them. A *sweep* finds those and releases them. A file can also be lent, and later recalled from wherever it has got to.

## Passing a document
Run `stet add DIR kernel/fdpass` in your program's folder, where DIR is this folder. That's all it takes to run, build and release the program. Then put this in src/main.stet, and run `stet run`.

```stet
import kernel/fdpass { Kernel, Quota }

fn main() {
  var kernel = Kernel<Text>.new()  // Text stands for your own type of open file.
  viewer = kernel.spawn()
  helper = kernel.spawn(Quota { table_size: 8, allowance: 0 })
  (to_helper, from_viewer) = kernel.connect(viewer, helper)

  deed = kernel.open(viewer, "deed.pdf")
  kernel.send(viewer, to_helper, "render", [deed])
  _ = kernel.close(viewer, deed)  // The copy in flight keeps the file open.

  match kernel.receive(helper, from_viewer) {
    :delivered(message) => Console.print("got {kernel.file(helper, message.descriptors[0])}")
    :truncated(_, cut) => Console.print("{cut.closed.size} didn't fit")
    :empty | :hung_up => Console.print("no message")
  }

  for file in kernel.exit(helper).files { Console.print("released {file}") }
  for group in kernel.sweep().groups { Console.print("swept {group.channels}") }
}
```

This prints `got deed.pdf` and `released deed.pdf`. To see a helper overflow its table and trap a document, run `stet run demo/main.stet` in this folder.

## Calls
These are the Kernel's methods, which are all in fdpass.stet. No call waits. One that's refused changes nothing and fails with a `Refusal`, or for `open`, with a `RefusedOpen`.

| Call | What it does |
|-|-|
| `spawn(quota)`, `exit(pid)` | Starts or ends a process. What it has sent stays in flight. |
| `set_allowance(pid, allowance)` | Gives a running process a new allowance, which may be 0, and returns the one that it replaced. It's refused with `:over_allowance` if the process has more than that in flight. |
| `allowance(pid)`, `allowance_left(pid)` | Gives a running process's current allowance, or how much of that it can still spend. |
| `open(pid, file)` | Puts your file in a table. If that's refused, it fails with a `RefusedOpen`, which has the `Refusal` as its `reason` and gives back the `file`. Catch it to try again. If your file has a cleanup, Stet won't let that failure leave `main`. |
| `connect(first, second)` | Makes a two-way channel, with an end for each process. They may be the same one. |
| `send(pid, channel, bytes, attached)` | Queues a message with copies of any files or channels. The sender's own stay open. |
| `lend(pid, channel, bytes, attached)` | Sends files as borrowed copies, under the same limits, and returns a new `Loan`. Add `read_only: false` to let the borrower change them. |
| `recall(loan)` | Ends every copy of a loan. It's never refused, and works after the lender has exited. |
| `receive(pid, channel)` | Takes the oldest message, and installs its descriptors in order. Those that don't fit are closed and reported. Add `max_descriptors: n` to keep an untrusted peer from filling the table. |
| `close(pid, fd)` | Gives up a descriptor. |
| `sweep()` | Releases each group of channel ends that nobody could receive. Call it after an exit, after `:over_allowance`, or on a timer. |
| `file(pid, fd)`, `view(pid, fd)` | `file` gives the file to read or change, and is refused for a read-only descriptor. `view` gives it without the right to edit, through any descriptor. |
| `status`, `descriptors`, `object_count` | Look at a descriptor's counts and loan, a table or a total. |

A close, an exit, a truncation and each swept group report a `Released`: the ids of the channel ends that lost their last reference, and the files that did, which are yours again.

## Limits
Pass a `Quota` to `spawn`, and the `Limits` to `Kernel.new`. Only the allowance can be changed later.

| Limit | Default | What it bounds |
|-|-|-|
| `Quota.table_size` | 1,024 | A process's open descriptors |
| `Quota.allowance` | 1,024 | The descriptors that a process has in flight, on all channels |
| `Limits.max_messages`, `Limits.max_bytes` | 1,024 and 1 MiB | The messages and bytes that wait at each channel end |
| `Limits.max_waiting_descriptors` | 256 | The descriptors that wait at each channel end, whoever sent them |

An end that's never read ties up at most `max_waiting_descriptors` of your allowance. Several stalled channels can still use up an allowance, and at the defaults it takes four. If you lent what's waiting there, a recall gets it back. A mailed end counts as one descriptor, and what waits inside it counts only there.

These limit each process and each end, and not the total. What a helper sent outlives it, and a sweep only releases what nobody could receive. So when you restart a helper, close the channels that it could write to, or read them and close what arrives, and then sweep.

### What the limits don't stop
- **A Pid or a Loan from another Kernel isn't refused, and acts on this one's.** If you have several kernels, give each one only the Pids and Loans that it made. An ObjectId, too, means something only to its own Kernel.
- **A helper that has mailed its end on still passes documents along, even at an allowance of 0 or after it exits.** Whoever has that end now receives what you send to the helper.
- **At the default limits, one helper can hold 1 GiB of messages, even with an allowance of 0.** An allowance counts only descriptors, and each of the 1,024 ends that fit its table can have 1 MiB waiting.
- **A recall doesn't free a full table, or a channel that's full of messages.** A recalled entry keeps its room until it's closed, and a message keeps its place until it's received.
- **If a helper mails its end back and exits, what waits there counts against the viewer's allowance until the viewer closes its own end.** A sweep doesn't release it, since the viewer could still receive it.

## Lending a document
A helper that's sent a document can change it, mail it on and keep it. Lend it instead, and recall it when the job is done.

```stet
import kernel/fdpass { Kernel }

fn main() {
  var kernel = Kernel<Text>.new()
  viewer = kernel.spawn()
  helper = kernel.spawn()
  (to_helper, from_viewer) = kernel.connect(viewer, helper)
  deed = kernel.open(viewer, "deed.pdf")

  loan = kernel.lend(viewer, to_helper, "render", [deed])  // Read-only, by default.
  :delivered(job) = kernel.receive(helper, from_viewer) else return
  Console.print("got {kernel.view(helper, job.descriptors[0])}")

  Console.print("recalled {kernel.recall(loan).entries.size}")
  _ = kernel.view(helper, job.descriptors[0]) catch refusal { Console.print("{refusal}") }
}
```

This prints `got deed.pdf`, `recalled 1` and `the descriptor's loan has been recalled`.

- A borrowed descriptor can be sent on, but not lent. Every copy of it has the same loan, on the same terms.
- A recall ends every copy at once, in every table and every waiting message. It reports the `entries` that it ended, how many copies were `withdrawn` from messages, and the `files` that lost their last reference.
- A recalled entry keeps its number and its room until it's closed, and any other use of it is refused with `:recalled`.
- A withdrawn copy goes straight back to its sender's allowance, and frees its room at that end. Its message still arrives, and lists its position in `withdrawn`.
- **A recall can't undo changes, or take back what a helper has already read.** It doesn't reach copies of the same file that were sent in the ordinary way or under another loan.
- **Read-only stops just those changes for which your file's type demands `edit`,** the right to edit. The kernel can't know what else that type lets a reader do.

**A recall's time depends on the loan's copies, and on what waits at the ends that have them now.** It doesn't depend on the rest of the kernel, on how large that once was, or on where the copies used to be. It looks the copies up in an index, sorts the entries that it ends, and goes through each inbox that has a copy. That's an average: the index is a hash table, and the call that leaves it seven eighths empty takes the time to shrink it.

The index only has the copies that exist, so a loan with none left costs no memory, whether or not it was recalled. Only the positions of withdrawn copies stay, until their message goes.

## Lending a file on disk
**Stet's standard open file, `io.File`, isn't protected by a read-only loan.** Its `write_at`, `add` and `resize` don't demand `edit`, so if it was opened for writing, a borrower can change it through `view`. Put it inside a type of your own that does demand that.

```stet
import io
import kernel/fdpass { Kernel }

type Document { file: io.File }

fn Document.open(path: Path) -> Document { Document { file: io.open_to_write(path) } }

fn Document.read(self) -> Text { @file.read_all().utf8_lossy() }

// Each method that changes the file says `edit self`, so it can't be called through `view`.
fn Document.write_at(edit self, at: Size, data: [u8]) { @file.write_at(at, data) }

fn Document.resize(edit self, size: Size) { @file.resize(size) }

// No code may go around those methods, and write to the `file` field itself.
claim never uses files except [
  files.read,
  io.save,
  Document.open,
  Document.write_at,
  Document.resize,
]

fn main() {
  io.save("bill.txt", "pay 100")

  var kernel = Kernel<Document>.new()
  viewer = kernel.spawn()
  helper = kernel.spawn()
  (to_helper, from_viewer) = kernel.connect(viewer, helper)
  document = Document.open("bill.txt")
  bill = kernel.open(viewer, document) catch refused { fail refused.reason }

  _ = kernel.lend(viewer, to_helper, "render", [bill])
  :delivered(job) = kernel.receive(helper, from_viewer) else return
  borrowed = job.descriptors[0]
  Console.print(kernel.view(helper, borrowed).read())
  kernel.file(helper, borrowed).write_at(4, "999") catch refusal { Console.print("{refusal}") }

  kernel.file(viewer, bill).write_at(4, "200")
  Console.print(kernel.view(helper, borrowed).read())
}
```

Like any Stet program, it has to list the files that it writes, so first run `stet needs src/main.stet --fix`, which adds `may edit bill.txt` to your package.stet.

This prints `pay 100`, `the descriptor is borrowed for reading alone` and `pay 200`. A program that writes or resizes the document through `view` doesn't compile. In a larger program, give Document a module of its own and keep `file` private, in place of the claim.

## Reining in a helper
`set_allowance` turns an allowance up or down while its process runs, and the next send or lend is judged by the new one. At 0, a helper can still receive descriptors, and send messages that have none.

**An allowance can't go below what its process has in flight.** That's refused with `:over_allowance`, and changes nothing. So to stop a helper that may have sent something, lower its allowance to what it has in flight, which leaves it none to spend.

```stet
import kernel/fdpass { Kernel, Pid }

// This never raises an allowance, however often it's called.
fn rein_in(edit kernel: Kernel<Text>, helper: Pid) {
  in_flight = kernel.allowance(helper) - kernel.allowance_left(helper)
  _ = kernel.set_allowance(helper, in_flight)
}

fn main() {
  var kernel = Kernel<Text>.new()
  helper = kernel.spawn()
  clerk = kernel.spawn()
  (to_clerk, from_helper) = kernel.connect(helper, clerk)
  notes = kernel.open(helper, "notes.txt")
  kernel.send(helper, to_clerk, "file this", [notes])

  rein_in(edit kernel, helper)            // To 1, for the copy in flight.
  _ = kernel.receive(clerk, from_helper)  // That copy comes back to the allowance.
  rein_in(edit kernel, helper)
  kernel.send(helper, to_clerk, "and this", [notes]) catch refusal {
    Console.print("{refusal.name} at {kernel.allowance(helper)}")
  }

  Console.print("replaced {kernel.set_allowance(helper, 1024)}")  // It may send again.
}
```

This prints `over_allowance at 0` and `replaced 0`.

Descriptors in flight still arrive, and the helper can spend each one that comes back to its allowance. **So lower it again before each send or lend that you make for it,** until it reaches 0.

## What's proved
Stet proves these for every sequence of calls, within the bounds that end this section. To check them, run `stet prove` in this folder.

**References**
- An object's reference count always equals its table entries plus its copies in flight. An object with no references is gone, and no table or message refers to one that's gone.
- A close gives up just that descriptor, and an exit just that process's. Every object that's still open keeps its file or its messages.
- An `open` either keeps the file that you passed, or is refused and gives it back unchanged, with the right reason.
- A close, an exit, a truncation, a sweep or a recall reports just the files and ends that it released, each once. No other call releases a file.
- An end is only ever connected to an open end, which is connected back to it. That's its peer.
- A Pid, an ObjectId or a Loan is never reused.

**Tables**
- A process gets a descriptor only from an `open`, a `connect` or a `receive` that's made for it. The call returns just the new numbers, each once, and changes no other entry in any table.
- A table never grows past the size in its process's quota, and gives out the lowest free number.
- `file`, `view`, `status` and `descriptors` answer with what's in the table. They're refused only for a process that has exited, or a descriptor that isn't open or was recalled. `file` and `view` also refuse a channel, and `file` a read-only descriptor.
- Quotas and limits stay as you set them, except that `set_allowance` changes an allowance. Only `exit` ends a process.

**Messages and allowances**
- A running process is always charged for exactly the descriptors that it has in flight, and never past its allowance.
- `set_allowance` succeeds just when the process is running and has no more than the new allowance in flight, and otherwise gives the right reason. It sets that allowance and returns the old one. It changes no table, no message and no other process.
- `allowance` is the current allowance, and is refused with `:no_such_process` just when the process isn't running. `allowance_left` is that, less what the process has in flight.
- The recipe for reining in a running helper always succeeds, never raises its allowance, and leaves it none to spend.
- A send succeeds just when its descriptors are open and not recalled, the other end is open, and it fits the allowance and the channel's three limits. It then queues the bytes, the sender and the attached objects at that end, in order, and changes no other.
- No end ever has more descriptors waiting than `max_waiting_descriptors`, whether it's held, in flight or trapped.
- A receive takes the oldest message whole. Each descriptor that it still has is either installed, or closed and reported. None is closed unless the table is full or `max_descriptors` is reached, and no more than that are installed. With no message, it says `:hung_up` just when the end has lost its peer.
- A call that's refused leaves the kernel as it was.

**Loans**
- A lend succeeds just when a send would, and each attached descriptor is a file that isn't borrowed. It queues the same message, with each copy under a new loan, on the terms that you asked for.
- Only files are ever borrowed. A copy keeps its loan and its terms when it's sent and when it's received.
- `file` is refused for every copy of a read-only loan, so a write through that call changes nothing.
- After a recall, no table or message has a copy of that loan, and no later call makes one.
- The index that a recall uses lists just the table entries and the ends that have a loan's copies now. It has no record of a loan with none.
- A recall leaves every other descriptor, held or in flight, referring to what it did before. It releases no channel end. Each message keeps its place, sender, bytes and other descriptors, in order.
- It reports each entry that it ended, once, and the number of copies that it withdrew.
- A recalled entry keeps its number until it's closed or its process exits. Any other call that names it is refused.

**The sweep**
- It keeps whatever a process holds or could still receive, through any depth of channels. Each such end keeps its messages, with their senders, bytes and descriptors, and its link to a peer that survives.
- It releases everything else. `examined` is the number of ends that were in flight and in no table.

**Panics and loops**
- Every call ends, whatever its arguments.
- `receive`, `close`, `exit`, `recall`, `set_allowance` and the calls that only look never panic.
- `spawn`, `open`, `connect`, `send`, `lend` and `sweep` have just one panic, which says that the kernel has run out of numbers.

`stet add` still warns of other panics, because it doesn't run these proofs. Nor does your release, unless proofs of your own rest on them. To run them in your own project, use `stet prove deps`.

### Where the proofs stop
- **When the kernel runs out of numbers isn't proved, or tested.** The code panics past 2^32 processes or open objects, 2^63 objects, processes or loans in its lifetime, 2^56 references to one object, or 2^30 ends for one sweep to examine. The rules above, such as when a send succeeds, are for calls that don't panic.
- The proofs use Int or Text as the file's type, and not your own. They don't tell two equal files apart, or cover what your type does when it's dropped.
- They assume the claims of Stet's own libraries.
- They don't cover running out of memory, or say how long a call takes. Stet counts a full Map as out of memory, so that includes 2^32 loans with copies at once, or 2^32 places that have one loan's.

## What's only tested
These are tested and not proved. To run the tests, use `stet test --scripts` in this folder. That leaves out the scripts in slow/, so run those by hand.

- The sweep divides what it released into the right groups, and reports them oldest first.
- A recall lists its entries in order, and a receive lists the right positions as withdrawn.
- A call that's refused gives the right `Refusal`. That's only proved for `open`, `allowance` and `set_allowance`.
- A change that's made through `file` shows through every descriptor for that file.
- A change that demands `edit` doesn't compile through `view` (test/view_is_read_only.sh), and the example above protects its file on disk (test/file_on_disk.sh).
- No call runs a file's cleanup, so it runs once, when you drop the file.
- A program that adds the package can be released (test/release_*.sh), even if it has proofs of its own (slow/release_with_claims.sh).
- A recall's time depends only on the loan's copies and the places that have them (test/recall_*.sh).
- Twenty million finished loans need no more memory than a thousand, to within 1 MiB (slow/finished_loans.sh).

The tests make over 360,000 random calls, and compare each answer with that of a plain model that stores no counts (tests/model.tests). Two thirds of those calls are in runs with loans, and a third have changing allowances too. The tests do the same for every way of nesting three ends. They also sweep hundreds of groups that were built from a known answer, and release a chain of channels that's 100,000 deep.

Only the benchmark shows that a sweep doesn't slow down as processes hold more, and that `set_allowance` doesn't as more is open or in flight.

## Speed
Sending, receiving and closing a descriptor takes 40 to 100 ns, depending on the machine. Sweeping a million trapped ends takes 0.1 to 0.6 s, as one ring or as a million groups. Lending, receiving, recalling and closing one takes 100 to 200 ns. Recalling 100,000 loans, one at a time, takes about 7 ms in all, and recalling one takes a few microseconds beside a million open objects. Recalling a million copies takes 10 to 30 ms. Changing an allowance takes about 2 ns, even beside a million ends in flight. To measure it, run `stet build bench/main.stet -o tmp/bench && tmp/bench`.
