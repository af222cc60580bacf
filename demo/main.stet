// A document viewer opens files, and hands them to a confined helper that turns out to be hostile.

import fdpass { Fd, Kernel, Pid, Quota }

fn main() {
  // A file can be any type. Here it's just a name.
  var kernel = Kernel<Text>.new()
  viewer = kernel.spawn(Quota { allowance: 4 })
  helper = kernel.spawn(Quota { table_size: 3 })
  (to_helper, from_viewer) = kernel.connect(viewer, helper)

  hand_over(edit kernel, viewer, to_helper, ["deed.pdf"])
  render(edit kernel, helper, from_viewer)

  // The helper's table only has room for two of these.
  hand_over(edit kernel, viewer, to_helper, ["will.pdf", "lease.pdf", "brief.pdf"])
  render(edit kernel, helper, from_viewer)

  // Without reading this one, the helper mails its channel into an end that's inside itself.
  hand_over(edit kernel, viewer, to_helper, ["merger.pdf"])
  (entrance, trap) = kernel.connect(helper, helper)
  kernel.send(helper, entrance, [], [from_viewer, trap])
  _ = kernel.exit(helper)
  Console.print(
    "helper traps its channel and exits, leaving an allowance of {kernel.allowance_left(viewer)}"
  )

  for group in kernel.sweep().groups {
    Console.print("sweep releases {group.channels.size} channel ends and {group.files.join(", ")}")
  }

  Console.print("viewer's allowance is {kernel.allowance_left(viewer)} again")
}

fn hand_over(edit kernel: Kernel<Text>, viewer: Pid, channel: Fd, names: [Str]) {
  documents = names.map(name => kernel.open(viewer, name))
  kernel.send(viewer, channel, "render", documents)
  Console.print("viewer sends {names.join(", ")}")

  // The copies in flight keep the files open.
  for fd in documents { _ = kernel.close(viewer, fd) }
}

fn render(edit kernel: Kernel<Text>, helper: Pid, channel: Fd) {
  delivery = match kernel.receive(helper, channel) {
    :delivered(whole) => whole
    :truncated(rest, cut) => {
      Console.print(
        "  {cut.closed.size} didn't fit, which released {cut.released.files.join(", ")}"
      )
      rest
    }
    :empty | :hung_up => return
  }

  for fd in delivery.descriptors {
    Console.print("  helper gets {kernel.file(helper, fd)} as descriptor {fd}")
    _ = kernel.close(helper, fd)
  }
}
