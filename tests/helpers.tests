import fdpass { Fd, Kernel, Pid }

// Sends descriptors and closes the sender's own, so that the copies in flight replace them.
pub fn give(edit kernel: Kernel<Text>, pid: Pid, channel: Fd, attached: [Fd]) {
  kernel.send(pid, channel, [], attached)
  for fd in attached { _ = kernel.close(pid, fd) }
}

// Makes a chain of ends, each inside the next, around the given one. It returns the outermost,
// which is the only one that's left open.
pub fn nest(edit kernel: Kernel<Text>, pid: Pid, innermost: Fd, depth: Size) -> Fd {
  var inner = innermost
  for _ in 0..depth {
    (entrance, outer) = kernel.connect(pid, pid)
    give(edit kernel, pid, entrance, [inner])
    _ = kernel.close(pid, entrance)
    inner = outer
  }

  inner
}

// Receives a message that mustn't be truncated, and returns its descriptors.
pub fn receive_whole(edit kernel: Kernel<Text>, pid: Pid, channel: Fd) -> List<Fd> {
  :delivered(delivery) = kernel.receive(pid, channel) else panic("expected a whole delivery")
  delivery.descriptors
}

// Receives a message that has to carry just one descriptor.
pub fn receive_one(edit kernel: Kernel<Text>, pid: Pid, channel: Fd) -> Fd {
  [fd] = receive_whole(edit kernel, pid, channel) else panic("expected one descriptor")
  fd
}

pub port Uploads {
  discard(name: Str)
}

// A file that can't be copied, and that a test can see being dropped.
pub unique type Upload { pub readonly name: Text } cleanup Uploads.discard(name)

pub fn Upload.new(name: Str) -> Upload { Upload { name } }
