// A slow, plain kernel to compare the real one with. It stores no counts: references and allowances
// are counted afresh each time, and its sweep searches from every table.

import fdpass {
  Delivery, Fd, Limits, Loan, ObjectId, Pid, Quota, Recall, Received, Refusal, Released, Status,
  Sweep, Truncation,
}

pub data Descriptor { id: ObjectId, loan: Loan? = none, read_only: Bool = false }

// A recalled entry is none.
pub data Process { quota: Quota, open: Map<Fd, Descriptor?> = Map() }

// `at` is the end where the message waits. A withdrawn copy is none, and keeps its position.
data Message { at: ObjectId, sender: Pid, bytes: List<u8>, sent: List<Descriptor?> }

fn Message.copies(self) -> List<Descriptor> { @sent.filter_map(each => each) }

type Object = file(Int) | end_facing(ObjectId)

pub type Model {
  limits: Limits,
  pub readonly processes: Map<Pid, Process> = Map(),  // Oldest first.
  objects: Map<ObjectId, Object> = Map(),             // Oldest first.
  messages: List<Message> = [],
  next_id: ObjectId = 0,
}

pub fn Model.new(limits: Limits) -> Model { Model { limits } }

pub fn Model.spawn(edit self, pid: Pid, quota: Quota) { @processes[pid] = Process { quota } }

pub fn Model.exit(edit self, pid: Pid) -> Released<Int> {
  _ = @process(pid)
  @processes.retain((other, _) => other != pid)
  @release([])
}

pub fn Model.set_allowance(edit self, pid: Pid, allowance: Size) -> Size {
  replaced = @process(pid).quota.allowance
  if @sent_by(pid) > allowance { fail Refusal.over_allowance }
  @process(pid).quota.allowance = allowance
  replaced
}

pub fn Model.open(edit self, pid: Pid, file: Int) -> Fd {
  if @room(pid) < 1 { fail Refusal.table_full }
  id = @add(:file(file))
  @install(pid, Descriptor { id })
}

pub fn Model.connect(edit self, first: Pid, second: Pid) -> (Fd, Fd) {
  rooms = [@room(first), @room(second) - Int(first == second)]
  if rooms.any(room => room < 1) { fail Refusal.table_full }
  near = @add(:end_facing(@next_id + 1))
  far = @add(:end_facing(near))
  near_fd = @install(first, Descriptor { id: near })
  (near_fd, @install(second, Descriptor { id: far }))
}

pub fn Model.close(edit self, pid: Pid, fd: Fd) -> Released<Int> {
  _ = @process(pid).open.swap_remove(fd) else fail Refusal.bad_descriptor
  @release([])
}

pub fn Model.send(edit self, pid: Pid, channel: Fd, bytes: [u8], attached: [Fd]) {
  at = @open_peer(pid, channel)
  @queue(pid, at, bytes, attached.map(fd => @lookup(pid, fd)))
}

// The kernel chooses the Loan, as it does a Pid.
pub fn Model.lend(
  edit self,
  pid: Pid,
  channel: Fd,
  bytes: [u8],
  attached: [Fd],
  read_only: Bool,
  loan: Loan,
) -> Loan {
  at = @open_peer(pid, channel)
  copies = attached.map(fd => {
    own = @lookup(pid, fd)
    _ = @view(pid, fd)
    if own.loan is not none { fail Refusal.borrowed }
    Descriptor { id: own.id, loan, read_only }
  })

  @queue(pid, at, bytes, copies)
  loan
}

fn Model.open_peer(self, pid: Pid, channel: Fd) -> ObjectId {
  peer = @peer(@lookup(pid, channel).id)
  if not @objects.has(peer) { fail Refusal.peer_closed }
  peer
}

fn Model.queue(edit self, pid: Pid, at: ObjectId, bytes: [u8], copies: [Descriptor]) {
  if bytes.size > @limits.max_bytes { fail Refusal.message_too_large }
  if copies.size > @limits.max_waiting_descriptors { fail Refusal.message_too_large }
  if copies.size > @allowance_left(pid) { fail Refusal.over_allowance }

  messages = @messages + [Message { at, sender: pid, bytes, sent: copies.map(each => some(each)) }]
  waiting = messages.filter(message => message.at == at)
  if waiting.size > @limits.max_messages { fail Refusal.channel_full }
  if waiting.sum(message => message.bytes.size) > @limits.max_bytes { fail Refusal.channel_full }
  if waiting.sum(message => message.copies().size) > @limits.max_waiting_descriptors {
    fail Refusal.channel_full
  }

  @messages = messages
}

pub fn Model.receive(edit self, pid: Pid, channel: Fd, most: Size?) -> Received<Int> {
  end = @lookup(pid, channel).id
  peer = @peer(end)
  position = @messages.find_where(message => message.at == end) else {
    return if @objects.has(peer) { :empty } else { :hung_up }
  }

  message = @messages.remove(position)
  var delivery = Delivery { sender: message.sender, bytes: message.bytes }
  var closed = List<ObjectId>()
  for index, each in message.sent {
    sent = each else {
      delivery.withdrawn.push(index)
      continue
    }

    if @room(pid) == 0 or most == delivery.descriptors.size {
      closed.push(sent.id)
    } else {
      delivery.descriptors.push(@install(pid, sent))
    }
  }

  if closed.is_empty() { return :delivered(delivery) }
  :truncated(delivery, Truncation { closed, released: @release([]) })
}

pub fn Model.recall(edit self, loan: Loan) -> Recall<Int> {
  var entries = List<(Pid, Fd)>()
  for pid in @processes.keys() {
    edit open = @processes[pid].open
    for fd in open.keys().sorted() {
      if open[fd]?.loan == loan {
        open[fd] = none
        entries.push((pid, fd))
      }
    }
  }

  var withdrawn = 0
  for edit message in @messages {
    withdrawn += message.copies().count(sent => sent.loan == loan)
    message.sent = message.sent.map(sent => if sent?.loan == loan { none } else { sent })
  }

  Recall { entries, withdrawn, files: @release([]).files }
}

pub fn Model.sweep(edit self) -> Sweep<Int> {
  ends = @objects.keys().filter(id => @objects.get(id) is some(:end_facing(_)))
  held = ends.filter(end => @table_entries(end) > 0)
  reachable = spread(held, ends, (outer, inner) => @holds(outer, inner))
  var abandoned = ends.filter(end => not reachable.has(end)), groups = List<Released<Int>>()
  while abandoned.first() is some(oldest) {
    group = spread([oldest], abandoned, (a, b) => @holds(a, b) or @holds(b, a))
    groups.push(@release(group))
    abandoned.retain(end => not group.has(end))
  }

  Sweep { examined: ends.size - held.size, groups }
}

pub fn Model.file(self, pid: Pid, fd: Fd) -> Int {
  if @lookup(pid, fd).read_only { fail Refusal.read_only }
  @view(pid, fd)
}

pub fn Model.view(self, pid: Pid, fd: Fd) -> Int {
  some(:file(file)) = @objects.get(@lookup(pid, fd).id) else fail Refusal.not_a_file
  file
}

pub fn Model.status(self, pid: Pid, fd: Fd) -> Status {
  Descriptor { id, loan, read_only } = @lookup(pid, fd)
  Status {
    id,
    kind: if @objects.get(id) is some(:file(_)) { :file } else { :channel },
    references: @table_entries(id) + @in_flight(id),
    in_flight: @in_flight(id),
    loan,
    read_only,
  }
}

pub fn Model.allowance(self, pid: Pid) -> Size { @process(pid).quota.allowance }

pub fn Model.allowance_left(self, pid: Pid) -> Int { @allowance(pid) - @sent_by(pid) }

fn Model.sent_by(self, pid: Pid) -> Int {
  @messages.filter(message => message.sender == pid).sum(message => message.copies().size)
}

pub fn Model.object_count(self) -> Size { @objects.size }

// Removes the given objects, and then everything that nothing refers to.
fn Model.release(edit self, given: [ObjectId]) -> Released<Int> {
  var released = Released<Int> {}
  loop {
    ids = @objects.keys()
    gone =
      ids.first_where(id => given.has(id) or @table_entries(id) + @in_flight(id) == 0) else break
    if @objects.get(gone) is some(:file(file)) {
      released.files.push(file)
    } else {
      released.channels.push(gone)
    }

    @objects.retain((id, _) => id != gone)
    @messages.retain(message => message.at != gone)
  }

  in_order(released)
}

// The order within one Released isn't promised, so both sides are sorted to compare them.
pub fn in_order(released: Released<Int>) -> Released<Int> {
  Released { files: released.files.sorted(), channels: released.channels.sorted() }
}

// Adds candidates to `start` for as long as one is linked to something that's already there.
fn spread(
  start: [ObjectId],
  candidates: [ObjectId],
  is_linked: fn(ObjectId, ObjectId) -> Bool,
) -> List<ObjectId> {
  var found = copy start
  while candidates.find_where(id => not found.has(id) and found.any(known => is_linked(known, id)))
      is some(at) {
    found.push(candidates[at])
  }

  found
}

fn Model.holds(self, outer: ObjectId, inner: ObjectId) -> Bool {
  @messages.any(message => message.at == outer and message.copies().any(sent => sent.id == inner))
}

fn Model.table_entries(self, id: ObjectId) -> Int {
  @processes.map((_, process) => process.open.count((_, entry) => entry?.id == id)).sum()
}

fn Model.in_flight(self, id: ObjectId) -> Int {
  @messages.sum(message => message.copies().count(sent => sent.id == id))
}

fn Model.add(edit self, object: Object) -> ObjectId {
  @objects[@next_id] = object
  @next_id += 1
  @next_id - 1
}

fn Model.install(edit self, pid: Pid, descriptor: Descriptor) -> Fd {
  edit open = @process(pid).open
  var fd = Fd(0)
  while open.has(fd) { fd += 1 }
  open[fd] = descriptor
  fd
}

fn Model.process(self, pid: Pid) -> edit Process fails Refusal {
  @processes.get(pid) else fail Refusal.no_such_process
}

fn Model.room(self, pid: Pid) -> Int { @process(pid).quota.table_size - @process(pid).open.size }

fn Model.lookup(self, pid: Pid, fd: Fd) -> Descriptor {
  entry = @process(pid).open.get(fd) else fail Refusal.bad_descriptor
  entry else fail Refusal.recalled
}

fn Model.peer(self, end: ObjectId) -> ObjectId {
  some(:end_facing(peer)) = @objects.get(end) else fail Refusal.not_a_channel
  peer
}
