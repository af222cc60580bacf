// A Pair makes the same calls on the kernel and the model, and compares every answer.

import fdpass { Fd, Kernel, Limits, Loan, Pid, Quota, Received, Refusal, Sweep }
import ./model { Model, in_order }

// A number that chooses among the processes, or among a process's descriptors.
pub type Pick = u8

pub type Call =
  | restart(Quota)
  | exit
  | set_allowance(Size)
  | open
  | file(Pick)
  | connect(Pick)
  | close(Pick)
  | send(Pick, u8, List<Pick>)
  | lend(Pick, u8, List<Pick>, Bool)
  | receive(Pick, Size?)
  | recall(Pick)
  | sweep

// How a call went. Each case after `refused` is a hard one, which some long run has to reach.
pub type Outcome =
  | ok
  | refused(Refusal)
  | set_below_in_flight
  | set_to_in_flight
  | truncated_channel
  | truncated_and_withdrawn
  | recalled_file
  | several_groups
  | group_and_survivor

// `seen` has the outcomes that have come up.
pub type Pair {
  kernel: Kernel<Int>,
  plain: Model,
  pub readonly pids: List<Pid> = [],
  loans: List<Loan> = [],
  calls: Int = 0,
  pub readonly seen: Set<Outcome> = Set(),
}

pub fn Pair.new(limits: Limits) -> Pair {
  var pair = Pair { kernel: Kernel.new(limits), plain: Model.new(limits) }
  for table_size in [4, 8, 12] {
    pid = pair.spawn(Quota { table_size, allowance: 2 * table_size })
    pair.pids.push(pid)
  }

  pair
}

fn Pair.spawn(edit self, quota: Quota) -> Pid {
  pid = @kernel.spawn(quota)
  @plain.spawn(pid, quota)
  pid
}

// Nearly every pick is a descriptor that's open.
fn Pair.fd(self, pid: Pid, pick: Pick) -> Fd {
  process = @plain.processes.get(pid) else return Fd(0)
  if process.open.is_empty() or pick >= 250 { return Fd(Int(pick) - 251) }
  process.open.keys()[Int(pick) % process.open.size]
}

type Answer<T: Owned> = ok(T) | refused(Refusal)

fn answer<T: Owned>(call: fn() -> T fails Refusal) -> Answer<T> {
  :ok(call() catch refusal { return :refused(refusal) })
}

fn expect_same<T: Owned + Equal>(
  real: fn() -> T fails Refusal,
  plain: fn() -> T fails Refusal,
) -> Answer<T> {
  given = answer(real)
  expect given == answer(plain)
  given
}

fn Answer.outcome(self) -> Outcome {
  if self is :refused(refusal) { :refused(refusal) } else { :ok }
}

pub fn Pair.call(edit self, caller: Pick, call: Call) {
  @calls += 1
  position = Int(caller) % @pids.size
  pid = @pids[position]
  outcome = match call {
    :exit | :restart(_) =>
      expect_same(() => in_order(@kernel.exit(pid)), () => @plain.exit(pid)).outcome()
    :set_allowance(allowance) => @set_allowance(pid, allowance)
    :open => @open(pid, @calls)
    :file(pick) => {
      fd = @fd(pid, pick)
      _ = expect_same(() => @kernel.view(pid, fd), () => @plain.view(pid, fd))
      expect_same(() => @kernel.file(pid, fd), () => @plain.file(pid, fd)).outcome()
    }
    :connect(pick) => {
      other = @pids[Int(pick) % @pids.size]
      expect_same(() => @kernel.connect(pid, other), () => @plain.connect(pid, other)).outcome()
    }
    :close(pick) => @close(pid, @fd(pid, pick))
    :send(channel, size, picks) => {
      bytes = List.filled(size % 16, u8.wrap(@calls))
      @send(pid, @fd(pid, channel), bytes, picks.map(pick => @fd(pid, pick)))
    }
    :lend(channel, size, picks, read_only) => {
      bytes = List.filled(size % 16, u8.wrap(@calls))
      @lend(pid, @fd(pid, channel), bytes, picks.map(pick => @fd(pid, pick)), read_only)
    }
    :receive(channel, most) => @receive(pid, @fd(pid, channel), most)
    :recall(pick) => @recall(pick)
    :sweep => @sweep()
  }

  if call is :restart(quota) { @pids[position] = @spawn(quota) }
  @seen.add(outcome)
  @expect_same_state()
}

fn Pair.set_allowance(edit self, pid: Pid, allowance: Size) -> Outcome {
  given = expect_same(
    () => @kernel.set_allowance(pid, allowance),
    () => @plain.set_allowance(pid, allowance),
  )
  match given {
    :refused(:over_allowance) => :set_below_in_flight
    :ok(_) if allowance > 0 and @kernel.allowance_left(pid) == 0 => :set_to_in_flight
    else => given.outcome()
  }
}

fn Pair.open(edit self, pid: Pid, file: Int) -> Outcome {
  expect_same(
    () => @kernel.open(pid, file) catch refused {
      expect refused.file == file
      fail refused.reason
    },
    () => @plain.open(pid, file),
  ).outcome()
}

pub fn Pair.close(edit self, pid: Pid, fd: Fd) -> Outcome {
  expect_same(() => in_order(@kernel.close(pid, fd)), () => @plain.close(pid, fd)).outcome()
}

pub fn Pair.send(edit self, pid: Pid, channel: Fd, bytes: [u8], attached: [Fd]) -> Outcome {
  expect_same(
    () => @kernel.send(pid, channel, bytes, attached),
    () => @plain.send(pid, channel, bytes, attached),
  ).outcome()
}

pub fn Pair.lend(
  edit self,
  pid: Pid,
  channel: Fd,
  bytes: [u8],
  attached: [Fd],
  read_only: Bool,
) -> Outcome {
  given = answer(() => @kernel.lend(pid, channel, bytes, attached, read_only))
  loan = if given is :ok(new) { new } else { Loan(0) }
  expect given == answer(() => @plain.lend(pid, channel, bytes, attached, read_only, loan))
  if given is :ok(_) {
    expect not @loans.has(loan)
    @loans.push(loan)
  }

  given.outcome()
}

pub fn Pair.receive(edit self, pid: Pid, channel: Fd, most: Size?) -> Outcome {
  given = expect_same(
    () => with_order(@kernel.receive(pid, channel, most)),
    () => @plain.receive(pid, channel, most),
  )
  if given is :ok(:truncated(_, cut)) and not cut.released.channels.is_empty() {
    return :truncated_channel
  }

  if given is :ok(:truncated(rest, _)) and not rest.withdrawn.is_empty() {
    return :truncated_and_withdrawn
  }

  given.outcome()
}

fn with_order(take received: Received<Int>) -> Received<Int> {
  if edit received is :truncated(_, cut) { cut.released = in_order(cut.released) }
  received
}

// The pick counts back from the newest loan, and may be of one that was never made.
pub fn Pair.recall(edit self, pick: Pick) -> Outcome {
  loan = @loans.get(@loans.size - 1 - Int(pick)) else Loan(u64.max_value())
  var report = @kernel.recall(loan)
  report.files.sort()
  expect report == @plain.recall(loan)
  if report.files.is_empty() { :ok } else { :recalled_file }
}

fn Pair.sweep(edit self) -> Outcome {
  Sweep { examined, groups } = @kernel.sweep()
  expect Sweep { examined, groups: groups.map(in_order) } == @plain.sweep()
  if groups.size > 1 { return :several_groups }
  if groups is [group] and 1 < group.channels.size < examined { :group_and_survivor } else { :ok }
}

pub fn Pair.expect_same_state(self) {
  expect @kernel.object_count() == @plain.object_count()
  for pid in @pids {
    _ = expect_same(() => @kernel.allowance(pid), () => @plain.allowance(pid))
  }

  for pid, process in @plain.processes {
    expect @kernel.descriptors(pid) == process.open.keys().sorted()
    expect @kernel.allowance_left(pid) == @plain.allowance_left(pid)
    for fd, _ in process.open {
      _ = expect_same(() => @kernel.status(pid, fd), () => @plain.status(pid, fd))
    }
  }
}

pub fn Pair.expect_nothing_leaks(edit self) {
  for caller in 0..@pids.size { @call(Pick(caller), :exit) }
  @call(0, :sweep)
  expect @kernel.object_count() == 0
}
