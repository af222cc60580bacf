// Makes the same calls on the kernel and the model, and compares every answer.

import fdpass { Fd, Kernel, Limits, Loan, Pid, Quota, Received, Refusal, Sweep }
import random
import ./model { Model, in_order }

// A number that chooses among the processes, or among a process's descriptors.
type Pick = u8

type Call =
  | restart(Quota)
  | exit
  | set_allowance(Size)
  | open
  | file(Pick)
  | connect(Pick)
  | close(Pick)
  | send(Pick, u8, List<Pick>)
  | lend(Pick, u8, List<Pick>, Bool)
  | receive(Pick, Size?)
  | recall(Pick)
  | sweep

// How a call went. Each case after `refused` is a hard one, which some long run has to reach.
type Outcome =
  | ok
  | refused(Refusal)
  | set_below_in_flight
  | set_to_in_flight
  | truncated_channel
  | truncated_and_withdrawn
  | recalled_file
  | several_groups
  | group_and_survivor

// `seen` has the outcomes that have come up.
type Pair {
  kernel: Kernel<Int>,
  plain: Model,
  pids: List<Pid> = [],
  loans: List<Loan> = [],
  calls: Int = 0,
  seen: Set<Outcome> = Set(),
}

fn Pair.new(limits: Limits) -> Pair {
  var pair = Pair { kernel: Kernel.new(limits), plain: Model.new(limits) }
  for table_size in [4, 8, 12] {
    pid = pair.spawn(Quota { table_size, allowance: 2 * table_size })
    pair.pids.push(pid)
  }

  pair
}

fn Pair.spawn(edit self, quota: Quota) -> Pid {
  pid = @kernel.spawn(quota)
  @plain.spawn(pid, quota)
  pid
}

// Nearly every pick is a descriptor that's open.
fn Pair.fd(self, pid: Pid, pick: Pick) -> Fd {
  process = @plain.processes.get(pid) else return Fd(0)
  if process.open.is_empty() or pick >= 250 { return Fd(Int(pick) - 251) }
  process.open.keys()[Int(pick) % process.open.size]
}

type Answer<T: Owned> = ok(T) | refused(Refusal)

fn answer<T: Owned>(call: fn() -> T fails Refusal) -> Answer<T> {
  :ok(call() catch refusal { return :refused(refusal) })
}

fn expect_same<T: Owned + Equal>(
  real: fn() -> T fails Refusal,
  plain: fn() -> T fails Refusal,
) -> Answer<T> {
  given = answer(real)
  expect given == answer(plain)
  given
}

fn Answer.outcome(self) -> Outcome {
  if self is :refused(refusal) { :refused(refusal) } else { :ok }
}

fn Pair.call(edit self, caller: Pick, call: Call) {
  @calls += 1
  position = Int(caller) % @pids.size
  pid = @pids[position]
  outcome = match call {
    :exit | :restart(_) =>
      expect_same(() => in_order(@kernel.exit(pid)), () => @plain.exit(pid)).outcome()
    :set_allowance(allowance) => @set_allowance(pid, allowance)
    :open => @open(pid, @calls)
    :file(pick) => {
      fd = @fd(pid, pick)
      _ = expect_same(() => @kernel.view(pid, fd), () => @plain.view(pid, fd))
      expect_same(() => @kernel.file(pid, fd), () => @plain.file(pid, fd)).outcome()
    }
    :connect(pick) => {
      other = @pids[Int(pick) % @pids.size]
      expect_same(() => @kernel.connect(pid, other), () => @plain.connect(pid, other)).outcome()
    }
    :close(pick) => @close(pid, @fd(pid, pick))
    :send(channel, size, picks) => {
      bytes = List.filled(size % 16, u8.wrap(@calls))
      @send(pid, @fd(pid, channel), bytes, picks.map(pick => @fd(pid, pick)))
    }
    :lend(channel, size, picks, read_only) => {
      bytes = List.filled(size % 16, u8.wrap(@calls))
      @lend(pid, @fd(pid, channel), bytes, picks.map(pick => @fd(pid, pick)), read_only)
    }
    :receive(channel, most) => @receive(pid, @fd(pid, channel), most)
    :recall(pick) => @recall(pick)
    :sweep => @sweep()
  }

  if call is :restart(quota) { @pids[position] = @spawn(quota) }
  @seen.add(outcome)
  @expect_same_state()
}

fn Pair.set_allowance(edit self, pid: Pid, allowance: Size) -> Outcome {
  given = expect_same(
    () => @kernel.set_allowance(pid, allowance),
    () => @plain.set_allowance(pid, allowance),
  )
  match given {
    :refused(:over_allowance) => :set_below_in_flight
    :ok(_) if allowance > 0 and @kernel.allowance_left(pid) == 0 => :set_to_in_flight
    else => given.outcome()
  }
}

fn Pair.open(edit self, pid: Pid, file: Int) -> Outcome {
  expect_same(
    () => @kernel.open(pid, file) catch refused {
      expect refused.file == file
      fail refused.reason
    },
    () => @plain.open(pid, file),
  ).outcome()
}

fn Pair.close(edit self, pid: Pid, fd: Fd) -> Outcome {
  expect_same(() => in_order(@kernel.close(pid, fd)), () => @plain.close(pid, fd)).outcome()
}

fn Pair.send(edit self, pid: Pid, channel: Fd, bytes: [u8], attached: [Fd]) -> Outcome {
  expect_same(
    () => @kernel.send(pid, channel, bytes, attached),
    () => @plain.send(pid, channel, bytes, attached),
  ).outcome()
}

fn Pair.lend(
  edit self,
  pid: Pid,
  channel: Fd,
  bytes: [u8],
  attached: [Fd],
  read_only: Bool,
) -> Outcome {
  given = answer(() => @kernel.lend(pid, channel, bytes, attached, read_only))
  loan = if given is :ok(new) { new } else { Loan(0) }
  expect given == answer(() => @plain.lend(pid, channel, bytes, attached, read_only, loan))
  if given is :ok(_) {
    expect not @loans.has(loan)
    @loans.push(loan)
  }

  given.outcome()
}

fn Pair.receive(edit self, pid: Pid, channel: Fd, most: Size?) -> Outcome {
  given = expect_same(
    () => with_order(@kernel.receive(pid, channel, most)),
    () => @plain.receive(pid, channel, most),
  )
  if given is :ok(:truncated(_, cut)) and not cut.released.channels.is_empty() {
    return :truncated_channel
  }

  if given is :ok(:truncated(rest, _)) and not rest.withdrawn.is_empty() {
    return :truncated_and_withdrawn
  }

  given.outcome()
}

fn with_order(take received: Received<Int>) -> Received<Int> {
  if edit received is :truncated(_, cut) { cut.released = in_order(cut.released) }
  received
}

// The pick counts back from the newest loan, and may be of one that was never made.
fn Pair.recall(edit self, pick: Pick) -> Outcome {
  loan = @loans.get(@loans.size - 1 - Int(pick)) else Loan(u64.max_value())
  var report = @kernel.recall(loan)
  report.files.sort()
  expect report == @plain.recall(loan)
  if report.files.is_empty() { :ok } else { :recalled_file }
}

fn Pair.sweep(edit self) -> Outcome {
  Sweep { examined, groups } = @kernel.sweep()
  expect Sweep { examined, groups: groups.map(in_order) } == @plain.sweep()
  if groups.size > 1 { return :several_groups }
  if groups is [group] and 1 < group.channels.size < examined { :group_and_survivor } else { :ok }
}

fn Pair.expect_same_state(self) {
  expect @kernel.object_count() == @plain.object_count()
  for pid in @pids {
    _ = expect_same(() => @kernel.allowance(pid), () => @plain.allowance(pid))
  }

  for pid, process in @plain.processes {
    expect @kernel.descriptors(pid) == process.open.keys().sorted()
    expect @kernel.allowance_left(pid) == @plain.allowance_left(pid)
    for fd, _ in process.open {
      _ = expect_same(() => @kernel.status(pid, fd), () => @plain.status(pid, fd))
    }
  }
}

fn Pair.expect_nothing_leaks(edit self) {
  for caller in 0..@pids.size { @call(Pick(caller), :exit) }
  @call(0, :sweep)
  expect @kernel.object_count() == 0
}

test "any calls, under any limits, get the model's answers" (
  limits: Limits,
  calls: List<(Pick, Call)>,
) {
  var pair = Pair.new(limits)
  for caller in 0..3 { pair.call(Pick(caller), :connect(2)) }
  for (caller, call) in calls { pair.call(caller, call) }
  pair.expect_nothing_leaks()
}

fn random_pick(edit rng: random.Rng) -> Pick { Pick(rng.below(256)) }

// The weights favor mailing and closing, which is how channels get trapped.
fn random_call(edit rng: random.Rng) -> Call {
  pick = random_pick(edit rng)
  match rng.below(100) {
    0 => :exit
    1..=3 => :restart(Quota { table_size: rng.below(12), allowance: rng.below(24) })
    4..=7 => :open
    8 => :file(pick)
    9..=20 => :connect(pick)
    21..=45 => :close(pick)
    46..=85 =>
      :send(pick, random_pick(edit rng), List.filled_by(rng.below(4), _ => random_pick(edit rng)))
    86..=94 => :receive(pick, none)
    95..=96 => :receive(pick, rng.below(3))
    else => :sweep
  }
}

// These weights favor files and loans, and keep the channels open for longer.
fn random_loan_call(edit rng: random.Rng) -> Call {
  pick = random_pick(edit rng)
  picks = List.filled_by(rng.below(4), _ => random_pick(edit rng))
  match rng.below(100) {
    0..=7 => :open
    8..=11 => :file(pick)
    12..=36 => :lend(pick, random_pick(edit rng), picks, rng.below(2) == 0)
    37..=51 => :send(pick, random_pick(edit rng), picks)
    52..=71 => :receive(pick, none)
    72..=76 => :recall(pick % 4)
    else => random_call(edit rng)
  }
}

// The allowances are small, so that they're often near what's in flight.
fn random_allowance_call(edit rng: random.Rng) -> Call {
  if rng.below(8) == 0 { :set_allowance(rng.below(8)) } else { random_loan_call(edit rng) }
}

// Makes 300 runs of 400 calls, and returns the outcomes that came up.
fn long_runs(
  limits_for: fn(Size) -> Limits,
  next_call: fn(edit random.Rng) -> Call,
) -> Set<Outcome> {
  var rng = random.new(1), seen = Set<Outcome>()
  for run in 0..300 {
    var pair = Pair.new(limits_for(run))
    for _ in 0..400 { pair.call(random_pick(edit rng), next_call(edit rng)) }
    pair.expect_nothing_leaks()
    seen.add_all(pair.seen)
  }

  seen
}

const loan_refusals: List<Refusal> = [:borrowed, :read_only, :recalled]

test "long runs without loans get the model's answers, and reach each refusal and hard case" {
  set_time_limit(120s)
  seen = long_runs(run => Limits { max_messages: 4, max_bytes: 14 + run }, random_call)
  for refusal in Refusal.all {
    expect seen.has(:refused(refusal)) == not loan_refusals.has(refusal)
  }

  expect seen.has(:truncated_channel)
  expect seen.has(:several_groups)
  expect seen.has(:group_and_survivor)
}

test "long runs with loans get the model's answers, and reach each refusal and hard case" {
  set_time_limit(120s)
  seen = long_runs(
    run => Limits { max_messages: 4, max_bytes: 14 + run, max_waiting_descriptors: 2 + run % 12 },
    random_loan_call,
  )
  for refusal in Refusal.all { expect seen.has(:refused(refusal)) }
  expect seen.has(:recalled_file)
  expect seen.has(:truncated_and_withdrawn)
}

test "long runs where allowances change get the model's answers, and reach each hard case" {
  set_time_limit(120s)
  seen = long_runs(_ => Limits { max_messages: 4 }, random_allowance_call)
  expect seen.has(:set_below_in_flight)
  expect seen.has(:set_to_in_flight)
  expect seen.has(:refused(:over_allowance))
}

// Makes a channel for each end, puts a copy of `inner` inside `outer` for each link, and closes
// every end but `held`. Each end also holds one shared file, which shows the order of the groups.
fn expect_same_sweep(end_count: Size, links: [(Size, Size)], held: Size?) {
  var pair = Pair.new(Limits {})
  pair.call(0, :restart(Quota { allowance: links.size + end_count }))
  pid = pair.pids[0]
  for _ in 0..end_count { pair.call(0, :connect(0)) }
  pair.call(0, :open)

  // End n is descriptor 2n + 1, and is sent to through 2n.
  file = Fd(2 * end_count)
  for end in 0..end_count { expect pair.send(pid, Fd(2 * end), "kept", [file]) == :ok }
  for (outer, inner) in links {
    expect pair.send(pid, Fd(2 * outer), [], [Fd(2 * inner + 1)]) == :ok
  }

  expect pair.close(pid, file) == :ok
  for end in reverse 0..end_count {
    if held != end { expect pair.close(pid, Fd(2 * end + 1)) == :ok }
  }

  pair.call(0, :sweep)
  pair.expect_nothing_leaks()
}

test "every way of nesting three ends is swept and grouped as the model does it" {
  set_time_limit(120s)
  for chosen in 0..1 << 9 {
    var links = List<(Size, Size)>()
    for link in 0..9 {
      if (chosen >> link) & 1 == 1 { links.push((link / 3, link % 3)) }
    }

    expect_same_sweep(3, links, none)
    expect_same_sweep(3, links, 1)
  }
}

type EndNumber = Size where it < 10
type Links = List<(EndNumber, EndNumber)> where it.size <= 30

test "any tangle of ten ends is swept and grouped as the model does it" (
  links: Links,
  held: EndNumber?,
) {
  expect_same_sweep(
    10,
    links.map(((outer, inner)) => (Size(outer), Size(inner))),
    held.map(end => Size(end)),
  )
}

test "a long run from any seed gets the model's answers" (seed: u32) {
  set_time_limit(120s)
  var rng = random.new(seed), pair = Pair.new(Limits { max_messages: 4, max_bytes: 40 })
  for _ in 0..200 { pair.call(random_pick(edit rng), random_call(edit rng)) }
  pair.expect_nothing_leaks()
}

// The runs above seldom have enough descriptors at one end to meet that limit.
test "a long run where few descriptors may wait at an end gets the model's answers" (seed: u32) {
  set_time_limit(120s)
  var rng = random.new(seed)
  var pair = Pair.new(Limits { max_waiting_descriptors: rng.below(6) })
  for _ in 0..200 { pair.call(random_pick(edit rng), random_call(edit rng)) }
  pair.expect_nothing_leaks()
}

// The runs above seldom recall several loans from one message. Here a process holds one file of its
// own and three loans, and mails them to an end that may be held, in flight or trapped.
type Held = u8 where it < 4
type Mailing = List<Held> where it.size <= 8
type Step = send(Mailing) | recall(Held) | receive(Held)
type EndState = held | in_flight | trapped

test "messages that mix several loans get the model's answers" (
  steps: List<Step>,
  end_state: EndState,
) {
  var pair = Pair.new(Limits { max_waiting_descriptors: 20 })
  pair.call(0, :restart(Quota {}))
  pid = pair.pids[0]
  for call in [Call.connect(0), :connect(0), :open] { pair.call(0, call) }
  (entrance, end, outer_entrance, outer, file) = (Fd(0), Fd(1), Fd(2), Fd(3), Fd(4))
  for number in 0..3 {
    expect pair.lend(pid, entrance, [], [file], number != 1) == :ok
    expect pair.receive(pid, end, none) == :ok
  }

  if end_state is not :held {
    expect pair.send(pid, if end_state is :trapped { entrance } else { outer_entrance }, [], [end])
      == :ok
    expect pair.close(pid, end) == :ok
  }

  for step in steps {
    _ = match step {
      :send(copies) => pair.send(pid, entrance, "job", copies.map(held => file + Fd(held)))
      :recall(pick) => pair.recall(pick)
      :receive(most) => pair.receive(pid, end, Size(most))
    }

    pair.expect_same_state()
  }

  // An end that was in flight comes back as the lowest free number, which is its old one.
  _ = pair.receive(pid, outer, none)
  for _ in steps { _ = pair.receive(pid, end, none) }
  pair.expect_same_state()
  pair.expect_nothing_leaks()
}
