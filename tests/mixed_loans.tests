// Recalls of several loans from one message, which random runs seldom reach.

import fdpass { Fd, Limits, Quota }
import ./pair { Call, Pair }

type Held = u8 where it < 4
type Mailing = List<Held> where it.size <= 8
type Step = send(Mailing) | recall(Held) | receive(Held)
type EndState = held | in_flight | trapped

// A process holds one file of its own and three loans, and mails them to an end in that state.
test "messages that mix several loans get the model's answers" (
  steps: List<Step>,
  end_state: EndState,
) {
  var pair = Pair.new(Limits { max_waiting_descriptors: 20 })
  pair.call(0, :restart(Quota {}))
  pid = pair.pids[0]
  for call in [Call.connect(0), :connect(0), :open] { pair.call(0, call) }
  (entrance, end, outer_entrance, outer, file) = (Fd(0), Fd(1), Fd(2), Fd(3), Fd(4))
  for number in 0..3 {
    expect pair.lend(pid, entrance, [], [file], number != 1) == :ok
    expect pair.receive(pid, end, none) == :ok
  }

  if end_state is not :held {
    expect pair.send(pid, if end_state is :trapped { entrance } else { outer_entrance }, [], [end])
      == :ok
    expect pair.close(pid, end) == :ok
  }

  for step in steps {
    _ = match step {
      :send(copies) => pair.send(pid, entrance, "job", copies.map(held => file + Fd(held)))
      :recall(pick) => pair.recall(pick)
      :receive(most) => pair.receive(pid, end, Size(most))
    }

    pair.expect_same_state()
  }

  // An end that was in flight comes back as the lowest free number, which is its old one.
  _ = pair.receive(pid, outer, none)
  for _ in steps { _ = pair.receive(pid, end, none) }
  pair.expect_same_state()
  pair.expect_nothing_leaks()
}
