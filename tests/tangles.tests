// Sweeps of ends that are tangled inside one another, compared with the model's.

import fdpass { Fd, Limits, Quota }
import ./pair { Pair }

// Makes a channel for each end, puts a copy of `inner` inside `outer` for each link, and closes
// every end but `held`. Each end also holds one shared file, which shows the order of the groups.
fn expect_same_sweep(end_count: Size, links: [(Size, Size)], held: Size?) {
  var pair = Pair.new(Limits {})
  pair.call(0, :restart(Quota { allowance: links.size + end_count }))
  pid = pair.pids[0]
  for _ in 0..end_count { pair.call(0, :connect(0)) }
  pair.call(0, :open)

  // End n is descriptor 2n + 1, and is sent to through 2n.
  file = Fd(2 * end_count)
  for end in 0..end_count { expect pair.send(pid, Fd(2 * end), "kept", [file]) == :ok }
  for (outer, inner) in links {
    expect pair.send(pid, Fd(2 * outer), [], [Fd(2 * inner + 1)]) == :ok
  }

  expect pair.close(pid, file) == :ok
  for end in reverse 0..end_count {
    if held != end { expect pair.close(pid, Fd(2 * end + 1)) == :ok }
  }

  pair.call(0, :sweep)
  pair.expect_nothing_leaks()
}

test "every way of nesting three ends is swept and grouped as the model does it" {
  set_time_limit(120s)
  for chosen in 0..1 << 9 {
    var links = List<(Size, Size)>()
    for link in 0..9 {
      if (chosen >> link) & 1 == 1 { links.push((link / 3, link % 3)) }
    }

    expect_same_sweep(3, links, none)
    expect_same_sweep(3, links, 1)
  }
}

type EndNumber = Size where it < 10
type Links = List<(EndNumber, EndNumber)> where it.size <= 30

test "any tangle of ten ends is swept and grouped as the model does it" (
  links: Links,
  held: EndNumber?,
) {
  expect_same_sweep(
    10,
    links.map(((outer, inner)) => (Size(outer), Size(inner))),
    held.map(end => Size(end)),
  )
}
