import system { FakeLog, FakeStdout }

test "the demo reports a delivery, a truncation and an abandoned group" {
  var stdout = FakeStdout.new()
  code = with Console = edit stdout, Log = FakeLog.new() { main() }
  expect code == 0
  expect stdout.out.utf8_lossy() == """
    viewer sends deed.pdf
      helper gets deed.pdf as descriptor 1
    viewer sends will.pdf, lease.pdf, brief.pdf
      1 didn't fit, which released brief.pdf
      helper gets will.pdf as descriptor 1
      helper gets lease.pdf as descriptor 2
    viewer sends merger.pdf
    helper traps its channel and exits, leaving an allowance of 3
    sweep releases 2 channel ends and merger.pdf
    viewer's allowance is 4 again

    """
}
