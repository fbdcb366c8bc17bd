import system { FakeLog, FakeStdout }

test "only the latest record for each plot is left" {
  var stdout = FakeStdout.new()
  code = with Console = edit stdout, Log = FakeLog.new() { main() }
  expect code == 0
  expect stdout.out.utf8_lossy() == """
    Ann: accepted, leaving 72000 private bytes to discard
      now 0 bytes are private, and 104 public
    Bo: refused
      now 0 bytes are private, and 104 public
    Cy: accepted, leaving 72000 private bytes to discard
      now 0 bytes are private, and 136 public
    Dee: accepted, leaving 72000 private bytes to discard
      now 0 bytes are private, and 168 public
    a collection frees 32 bytes, since Dee's record replaced Ann's
    plot 3: Dee, 9 m
    plot 9: Cy, 4 m

    """
}
