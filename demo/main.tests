import system { FakeLog, FakeStdout }

test "the corrected event is listed in its own position" {
  var stdout = FakeStdout.new()
  code = with Console = edit stdout, Log = FakeLog.new() { main() }
  expect code == 0

  printed = stdout.out.utf8_lossy()
  expect printed.contains(" 212  [8, 16, 124]\n")
  expect printed.ends_with("""
    403 are address changes, starting with:
      event 5: order 5 now goes to 3 Mill Lane, Ayr
      event 808: order 808 now goes to 12 Harbor Road, Port Ellen

    """)
}
