import system { FakeLog, FakeStdout }

test "the corrected event is listed in its own position, and the log is then tidied" {
  var stdout = FakeStdout.new()
  code = with Console = edit stdout, Log = FakeLog.new() { main() }
  expect code == 0

  printed = stdout.out.utf8_lossy()
  expect printed.contains(" 212  [8, 16, 124]\n")
  expect printed.ends_with("""
    403 are address changes, starting with:
      event 5: order 5 now goes to 3 Mill Lane, Ayr
      event 808: order 808 now goes to 12 Harbor Road, Port Ellen

    Removed the oldest 20,000 events.
    Removed 1,374 cancellations.
    Removed 161,190 old scans, which leaves 17,436.
    The slot sizes [8, 16, 124] now waste 32320 bytes.
    Planned again, [12, 16, 124] waste 3576.

    """)
}
