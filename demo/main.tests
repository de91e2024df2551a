import system { FakeLog, FakeStdout }

test "the negative is rebuilt from the old logo, and then refreshed from the new one" {
  var stdout = FakeStdout.new()
  code = with Console = edit stdout, Log = FakeLog.new() { main() }
  expect code == 0
  expect stdout.out.ends_with("""
      (running enlarge)
      (running invert)
    ####..####
    ####..####
    ##......##
    ##......##
    ..........
    ..........

    The scans go, and what's out of date is refreshed: negative, poster
      (running enlarge)
      (running invert)
    ..##..##..
    ..##..##..
    ##......##
    ##......##
    ..........
    ..........

    """)
}
