import system { FakeStdout }

test "one figure that misses its limit fails the check, whatever comes after it" {
  var stdout = FakeStdout.new(), report = Report.new()
  with Console = edit stdout {
    report.at_most("time", 2s, 2s)
    report.exactly("total", 5, 5)
    expect report.exit_code() == 0

    if each(true, false) { report.at_most("total", 6, 5) } else { report.exactly("total", 4, 5) }
    report.at_most("total", 4, 5)
    expect report.exit_code() == 1
  }

  expect stdout.out.utf8_lossy().count("FAILED") == 1
}
