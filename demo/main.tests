import system { FakeStdout }

test "only the cloud that has no ice in it stays liquid" {
  var stdout = FakeStdout()
  with Console = edit stdout { expect main() == 0 }
  printed = stdout.out.utf8_lossy()
  expect printed.contains("  600  -19.46    1.128    0.000    0.118    0.000    0.225    1.470\n")
  expect printed.ends_with("\n\nIcing is likely at 800 hPa.\n")
}
