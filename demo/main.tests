import system { FakeLog, FakeStdout }

test "the demo points to its mistake, and then settles every variable" {
  var stdout = FakeStdout.new()
  code = with Console = edit stdout, Log = FakeLog.new() { main() }
  output = stdout.out.utf8_lossy()
  expect code == 0
  expect output.contains("* formula cost: `wage` must match the other terms of its sum")
  expect output.contains("please declare load") and output.contains("price: money / parcel")
  expect not output.contains("undetermined") and not output.contains("disputed")
}
