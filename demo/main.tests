import system { FakeLog, FakeStdout }

test "the demo shows the node that cats and dogs now share" {
  var stdout = FakeStdout.new()
  code = with Console = edit stdout, Log = FakeLog.new() { main() }
  expect code == 0

  lines = stdout.out.utf8_lossy()
  expect lines.contains("  (mammal & pet) is below mammal, pet\n    and above cat, dog\n")
  expect lines.contains("  cat and dog: join (mammal & pet), meet (bottom)\n")
  expect not lines.contains("cat -> animal")
}
