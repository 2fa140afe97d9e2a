import system { FakeLog, FakeStdout }

test "the demo protects the way between two towns" {
  var stdout = FakeStdout.new()
  code = with Console = edit stdout, Log = FakeLog.new() { main() }
  expect code == 0
  expect stdout.out.utf8_lossy().contains("Protecting node {first_junction} ")
}

test "the demo's plan protects the node where both demands end" {
  var stdout = FakeStdout.new()
  code = with Console = edit stdout, Log = FakeLog.new() { main() }
  expect code == 0
  expect stdout.out.utf8_lossy().contains("Node {node_at(1, 3, 3)} costs 10, ")
}
