import system { FakeLog, FakeStdout }

test "the picture has all four figures" {
  var stdout = FakeStdout.new()
  code = with Console = edit stdout, Log = FakeLog.new() { main() }
  picture = stdout.out.utf8_lossy()
  expect code == 0 and picture.starts_with("<svg")
  expect picture.contains(">3 runs,")
    and picture.contains(">9 runs,")
    and picture.contains(">6 runs,")

  // The lawn with a margin has a pass around its outline, its pond and its bed.
  expect picture.contains(">With a margin and an edge pass<") and picture.count("black") == 3
}
