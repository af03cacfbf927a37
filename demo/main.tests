import system { FakeLog, FakeStdout }

test "seven boxes pack into three" {
  var stdout = FakeStdout.new()
  code = with Console = edit stdout, Log = FakeLog.new() { main() }
  expect code == 0
  expect stdout.out.utf8_lossy().lines() == [
    "In order: ring, pencil, shoe, poster, hat, pizza, trunk",
    "Layer 0: ring, pencil",
    "Layer 1: shoe, poster, pizza",
    "Layer 2: hat",
    "Layer 3: trunk",
    "Next size down from the trunk: hat, pizza",
    "Boxes to carry: 3",
    "  ring in pizza in trunk",
    "  pencil in shoe in hat",
    "  poster",
    "None of these fits in another: pizza, hat, poster",
  ]
}
