import system { FakeLog, FakeStdout }

test "the demo closes in on the best cake" {
  var stdout = FakeStdout.new()
  code = with Console = edit stdout, Log = FakeLog.new() { main() }
  expect code == 0
  expect stdout.out.utf8_lossy().lines() == [
    "after 16 cakes: 140 to 190 degrees, 0.10 to 0.50 sugar, scoring 8.9 in 4 tastings",
    "after 80 cakes: 165 to 178 degrees, 0.20 to 0.25 sugar, scoring 9.4 in 1 tasting",
    "after 800 cakes: 159 to 165 degrees, 0.20 to 0.23 sugar, scoring 9.1 in 25 tastings",
    "after 8000 cakes: 173 to 174 degrees, 0.25 to 0.26 sugar, scoring 9.1 in 73 tastings",
  ]
}
