import system { FakeLog, FakeStdout }

test "the demo prints both tables" {
  var stdout = FakeStdout.new()
  code = with Console = edit stdout, Log = FakeLog.new() { main() }
  expect code == 0
  expect stdout.out.utf8_lossy().lines() == [
    "Profiles",
    "  0: from_30_to_59, low income, basic",
    "  1: from_30_to_59, low income, gold",
    "  2: from_30_to_59, high income, basic",
    "Versions",
    "  Ann: profile 0 from 2026-01-01 until 2026-03-01",
    "  Ann: profile 2 from 2026-03-01 on",
    "  Bo: profile 0 from 2026-01-01 until 2026-02-01",
    "  Bo: profile 1 from 2026-02-01 until 2026-03-01",
    "  Bo: profile 0 from 2026-03-01 on",
  ]
}
