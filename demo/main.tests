import system { FakeLog, FakeStdout }

test "the survey's slips and its tie are printed" {
  var stdout = FakeStdout.new()
  code = with Console = edit stdout, Log = FakeLog.new() { main() }
  expect code == 0
  expect stdout.out.utf8_lossy().lines() == [
    "T1",
    "  species on 2022-05-28 is ash, expected oak",
    "  diameter on 2022-05-28 is 23.1, expected 31.6 to 33.2",
    "  height on 2024-06-01 is 51.5, expected 14.784237 to 16.191122",
    "  age on 2024-06-01 is 54, expected 45",
    "T2",
    "  diameter on 2021-06-10 is 13.4, expected 12 to 13.1",
    "  diameter is a tie: blaming 2023-06-05 instead of 2021-06-10 is just as good",
    "T3",
    "  consistent",
  ]
}
