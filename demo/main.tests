import system { FakeLog, FakeStdout }

test "the demo reports both losses, and prices an order by the new table" {
  var stdout = FakeStdout.new()
  code = with Console = edit stdout, Log = FakeLog.new() { main() }
  expect code == 0
  lines = stdout.out.utf8_lossy().lines().map(line => Text(line))
  expect lines.has("row 2: club = yes and kg = 22.7")
  expect lines.has("row 6: age_band = 60+ and club = no and kg <= 22.6")
  expect lines.last() == "age_band = 60+, club = no, kg = 5.4 -> reduced"
}
