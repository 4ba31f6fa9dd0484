import system { FakeStdout }

test "each page goes out once, though the power fails twice" {
  var stdout = FakeStdout.new()
  code = with Console = edit stdout { main() }
  expect code == 0
  output = stdout.out.utf8_lossy()
  expect output.lines().filter(line => line.contains("page:")) == [
    "09:10:12  page: bed 2's dose is due",
    "09:10:24  page: the vaccine fridge is up to 11 C",
    "09:20:24  page: the vaccine fridge is down to 5 C",
    "09:40:12  page: the mail plane lands soon",
  ]

  expect output.contains("device calls reset: 1") and output.count("POWER ON") == 3
}
