import system { FakeLog, FakeStdout }

test "the demo reads pallet 42, and refuses its reflection" {
  set_time_limit(120s)
  var stdout = FakeStdout.new()
  code = with Console = edit stdout, Log = FakeLog.new() { main() }
  expect code == 0
  expect stdout.out.utf8_lossy().lines().filter(line => line.contains(",") or line.contains(":"))
    == [
      "Pallet 42, turned 0 degrees, margin 11",
      "Turned, with two squares scuffed and a row under wrap",
      "Pallet 42, turned 90 degrees, margin 1",
      "Refused: the sample is a marker's mirror image",
      "The same pallet, once there are 150 markers",
      "Pallet 42, turned 90 degrees, margin 1",
    ]
}
