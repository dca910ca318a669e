import system { FakeLog, FakeStdout }

test "the demo reports what's unsettled, and then routes a parcel" {
  var stdout = FakeStdout.new()
  code = with Console = edit stdout, Log = FakeLog.new() { main() }
  printed = stdout.out.utf8_lossy()
  expect code == 0
  expect printed.lines()[1..4] == [
    "  abroad has rival replacements from green, thrift",
    "  bikes and chilled disagree on [zone=city, goods=chilled], and no pack orders them",
    "",
  ]

  expect printed.ends_with("A flat, chilled parcel in the city goes by cold_van.\n")
}
