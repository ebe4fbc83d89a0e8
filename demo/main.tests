import system { FakeLog, FakeStdout }

test "chapter 2 is refused after a minute, and plays after three" {
  var stdout = FakeStdout.new()
  code = with Console = edit stdout, Log = FakeLog.new() { main() }
  expect code == 0

  printed = stdout.out.utf8_lossy()
  expect printed.lines().filter_map(line => line.strip_prefix("  The start of chapter 2: "))
    == ["that hasn't arrived yet", "dddddddd", "dddddddd"]

  // The first page of captions, the cover and the first block of sound follow one index block.
  expect printed.contains("At 1000 kbit/s, start playing after {(13 * 4_096 * 8) * 1us}")
}
