import system { FakeLog, FakeStdout }

test "the page takes one request to each table" {
  var stdout = FakeStdout.new()
  code = with Console = edit stdout, Log = FakeLog.new() { main() }
  expect code == 0
  expect stdout.out.utf8_lossy().lines() == [
    "fetching posts [1, 2, 3]",
    "fetching comments [10, 11, 12]",
    "fetching users [1, 2, 3, 4]",
    "",
    "Sowing beans, by Ann",
    "  Cy: Soak them first.",
    "  (deleted): Mine never came up.",
    "",
    "Slugs again, by Bo",
    "  Ann: Get a duck.",
    "",
    "First frost, by Ann",
  ]
}
