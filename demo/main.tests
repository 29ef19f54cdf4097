import system { FakeStdout }

test "the demo passes over banners, whose visitors all saw the video" {
  var stdout = FakeStdout.new()
  with Console = edit stdout { main() }

  printed = stdout.out.utf8_lossy()
  lines = printed.lines()
  expect lines.has("newsletter: exactly 2500")
  expect lines.has("search and podcast: about 954 (576 to 1557, unreliable)")
  expect lines.last_items(3).map(line => line.cut(' ').0) == ["video", "search", "podcast"]
}
