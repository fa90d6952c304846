import system { FakeLog, FakeStdout }

test "the demo renders a citation two ways, loads and unloads a plugin, and explains a clash" {
  var stdout = FakeStdout.new()
  code = with Console = edit stdout, Log = FakeLog.new() { main() }
  expect code == 0
  expect stdout.out.utf8_lossy().lines() == [
    "Citation > Quote > Link > Node",
    "**_“(Less is more)”_**",
    "**_“([source](https://example.com))”_**",
    "With shout: **!_“(LESS IS MORE)”_!**",
    "Without it: **_“(Less is more)”_**",
    "can't declare Footnote(Citation, Bookmark): Citation(Quote, Link) lists Quote before Link; "
      + "Bookmark(Link, Quote) lists Link before Quote",
  ]
}
