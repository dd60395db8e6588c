import system { FakeLog, FakeStdout }

test "the demo prints each message with its masks and reasons" {
  var stdout = FakeStdout.new()
  code = with Console = edit stdout, Log = FakeLog.new() { main() }
  expect code == 0
  expect stdout.out.utf8_lossy().lines() == [
    "hello, nice assassin class -> hello, nice assassin class",
    "what the h311 -> what the ****",
    `  bytes 9..13 matched "hell"`,
    "you 1.d.!.0000.t, kiss my @$$ -> you ************, kiss my ***",
    `  bytes 4..16 matched "idiot"`,
    `  bytes 26..29 matched "ass"`,
    `push "oh he" -> "oh "`,
    `push "ll" -> ""`,
    `push "o, go to he" -> "hello, go to "`,
    `push "eell" -> ""`,
    `finish -> "******"`,
    `  bytes 16..22 matched "hell"`,
  ]
}
