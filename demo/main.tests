import system { FakeEnv, FakeLog, FakeStdout }

fn output(take arguments: List<Text>) -> Text {
  var stdout = FakeStdout.new()
  _ = with Console = edit stdout, Log = FakeLog.new(), Env = FakeEnv { arguments } { main() }
  stdout.out.utf8_lossy()
}

test "each argument is searched for" {
  expect output(["닭", "뷁"]) == "닭: [닭]강정, [달걀] 한 판\n뷁: no titles\n"
}

test "달걀 is listed after each of its six keys" {
  expect output([]).lines()[..6].all(line => line.contains(" 한 판"))
}
