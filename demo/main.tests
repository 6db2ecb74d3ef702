import system { FakeLog, FakeStdout }

const readme: [u8] = embed "../README.md"
const source: [u8] = embed "main.stet"

test "the orders that were queued at the hidden point arrive from the other" {
  var stdout = FakeStdout.new()
  code = with Console = edit stdout, Log = FakeLog.new() { main() }
  expect code == 0
  expect stdout.out.utf8_lossy().lines() == [
    "2 ms: joined point 0 (first_link)",
    "22 ms: order 1, from point 0",
    "62 ms: order 2, from point 0",
    "164 ms: joined point 1 (link_lost)",
    "166 ms: order 3, from point 1",
    "168 ms: order 4, from point 1",
    "182 ms: order 5, from point 1",
  ]
}

test "the README shows this program and what it prints" {
  var stdout = FakeStdout.new()
  _ = with Console = edit stdout, Log = FakeLog.new() { main() }
  expect readme.contains(concat(["```stet\n", source, "```"]))
  expect readme.contains(concat(["```text\n", stdout.out, "```"]))
}
