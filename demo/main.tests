import system { FakeLog, FakeStdout }

test "the client agrees with the old server, and is told why it can't with the older one" {
  var stdout = FakeStdout.new()
  code = with Console = edit stdout, Log = FakeLog.new() { main() }
  expect code == 0

  printed = stdout.out.utf8_lossy()
  agreed = `version 2, ["checksums"], Map { "message_size": 4096 }, Map { "compression": "gzip" }`
  refused =
    "the responder gave up: it needs message_size to be 256 to 512, but was offered 1024 to 65536"
  expect printed.lines().filter(line => not line.contains(" > ")).join("\n")
    == "client: {agreed}\nserver: {agreed}\n\nclient: {refused}\nserver: {refused}"
}
