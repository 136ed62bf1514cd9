import system { FakeLog, FakeStdout }

test "the passkey guards the cache and the handler in the password's place" {
  var stdout = FakeStdout.new()
  code = with Console = edit stdout, Log = FakeLog.new() { main() }
  expect code == 0
  expect stdout.out.utf8_lossy().lines() == [
    `refused: firm wishes form a loop: handler -> audit ("audit" must come after "handler"), `
      + `audit -> passkey ("audit" must come before "password"), `
      + `passkey -> handler ("handler" must come after "password")`,
    "session: load the session",
    "passkey: check a passkey",
    "cache: look for a saved page",
    "handler: build the page",
    "compress: compress the page",
    `dropped: "cache" would like to come before "session"`,
  ]
}
