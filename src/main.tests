// These tests run the real main on a simulated network and clock, so a wait takes no time and a
// race can be repeated.
import server/scenarios { CommandResult, checkpoint, run_command, send_sigterm, write_bytes }

with scenarios

const token = "a-token-for-these-tests"

fn with_server(scenario: fn()) {
  scenarios.run(
    main,
    settings: ["PUBLISHERS=press:{token}", "serve", "--listen", "127.0.0.1:8090"],
    scenario,
  )
}

// Sends text on the named connection, which stays open, and returns what arrives within a second.
fn send(connection: Str, text: Str) -> Text {
  write_bytes(connection, text, 1s).bytes().utf8_lossy()
}

fn receive(connection: Str) -> Text { send(connection, "") }

fn log_in(connection: Str) {
  expect send(connection, "login {token}\n") == "welcome press\n"
}

test "a publisher's commands need a login on the same connection" {
  with_server(() => {
    log_in("pat")
    for command in ["forms email"] {
      expect send("stranger", "{command}\n").starts_with("error not_logged_in ")
    }
  })
}

test "a wrong token closes the connection" {
  with_server(() => {
    reply = write_bytes("stranger", "login guess\nlogin {token}\n", 1s)
    expect reply.bytes() == "error bad_token that isn't a publisher's token\n"
    expect reply.is_closed()
  })
}

test "an editor can try again after a bad name or a bad filter" {
  with_server(() => {
    filter = Filter.of([1, 2, 3]).encode()
    expect send("ann", "subscribe a\x07nn {filter}\n").starts_with("error bad_name ")
    expect send("ann", "subscribe {"a".repeat(65)} {filter}\n").starts_with("error bad_name ")
    expect send("ann", "subscribe ann AAAA\n").starts_with("error bad_filter ")
    expect send("ann", "subscribe {"a".repeat(64)} {filter}\r\n") == "subscribed\n"
  })
}

test "forms lists what a ruling would look for" {
  with_server(() => {
    log_in("pat")
    expect send("pat", "forms TV, 4\n")
      == "forms tv, t-v, t v, tvs, t-vs, t vs, tv-s, tv s, 4, 4s, 4-s, 4 s\n"
    for spellings in ["?", "a,,b", "a,b,c,d,e,f,g,h,i"] {
      expect send("pat", "forms {spellings}\n").starts_with("error bad_spelling ")
    }
  })
}

test "a line that isn't a command closes the connection" {
  with_server(() => {
    reply = write_bytes("stranger", "HELO there\nsubscribe ann AAAA\n", 1s)
    expect reply.bytes() == "error bad_command that isn't a command\n"
    expect reply.is_closed()
  })
}

test "a line that's too long closes the connection" {
  with_server(() => {
    reply = write_bytes("stranger", "x".repeat(44_001) + "\n", 1s)
    expect reply.bytes() == "bye too_long\n"
    expect reply.is_closed()
  })
}

test "a shutdown tells an editor, and doesn't wait for them" {
  with_server(() => {
    expect send("ann", "subscribe ann {Filter.of([]).encode()}\n") == "subscribed\n"
    since = checkpoint()
    send_sigterm()
    expect since.exit_codes() == [0]
    expect checkpoint().at - since.at < 1000
    expect receive("ann") == "bye shutdown\n"
  })
}

test "fingerprint prints a chapter's filter" {
  scenarios.run(main, autostart: false, () => {
    chapter = "She sent an e-mail."
    stdout = "{Filter.of_text(chapter).encode()}\n"
    expect run_command("fingerprint", input: chapter) == CommandResult { stdout }
  })
}

test "fingerprint refuses text in another encoding, whose words it would get wrong" {
  scenarios.run(main, autostart: false, () => {
    refusal = CommandResult { exit_code: 1, stderr: "the text isn't in UTF-8\n" }
    expect run_command("fingerprint", input: ['c', 'a', 'f', 0xe9]) == refusal
  })
}
