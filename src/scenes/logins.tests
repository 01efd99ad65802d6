// What needs a login, and what a client without one can learn.
import fake_net
import server/scenarios { checkpoint, wait, write_bytes }
import /src/bloom { Filter }
import /src/main { with_server }
import ./helpers {
  bad_command, bad_token, connect_and_send, log_in, read_to_end, send, subscription, token,
}

with scenarios

test "a publisher's commands need a login on the same connection" {
  with_server(() => {
    log_in("pat")
    for command in [
      "forms email",
      "rule email: Close it up.",
      "report",
      "sheet",
      "withdraw 1",
      "withdraw x",
    ] {
      expect send("stranger", "{command}\n").starts_with("error not_logged_in ")
    }
  })
}

test "a wrong token closes the connection" {
  with_server(() => {
    reply = write_bytes("stranger", "login guess\nlogin {token}\n", 1s)
    expect reply.bytes() == bad_token
    expect reply.is_closed()
  })
}

// A named connection comes from this machine, whose guesses aren't limited.
fn log_in_from(address: Str, guess: Str) -> Text {
  fake_net.at(address)
  connection = connect_and_send("login {guess}\nreport\ngoodbye\n")
  read_to_end(connection)
}

test "an address that guesses too often is refused for a while, but nobody else is" {
  with_server(() => {
    guesser = "93.184.216.34"
    for i in 0..30 { expect log_in_from(guesser, "guess{i}") == bad_token }

    expect log_in_from(guesser, "guess")
      == "error try_later there have been too many wrong tokens\n"
    expect log_in_from(guesser, token).starts_with("welcome press\neditors 0 overfull 0\n")
    expect log_in_from("93.184.216.35", "guess") == bad_token
    wait(2s)
    expect log_in_from(guesser, "guess") == bad_token
  })
}

// Whichever chapter Ann has, if any, Eve is sent the very same bytes.
test "an outsider learns nothing of another editor's chapter, or of the token" {
  near_miss = token[..token.size - 1]
  all_ones = Filter.of(List.filled_by(262_144, i => bloom.Position(i)))
  filters: List<Filter?> = [none, Filter.of_text("pears"), Filter.of_text("figs"), all_ones]
  secret = filters[each(0..4)]
  with_server(() => {
    since = checkpoint()
    if secret is some(filter) {
      expect send("ann", "subscribe ann {filter.encode()}\n").starts_with("subscribed")
    }

    log_in("pat")
    var heard = send("eve", subscription("ann", "pears"))
    _ = send("pat", "rule fig: A.\nrule pear: B.\n")
    for line in ["report", "forms fig", "rule fig: C.", "subscribe ann AAAA", "login {near_miss}"] {
      heard.add(send("eve", "{line}\n"))
    }

    expect heard
      == "subscribed\nruling 2 pear: B.\n"
        + "error not_logged_in only a publisher may do that\n".repeat(3)
        + "error bad_filter a filter is 32768 bytes, in base64\n"
        + bad_token
    expect since.places_reached(near_miss).is_empty()
  })
}

test "a line's first mistake is the one that's reported, even before the lack of a login" {
  with_server(() => {
    log_in("pat")
    expect send("stranger", "subscribe José AAAA since x\n").starts_with("error bad_name ")
    expect send("stranger", "subscribe ann AAAA since x\n").starts_with("error bad_filter ")
    expect send("stranger", "rule pear\n").starts_with("error bad_ruling ")
    expect send("stranger", "forms ?\n").starts_with("error bad_spelling ")
    expect send("stranger", "rule pear: A.\n").starts_with("error not_logged_in ")
    reply = write_bytes("stranger", "\n", 1s)
    expect reply.bytes() == bad_command and reply.is_closed()
  })
}
