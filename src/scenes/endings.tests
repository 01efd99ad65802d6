// How a connection ends: its last line, and how long the client has to read it.
import fake_net
import net
import runtime
import sim
import tasks
import server/scenarios { checkpoint, send_sigterm, wait, write_bytes }
import /src/bloom { Filter }
import /src/main { with_server }
import ./helpers {
  bad_command, bad_token, connect_and_send, log_in, make_rulings, not_subscribed, other_token,
  read_to_end, receive, ruling_lines, send, subscribe, subscription,
}
import ./stalling { fill_outbox, long_text, stall_in_catch_up }

with scenarios

test "a line that isn't a command closes the connection" {
  lines: List<List<u8>> = [
    copy "HELO there".bytes,
    copy "subscribe ann".bytes,
    copy "subscribe ann AAAA AAAA".bytes,
    copy "subscribe ann AAAA after 0".bytes,
    copy "report now".bytes,
    copy "sheet 1".bytes,
    copy "current 0".bytes,
    concat(["login ", [0xe9]]),
  ]
  line = lines[each(0..8)]
  with_server(() => {
    reply = write_bytes("stranger", concat([line, "\nsubscribe ann AAAA\n"]), 1s)
    expect reply.bytes() == bad_command
    expect reply.is_closed()
  })
}

test "a line that's too long closes the connection" {
  with_server(() => {
    reply = write_bytes("stranger", "x".repeat(44_001) + "\n", 1s)
    expect reply.bytes() == "bye too_long\n"
    expect reply.is_closed()
  })
}

test "a shutdown tells an editor, and doesn't wait for them" {
  with_server(() => {
    expect send("ann", "subscribe ann {Filter.of([]).encode()}\n") == "subscribed\n"
    since = checkpoint()
    send_sigterm()
    expect since.exit_codes() == [0]
    expect checkpoint().at - since.at < 1000
    expect receive("ann") == "bye shutdown\n"
  })
}

test "editors and publishers may be silent, but a stranger may not" {
  with_server(() => {
    subscribe("ann", "pears")
    log_in("pat")
    expect receive("stranger") == ""
    wait(3h)
    expect receive("stranger") == "bye idle\n"
    expect send("pat", "rule pear: A.\n") == "ruled 1 1\n"
    expect receive("ann") == "ruling 1 pear: A.\n"
  })
}

test "an editor who is counted as a recipient gets the ruling, even as their connection ends" {
  with_server(() => {
    subscribe("ann", "pears")
    log_in("pat")
    (receipt, heard) = simulate(
      only: [],
      () => tasks.all(() => send("pat", "rule pear: A.\n"), () => send("ann", "goodbye\n")),
    )
    expect receipt == "ruled 1 {(heard + receive("ann")).count("ruling 1 pear: A.\n")}\n"
  })
}

test "an editor who is counted as a recipient gets the ruling, even during a shutdown" {
  with_server(() => {
    subscribe("ann", "pears")
    log_in("pat")
    (receipt, _) = simulate(
      only: [],
      () => tasks.all(() => send("pat", "rule pear: A.\n"), () => send_sigterm()),
    )
    owed = if receipt.starts_with("ruled 1 1\n") { "ruling 1 pear: A.\n" } else { "" }
    expect receive("ann") == "{owed}bye shutdown\n"
  })
}

test "an editor whose connection is reset leaves the tree, whatever it was doing" {
  with_server(() => {
    for name in ["waiting", "mid_line"] { subscribe(name, "pears") }

    subscribe("stalled", "pears, x")
    expect send("mid_line", "subscribe mid_line AAAA") == ""
    log_in("pat")
    make_rulings(1, 100, long_text, recipient_count: 1)
    expect send("pat", "report\n") == "editors 3 overfull 0\n"

    fake_net.reset_connections()
    log_in("sam")
    expect send("sam", "report\nrule pear: A.\n") == "editors 0 overfull 0\nruled 101 0\n"
  })
}

// Reads up to `size` bytes a second, and sends `chatter` before each read.
fn read_slowly(connection: net.Conn, size: Size, chatter: Str) -> Text {
  var heard = List<u8>()
  loop {
    connection.add(chatter)
    wait(1s)
    match Net.read(connection, edit heard, size) {
      :ok(_) => {}
      :closed => return heard.utf8_lossy()
      else => panic("the connection was reset")
    }
  }
}

test "an editor who is behind, and asks for the current number as they read, gets it all" {
  with_server(() => {
    ann = connect_and_send(subscription("ann", "email"))
    log_in("pat")
    text = "email: {"x".repeat(200)}"
    last = fill_outbox(text)
    expect read_slowly(ann, 100 * text.size, "current\n")
      == "subscribed\n{ruling_lines(1, last, text)}bye behind\n"
  })
}

// Each way that the broker can end an editor's connection, short of a shutdown or a reset.
table Dismissal | last_words: Str {
  outbox_full   | "bye behind\n"
  gave_way      | "bye behind\n"
  bad_command   | bad_command
  bad_token     | bad_token
  too_long      | "bye too_long\n"
}

type Chatter = asking | revising | rambling

// A socket holds 64 KB, which takes 55 s at the slowest of these.
type BytesPerSecond = Int where 1200 <= it <= 70_000

test "however an editor is dismissed, what they send as they read costs them nothing" (
  chatter: Chatter,
  pace: BytesPerSecond,
) {
  set_time_limit(120s)
  dismissal = each(Dismissal.all)
  with_server(() => {
    ann = connect_and_send(subscription("ann", "x"))
    log_in("pat")
    make_rulings(1, 60, long_text, recipient_count: 1)
    var owed = "subscribed\n{ruling_lines(1, 60, long_text)}"
    match dismissal {
      :outbox_full => owed += ruling_lines(61, fill_outbox(), "x: A.")
      :gave_way => {
        runtime.simulate_memory_shortage(true)
        expect send("pat", "rule y: A.\n") == "ruled 61 0\n"
        runtime.simulate_memory_shortage(false)
      }
      :bad_command => ann.add("goodbye\n")
      :bad_token => ann.add("login guess\n")
      :too_long => ann.add("x".repeat(44_002))
    }

    // Until the broker stops taking commands, they wait their turn, so only short lines fit.
    line = match chatter {
      :revising if dismissal is :outbox_full | :gave_way => subscription("ann", "x y")
      :rambling => "and so on "
      else => "current\n"
    }

    heard = read_slowly(ann, pace, line)
    rulings = heard.replace(dismissal.last_words, "")
    expect heard.count(dismissal.last_words) == 1
    expect rulings == owed or (dismissal is :gave_way and owed.starts_with(rulings))
    if dismissal.last_words.starts_with("bye ") {
      expect heard.ends_with(".\n{dismissal.last_words}")
    }
  })
}

// Leaves an editor who was sent `bye behind` a second ago, and has read only the catch-up.
fn linger_behind() -> net.Conn {
  sim.set_max_delay(0ms)
  stalled = stall_in_catch_up()
  _ = fill_outbox()
  var heard = List<u8>()
  while not heard.contains("current 100\n") { expect Net.read(stalled, edit heard, 4096) is :ok(_) }

  wait(1s)
  stalled
}

test "an editor has 60 s after the last line, and no longer whatever they send" {
  with_server(() => {
    stalled = linger_behind()
    for _ in 0..58 {
      stalled.add("current\n")
      wait(1s)
    }

    expect Net.peek(stalled) is not :broken
    wait(2s)
    stalled.add("current\n") catch _ {}
    wait(1s)
    expect Net.peek(stalled) is :broken
  })
}

test "a shutdown waits no more than 2 s after the last line for an editor to finish reading" {
  delay = each(0s, 5s)
  with_server(() => {
    stalled = linger_behind()
    wait(delay)
    since = checkpoint()
    send_sigterm()
    expect since.exit_codes() == [0]
    expect checkpoint().at - since.at < if delay == 0s { 1200 } else { 200 }
    expect read_to_end(stalled).ends_with("bye behind\n")
  })
}

test "a client who was sent no entry has 2 s after the last line" {
  is_subscribed = each(false, true)
  with_server(() => {
    sim.set_max_delay(0ms)
    first_line = if is_subscribed { subscription("ann", "pears") } else { "" }
    connection = connect_and_send("{first_line}goodbye\n")
    wait(1.5s)
    connection.add("current\n")
    wait(1s)
    expect Net.peek(connection) is not :broken
    connection.add("current\n") catch _ {}
    wait(1s)
    expect Net.peek(connection) is :broken
  })
}

test "a publisher is closed for a wrong token or a long line, and is told of a shutdown" {
  with_server(() => {
    log_in("pat")
    expect send("pat", "login {other_token}\n") == "welcome other\n"
    guessed = write_bytes("pat", "login guess\n", 1s)
    expect guessed.bytes() == bad_token and guessed.is_closed()

    log_in("sam")
    rambled = write_bytes("sam", "x".repeat(44_001) + "\n", 1s)
    expect rambled.bytes() == "bye too_long\n" and rambled.is_closed()

    log_in("kim")
    expect send("stranger", "current\n") == not_subscribed
    since = checkpoint()
    send_sigterm()
    for name in ["kim", "stranger"] { expect receive(name) == "bye shutdown\n" }

    expect since.exit_codes() == [0]
  })
}
