// Asking for the current number.
import net
import runtime
import tasks
import server/scenarios { close, read_file, set_disk_fault, wait, write_bytes }
import /src/main { with_server }
import ./helpers {
  bad_command, catch_up, is_current_in_place, log_in, make_rulings, not_subscribed, read_to_end,
  receive, restart, ruling_lines, send, sheet_path, subscribe,
}
import ./stalling { Ending, end_and_read, fill_outbox, long_text, read_past, stall_in_catch_up }

with scenarios

test "an editor can ask for the sheet's last number, through withdrawals and a crash" {
  with_server(() => {
    expect catch_up("ann", "Two e-mails", 0) == "subscribed\ncurrent 0\n"
    expect send("ann", "current\n") == "current 0\n"

    log_in("pat")
    expect send("pat", "rule pear: Lower case.\nrule website: Closed up.\n")
      == "ruled 1 0\nruled 2 0\n"
    expect send("ann", "current\ncurrent\n") == "current 2\ncurrent 2\n"

    expect send("pat", "rule email: One word.\n") == "ruled 3 1\n"
    expect receive("ann") == "ruling 3 email: One word.\n"
    expect send("pat", "withdraw 1\n") == "withdrew 4 0\n"
    expect send("ann", "current\n") == "current 4\n"

    expect send("bob", "current\n") == not_subscribed
    expect catch_up("bob", "A pear", 0)
      == "subscribed\nwithdrawal 4 1 pear: Lower case.\ncurrent 4\n"
    expect send("bob", "current\n") == "current 4\n"
    expect send("pat", "current\nreport\n") == "{not_subscribed}editors 2 overfull 0\n"

    reply = write_bytes("bob", "current 4\n", 1s)
    expect reply.bytes() == bad_command and reply.is_closed()
    expect send("pat", "rule email: No capital.\n") == "ruled 5 1\n"
    expect receive("ann") == "ruling 5 email: No capital.\n"

    restart(:kill)
    for name in ["pat", "ann"] { close(name) }

    expect catch_up("ann", "Two e-mails", 5) == "subscribed\ncurrent 5\n"
    expect send("ann", "current\n") == "current 5\n"
    log_in("pat")
    expect send("pat", "rule pear: No italics.\n") == "ruled 6 0\n"
    expect send("ann", "current\n") == "current 6\n"
  })
}

test "only a subscription that was accepted lets a connection ask, even a publisher's" {
  with_server(() => {
    expect catch_up("stranger", "pears", 1).starts_with("error bad_since ")
    expect send("stranger", "current\n") == not_subscribed
    wait(2m)
    expect receive("stranger") == "bye idle\n"

    log_in("pat")
    subscribe("pat", "pears")
    expect send("pat", "rule pear: A.\ncurrent\n") == "ruled 1 1\nruling 1 pear: A.\ncurrent 1\n"
  })
}

// Leaves an editor who has asked for the current number at 300, and is blocked on the rulings from
// 201, which were waiting then.
fn stall_before_current() -> net.Conn {
  stalled = stall_in_catch_up()
  make_rulings(101, 200, long_text, recipient_count: 1)
  stalled.add("current\n")
  read_past(stalled, "ruling 101 ")
  make_rulings(201, 300, long_text, recipient_count: 1)
  read_past(stalled, "ruling 201 ")
  stalled
}

test "the current number comes after what was waiting and before what's newer, at any ending" {
  ending = each(Ending.all)
  with_server(() => {
    stalled = stall_before_current()
    expect send("pat", "rule y: A.\nrule x: B.\n") == "ruled 301 0\nruled 302 1\n"
    expect end_and_read(stalled, ending).ends_with(
      "{ruling_lines(220, 300, long_text)}current 300\nruling 302 x: B.\n{ending.last_line()}"
    )
  })
}

test "an editor who gives way after asking gets no number past the hole" {
  with_server(() => {
    stalled = stall_before_current()
    runtime.simulate_memory_shortage(true)
    expect send("pat", "rule y: A.\n") == "ruled 301 0\n"
    runtime.simulate_memory_shortage(false)
    heard = read_to_end(stalled)
    expect heard.ends_with(".\nbye behind\n")
    expect not heard.contains("ruling 300 ") and not heard.contains("current ")
  })
}

test "an editor whose outbox fills after asking gets the number that they asked at" {
  with_server(() => {
    stalled = stall_before_current()
    last = fill_outbox()
    expect read_to_end(stalled).ends_with(
      "ruling 300 {long_text}\ncurrent 300\n{ruling_lines(301, last, "x: A.")}bye behind\n"
    )
  })
}

test "an editor who has missed a ruling gets no number by asking" {
  with_server(() => {
    stalled = stall_in_catch_up()
    last = fill_outbox()
    stalled.add("current\n")
    expect read_to_end(stalled)
      .ends_with(".\ncurrent 100\n{ruling_lines(101, last, "x: A.")}bye behind\n")
  })
}

test "asking saves nothing, and makes nobody give way even when memory is short" {
  with_server(() => {
    subscribe("ann", "y")
    stalled = stall_in_catch_up()
    _ = send("pat", "rule x: A.\n".repeat(20))
    saved = read_file(sheet_path)
    runtime.simulate_memory_shortage(true)
    expect send("ann", "current\n") == "current 120\n"
    runtime.simulate_memory_shortage(false)
    expect read_file(sheet_path) == saved
    expect end_and_read(stalled, :half_close).ends_with(ruling_lines(101, 120, "x: A."))
  })
}

test "the current number doesn't wait for the disk, or count an entry that isn't saved" {
  with_server(() => {
    subscribe("ann", "figs")
    log_in("pat")
    set_disk_fault(:error)
    expect send("pat", "rule pear: A.\n").starts_with("error not_saved ")
    expect send("ann", "current\n") == "current 0\n"
    set_disk_fault(:slow(10s))
    expect send("pat", "rule pear: B.\n") == ""
    expect send("ann", "current\n") == "current 0\n"
    wait(2m)
    expect receive("pat") == "ruled 1 0\n" and send("ann", "current\n") == "current 1\n"
  })
}

test "the current number has its exact place among the rulings, while everyone acts together" {
  with_server(() => {
    for name in ["ann", "bob"] { subscribe(name, "pears") }

    for name in ["pat", "sam"] { log_in(name) }

    expect send("pat", "rule pear: A.\n") == "ruled 1 2\n"
    lines: List<(Text, Text)> = [
      ("ann", "current\n"),
      ("bob", "current\n"),
      ("pat", "rule pear: A.\nrule pear: A.\n"),
      ("sam", "rule pear: A.\n"),
    ]
    replies = simulate(only: [], () => tasks.map(lines, ((name, line)) => send(name, line)))
    for at, name in ["ann", "bob"] { expect is_current_in_place(replies[at] + receive(name)) }
  })
}
