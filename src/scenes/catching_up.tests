// Subscribing with `since`.
import net
import runtime
import tasks
import server/scenarios { close, wait, write_file }
import /src/main { with_server }
import ./helpers {
  catch_up, is_current_in_place, log_in, make_rulings, read_to_end, receive, restart, ruling_lines,
  send, send_until, sheet_path, subscribe, subscription_since,
}
import ./stalling { Ending, end_and_read, long_text, read_past, stall_in_catch_up }

with scenarios

test "a late chapter hears what's news to it, through withdrawals and a crash" {
  chapter = "Two e-mails about the web site"
  revised = "A pear and an email"
  one = "ruling 1 email: One word.\n"
  two = "ruling 2 pear: Lower case.\n"
  three = "ruling 3 website: Closed up.\n"
  four = "ruling 4 email: No capital.\n"
  five = "withdrawal 5 3 website: Closed up.\n"
  six = "ruling 6 pear: No italics.\n"
  with_server(() => {
    log_in("pat")
    expect send("pat", "rule email: One word.\nrule pear: Lower case.\nrule website: Closed up.\n")
      == "ruled 1 0\nruled 2 0\nruled 3 0\n"
    expect catch_up("ann", chapter, 0) == "subscribed\n{one}{three}current 3\n"
    expect catch_up("bob", chapter, 1) == "subscribed\n{three}current 3\n"
    subscribe("cy", chapter)
    expect send("pat", "rule email: No capital.\n") == "ruled 4 3\n"
    for name in ["ann", "bob", "cy"] { expect receive(name) == four }

    expect catch_up("ann", revised, 0) == "subscribed\n{two}current 4\n"
    expect catch_up("cy", chapter, 0) == "subscribed\n{one}{three}current 4\n"
    expect catch_up("cy", chapter, 0) == "subscribed\ncurrent 4\n"

    close("bob")
    wait(1s)
    expect send("pat", "report\nwithdraw 3\n") == "editors 2 overfull 0\nwithdrew 5 1\n"
    expect receive("cy") == five and receive("ann") == ""
    expect catch_up("bob", chapter, 4) == "subscribed\n{five}current 5\n"
    expect catch_up("dee", chapter, 0) == "subscribed\n{one}{four}{five}current 5\n"

    for number in ["3", "5", "6", "x"] {
      expect send("pat", "withdraw {number}\n").starts_with("error no_ruling ")
    }

    for line in ["withdraw 1\n", "sheet\n"] {
      expect send("cy", line).starts_with("error not_logged_in ")
    }

    for since in ["6", "-1", "x"] {
      expect send("cy", subscription_since("cy", "pear", since)).starts_with("error bad_since ")
    }

    expect send("pat", "rule pear: No italics.\n") == "ruled 6 1\n"
    expect receive("ann") == six
    for name in ["bob", "cy", "dee"] { expect receive(name) == "" }

    sheet = "sheet 4\n{one}{two}{four}{six}".replace("ruling ", "standing ")
    expect send("pat", "sheet\n") == sheet

    restart(:kill)
    for name in ["pat", "ann"] { close(name) }

    log_in("pat")
    expect send("pat", "sheet\nreport\n") == "{sheet}editors 0 overfull 0\n"
    expect catch_up("ann", revised, 4) == "subscribed\n{six}current 6\n"
    expect send("pat", "withdraw 1\n") == "withdrew 7 1\n"
    expect receive("ann") == "withdrawal 7 1 email: One word.\n"
  })
}

test "a bad since leaves an editor subscribed with their old filter" {
  with_server(() => {
    expect catch_up("ann", "pears", 0) == "subscribed\ncurrent 0\n"
    for since in ["1", "+0", "-0", "0x0", "0 0", "", "\u{660}", "18446744073709551616"] {
      expect send("ann", subscription_since("ann", "figs", since)).starts_with("error bad_since ")
    }

    log_in("pat")
    expect send("pat", "rule pear: A.\nrule fig: B.\n") == "ruled 1 1\nruled 2 0\n"
    expect receive("ann") == "ruling 1 pear: A.\n"
    expect send("ann", subscription_since("ann", "figs", "001"))
      == "subscribed\nruling 2 fig: B.\ncurrent 2\n"
  })
}

test "a stalled catch-up holds up nobody, and is finished however its connection ends" {
  ending = each(Ending.all)
  with_server(() => {
    stalled = stall_in_catch_up()
    expect send("pat", "rule x: Last.\nwithdraw 1\n") == "ruled 101 1\nwithdrew 102 1\n"
    later = "ruling 101 x: Last.\nwithdrawal 102 1 {long_text}\n"
    expect catch_up("bob", "x", 99) == "subscribed\nruling 100 {long_text}\n{later}current 102\n"
    expect end_and_read(stalled, ending)
      == "subscribed\n{ruling_lines(1, 100, long_text)}current 100\n{later}{ending.last_line()}"
  })
}

test "only the entries that are made during a catch-up can put an editor behind" {
  with_server(() => {
    stalled = stall_in_catch_up()
    for first in 101..1100 by 100 { make_rulings(first, first + 99, "x: A.", recipient_count: 1) }

    expect send("pat", "rule x: A.\n") == "ruled 1101 0\n"
    earlier = ruling_lines(1, 100, long_text)
    expect read_to_end(stalled)
      == "subscribed\n{earlier}current 100\n{ruling_lines(101, 1100, "x: A.")}bye behind\n"

    expect send("ann", subscription_since("ann", "y", "0")) == "subscribed\ncurrent 1101\n"
    expect send_until("ann", subscription_since("ann", "x", "0"), "current 1101\n")
      == "subscribed\n{earlier}{ruling_lines(101, 1101, "x: A.")}current 1101\n"
  })
}

test "an editor gives way for what's made during a catch-up, and gets no hole" {
  later_count = each(15, 16)
  with_server(() => {
    stalled = stall_in_catch_up()
    _ = send("pat", "rule x: A.\n".repeat(later_count))
    runtime.simulate_memory_shortage(true)
    expect send("pat", "rule y: B.\n") == "ruled {101 + later_count} 0\n"
    rest = if later_count == 16 { "bye behind\n" } else { ruling_lines(101, 115, "x: A.") }
    expect end_and_read(stalled, :half_close)
      == "subscribed\n{ruling_lines(1, 100, long_text)}current 100\n{rest}"
  })
}

// Leaves an editor blocked on their old filter's rulings, with a revision that's yet to be read.
fn stall_before_revision() -> net.Conn {
  stalled = stall_in_catch_up()
  make_rulings(101, 200, long_text, recipient_count: 1)
  stalled.add(subscription_since("stalled", "x y", "0"))
  read_past(stalled, "ruling 101 ")
  stalled
}

test "what's waiting for an old filter comes before the new one's catch-up, and not in it" {
  with_server(() => {
    stalled = stall_before_revision()
    expect send("pat", "rule y: A.\nrule x: B.\n") == "ruled 201 0\nruled 202 1\n"
    expect end_and_read(stalled, :half_close).ends_with(
      "ruling 200 {long_text}\nruling 202 x: B.\nsubscribed\nruling 201 y: A.\ncurrent 202\n"
    )
  })
}

test "an editor who gives way as their revision is read gets no catch-up past the hole" {
  with_server(() => {
    stalled = stall_before_revision()
    make_rulings(201, 300, long_text, recipient_count: 1)
    read_past(stalled, "ruling 201 ")
    runtime.simulate_memory_shortage(true)
    expect send("pat", "rule y: A.\n") == "ruled 301 0\n"
    runtime.simulate_memory_shortage(false)
    heard = read_to_end(stalled)
    expect heard.ends_with(".\nsubscribed\nbye behind\n") and not heard.contains("ruling 300 ")
  })
}

test "a catch-up that can't be read is reset, with no current and nothing after the hole" {
  with_server(() => {
    stalled = stall_in_catch_up()
    expect send("pat", "rule x: Last.\n") == "ruled 101 1\n"
    write_file(sheet_path, "")
    var heard = List<u8>()
    is_reset = {
      while stalled.next() is some(bytes) { heard.extend(bytes) }

      false
    } catch _ {
      true
    }

    expect is_reset and "subscribed\n{ruling_lines(1, 99, long_text)}".bytes.starts_with(heard)
  })
}

test "nothing falls between a catch-up and what follows it, while everyone acts together" {
  with_server(() => {
    subscribe("bob", "pears")
    for name in ["pat", "sam"] { log_in(name) }

    expect send("pat", "rule pear: A.\n") == "ruled 1 1\n"
    lines: List<(Text, Text)> = [
      ("ann", subscription_since("ann", "pears", "0")),
      ("bob", subscription_since("bob", "one pear", "0")),
      ("pat", "rule pear: A.\nrule pear: A.\n"),
      ("sam", "rule pear: A.\n"),
    ]
    replies = simulate(only: [], () => tasks.map(lines, ((name, line)) => send(name, line)))
    for at, name in ["ann", "bob"] {
      expect is_current_in_place((replies[at] + receive(name)).replace("subscribed\n", ""))
    }
  })
}
