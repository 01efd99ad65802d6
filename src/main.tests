// These tests run the real main on a simulated network and clock, so a wait takes no time and a
// race can be repeated.
import runtime
import server/scenarios {
  CommandResult, close, read_file, run_command, set_disk_fault, wait, write_bytes, write_file,
}
import ./scenes/helpers {
  bad_command, catch_up, connect_and_send, is_current_in_place, log_in, make_rulings,
  not_subscribed, read_to_end, receive, restart, ruling_lines, send, send_until, sheet_path,
  subscribe, subscription, subscription_since, token,
}
import ./scenes/stalling {
  Ending, end_and_read, fill_outbox, long_text, read_past, stall_in_catch_up,
}

with scenarios

fn run_server(program: concurrent fn() -> u8, scenario: fn()) {
  scenarios.run(
    program,
    settings: ["PUBLISHERS=press:{token}", "serve", "--listen", "127.0.0.1:8090"],
    scenario,
  )
}

pub fn with_server(scenario: fn()) { run_server(main, scenario) }

// This one has four places for editors.
pub fn with_small_server(scenario: fn()) { run_server(serve_twelve_connections, scenario) }

fn serve_twelve_connections() -> u8 {
  {
    :serve(given) = cli.read<Action>("rulings") else return 2
    serve(given.listen, listener.Options { ..session.options, max_connections: 12 })
  } catch _ {
    return 1
  }

  0
}

test "a late chapter hears what's news to it, through withdrawals and a crash" {
  chapter = "Two e-mails about the web site"
  revised = "A pear and an email"
  one = "ruling 1 email: One word.\n"
  two = "ruling 2 pear: Lower case.\n"
  three = "ruling 3 website: Closed up.\n"
  four = "ruling 4 email: No capital.\n"
  five = "withdrawal 5 3 website: Closed up.\n"
  six = "ruling 6 pear: No italics.\n"
  with_server(() => {
    log_in("pat")
    expect send("pat", "rule email: One word.\nrule pear: Lower case.\nrule website: Closed up.\n")
      == "ruled 1 0\nruled 2 0\nruled 3 0\n"
    expect catch_up("ann", chapter, 0) == "subscribed\n{one}{three}current 3\n"
    expect catch_up("bob", chapter, 1) == "subscribed\n{three}current 3\n"
    subscribe("cy", chapter)
    expect send("pat", "rule email: No capital.\n") == "ruled 4 3\n"
    for name in ["ann", "bob", "cy"] { expect receive(name) == four }

    expect catch_up("ann", revised, 0) == "subscribed\n{two}current 4\n"
    expect catch_up("cy", chapter, 0) == "subscribed\n{one}{three}current 4\n"
    expect catch_up("cy", chapter, 0) == "subscribed\ncurrent 4\n"

    close("bob")
    wait(1s)
    expect send("pat", "report\nwithdraw 3\n") == "editors 2 overfull 0\nwithdrew 5 1\n"
    expect receive("cy") == five and receive("ann") == ""
    expect catch_up("bob", chapter, 4) == "subscribed\n{five}current 5\n"
    expect catch_up("dee", chapter, 0) == "subscribed\n{one}{four}{five}current 5\n"

    for number in ["3", "5", "6", "x"] {
      expect send("pat", "withdraw {number}\n").starts_with("error no_ruling ")
    }

    for line in ["withdraw 1\n", "sheet\n"] {
      expect send("cy", line).starts_with("error not_logged_in ")
    }

    for since in ["6", "-1", "x"] {
      expect send("cy", subscription_since("cy", "pear", since)).starts_with("error bad_since ")
    }

    expect send("pat", "rule pear: No italics.\n") == "ruled 6 1\n"
    expect receive("ann") == six
    for name in ["bob", "cy", "dee"] { expect receive(name) == "" }

    sheet = "sheet 4\n{one}{two}{four}{six}".replace("ruling ", "standing ")
    expect send("pat", "sheet\n") == sheet

    restart(:kill)
    for name in ["pat", "ann"] { close(name) }

    log_in("pat")
    expect send("pat", "sheet\nreport\n") == "{sheet}editors 0 overfull 0\n"
    expect catch_up("ann", revised, 4) == "subscribed\n{six}current 6\n"
    expect send("pat", "withdraw 1\n") == "withdrew 7 1\n"
    expect receive("ann") == "withdrawal 7 1 email: One word.\n"
  })
}

test "a bad since leaves an editor subscribed with their old filter" {
  with_server(() => {
    expect catch_up("ann", "pears", 0) == "subscribed\ncurrent 0\n"
    for since in ["1", "+0", "-0", "0x0", "0 0", "", "\u{660}", "18446744073709551616"] {
      expect send("ann", subscription_since("ann", "figs", since)).starts_with("error bad_since ")
    }

    log_in("pat")
    expect send("pat", "rule pear: A.\nrule fig: B.\n") == "ruled 1 1\nruled 2 0\n"
    expect receive("ann") == "ruling 1 pear: A.\n"
    expect send("ann", subscription_since("ann", "figs", "001"))
      == "subscribed\nruling 2 fig: B.\ncurrent 2\n"
  })
}

test "a refused editor stays connected where there's room, and can try again" {
  with_server(() => {
    expect catch_up("bob", "A pear", 5).starts_with("error bad_since ")
    wait(5s)
    expect catch_up("bob", "A pear", 0) == "subscribed\ncurrent 0\n"
  })
}

type Mistake = bad_since | bad_name | bad_filter | not_subscribed | not_logged_in

fn Mistake.line(self) -> Text {
  match self {
    :bad_since => subscription_since("ann", "pears", "5000")
    :bad_name => subscription("José", "pears")
    :bad_filter => "subscribe ann AAAA\n"
    :not_subscribed => "current\n"
    :not_logged_in => "report\n"
  }
}

type CrowdSize = Int where 1 <= it <= 9

type Arrival =
  | editor
  | refused(Mistake, CrowdSize)
  | refused_and_not_reading
  | refused_again
  | second_try
  | editor_leaves
  | publishers(CrowdSize)

type Arrivals = List<Arrival> where it.size <= 10

// `has_room` is true while the refused editors would all have had places, and few publishers came.
type Lobby {
  editors: List<Text> = [],
  refused: List<Text> = [],
  name_count: Int = 0,
  has_room: Bool = true,
}

fn Lobby.new_name(edit self) -> Text {
  @name_count += 1
  "client{@name_count}"
}

fn Lobby.follow(edit self, arrival: Arrival) {
  match arrival {
    :editor => {
      name = @new_name()
      has_place = @editors.size < 4
      expect send(name, subscription(name, "pears"))
        == if has_place { "subscribed\n" } else { "bye full\n" }
      if has_place { @editors.push(name) } else { @has_room = false }
    }
    :refused(mistake, count) => for _ in 0..count {
      name = @new_name()
      expect send(name, mistake.line()).starts_with("error {mistake} ")
      @refused.push(name)
    }
    :refused_and_not_reading => {
      connection = connect_and_send("current\n".repeat(2000))
      Net.keep_open(connection)
      @has_room = false
      wait(1s)
    }
    :refused_again => for name in @refused {
      reply = send(name, "current\n")
      if @has_room { expect reply == not_subscribed }
    }
    :second_try => if @refused.pop() is some(name) {
      reply = send(name, subscription(name, "pears"))
      if @has_room { expect reply == "subscribed\n" }
      if reply == "subscribed\n" { @editors.push(name) }
    }
    :editor_leaves => if @editors.pop() is some(name) {
      close(name)
      wait(1s)
    }
    :publishers(count) => {
      names = List.filled_by(min(count, 8), _ => @new_name())
      _ = tasks.map(names, name => log_in(name))
      expect send(names[0], "rule pear: A.\n").ends_with(" {@editors.size}\n")
      for name in @editors { expect receive(name).ends_with(" pear: A.\n") }

      for name in names { close(name) }

      if count > 4 { @has_room = false }
      wait(1s)
    }
  }

  if @editors.size + @refused.size > 4 { @has_room = false }
}

test "whoever was refused, and whenever, editors get their places and eight publishers get in" (
  arrivals: Arrivals,
) {
  with_small_server(() => {
    var lobby = Lobby {}
    for arrival in arrivals { lobby.follow(arrival) }

    lobby.follow(:publishers(8))
  })
}

test "refused editors leave in turn as room is needed, but not once they subscribe or log in" {
  with_small_server(() => {
    for name in ["ann", "pat", "bob", "cy"] { expect send(name, "current\n") == not_subscribed }

    subscribe("ann", "pears")
    log_in("pat")
    for name in ["dee", "eve"] { subscribe(name, "pears") }

    expect receive("bob") == "bye full\n" and send("cy", "current\n") == not_subscribed

    // Publishers may have every connection that has no place.
    for at in 0..8 { log_in("publisher{at}") }

    expect receive("cy") == "bye full\n"
    expect send("pat", "rule pear: A.\n") == "ruled 1 3\n"
  })
}

test "a shortage of memory resets nobody who is refused, and keeps no publisher out" {
  with_server(() => {
    for name in ["ann", "pat", "bob", "cy"] { expect send(name, "current\n") == not_subscribed }

    runtime.simulate_memory_shortage(true)
    log_in("pat")
    log_in("sam")
    close("bob")
    expect send("cy", "current\n") == not_subscribed
    expect send("ann", "goodbye\n") == bad_command
    expect send("dee", "current\n") == "{not_subscribed}bye full\n"
    expect send("eve", "goodbye\n") == bad_command
    expect send("fay", "x".repeat(44_002)) == "bye too_long\n"
    expect send("pat", "rule pear: A.\n") == "ruled 1 0\n"
  })
}

test "a stalled catch-up holds up nobody, and is finished however its connection ends" {
  ending = each(Ending.all)
  with_server(() => {
    stalled = stall_in_catch_up()
    expect send("pat", "rule x: Last.\nwithdraw 1\n") == "ruled 101 1\nwithdrew 102 1\n"
    later = "ruling 101 x: Last.\nwithdrawal 102 1 {long_text}\n"
    expect catch_up("bob", "x", 99) == "subscribed\nruling 100 {long_text}\n{later}current 102\n"
    expect end_and_read(stalled, ending)
      == "subscribed\n{ruling_lines(1, 100, long_text)}current 100\n{later}{ending.last_line()}"
  })
}

test "only the entries that are made during a catch-up can put an editor behind" {
  with_server(() => {
    stalled = stall_in_catch_up()
    for first in 101..1100 by 100 { make_rulings(first, first + 99, "x: A.", recipient_count: 1) }

    expect send("pat", "rule x: A.\n") == "ruled 1101 0\n"
    earlier = ruling_lines(1, 100, long_text)
    expect read_to_end(stalled)
      == "subscribed\n{earlier}current 100\n{ruling_lines(101, 1100, "x: A.")}bye behind\n"

    expect send("ann", subscription_since("ann", "y", "0")) == "subscribed\ncurrent 1101\n"
    expect send_until("ann", subscription_since("ann", "x", "0"), "current 1101\n")
      == "subscribed\n{earlier}{ruling_lines(101, 1101, "x: A.")}current 1101\n"
  })
}

test "an editor gives way for what's made during a catch-up, and gets no hole" {
  later_count = each(15, 16)
  with_server(() => {
    stalled = stall_in_catch_up()
    _ = send("pat", "rule x: A.\n".repeat(later_count))
    runtime.simulate_memory_shortage(true)
    expect send("pat", "rule y: B.\n") == "ruled {101 + later_count} 0\n"
    rest = if later_count == 16 { "bye behind\n" } else { ruling_lines(101, 115, "x: A.") }
    expect end_and_read(stalled, :half_close)
      == "subscribed\n{ruling_lines(1, 100, long_text)}current 100\n{rest}"
  })
}

// Leaves an editor blocked on their old filter's rulings, with a revision that's yet to be read.
fn stall_before_revision() -> net.Conn {
  stalled = stall_in_catch_up()
  make_rulings(101, 200, long_text, recipient_count: 1)
  stalled.add(subscription_since("stalled", "x y", "0"))
  read_past(stalled, "ruling 101 ")
  stalled
}

test "what's waiting for an old filter comes before the new one's catch-up, and not in it" {
  with_server(() => {
    stalled = stall_before_revision()
    expect send("pat", "rule y: A.\nrule x: B.\n") == "ruled 201 0\nruled 202 1\n"
    expect end_and_read(stalled, :half_close).ends_with(
      "ruling 200 {long_text}\nruling 202 x: B.\nsubscribed\nruling 201 y: A.\ncurrent 202\n"
    )
  })
}

test "an editor who gives way as their revision is read gets no catch-up past the hole" {
  with_server(() => {
    stalled = stall_before_revision()
    make_rulings(201, 300, long_text, recipient_count: 1)
    read_past(stalled, "ruling 201 ")
    runtime.simulate_memory_shortage(true)
    expect send("pat", "rule y: A.\n") == "ruled 301 0\n"
    runtime.simulate_memory_shortage(false)
    heard = read_to_end(stalled)
    expect heard.ends_with(".\nsubscribed\nbye behind\n") and not heard.contains("ruling 300 ")
  })
}

test "a catch-up that can't be read is reset, with no current and nothing after the hole" {
  with_server(() => {
    stalled = stall_in_catch_up()
    expect send("pat", "rule x: Last.\n") == "ruled 101 1\n"
    write_file(sheet_path, "")
    var heard = List<u8>()
    is_reset = {
      while stalled.next() is some(bytes) { heard.extend(bytes) }

      false
    } catch _ {
      true
    }

    expect is_reset and "subscribed\n{ruling_lines(1, 99, long_text)}".bytes.starts_with(heard)
  })
}

test "nothing falls between a catch-up and what follows it, while everyone acts together" {
  with_server(() => {
    subscribe("bob", "pears")
    for name in ["pat", "sam"] { log_in(name) }

    expect send("pat", "rule pear: A.\n") == "ruled 1 1\n"
    lines: List<(Text, Text)> = [
      ("ann", subscription_since("ann", "pears", "0")),
      ("bob", subscription_since("bob", "one pear", "0")),
      ("pat", "rule pear: A.\nrule pear: A.\n"),
      ("sam", "rule pear: A.\n"),
    ]
    replies = simulate(only: [], () => tasks.map(lines, ((name, line)) => send(name, line)))
    for at, name in ["ann", "bob"] {
      expect is_current_in_place((replies[at] + receive(name)).replace("subscribed\n", ""))
    }
  })
}

test "an editor can ask for the sheet's last number, through withdrawals and a crash" {
  with_server(() => {
    expect catch_up("ann", "Two e-mails", 0) == "subscribed\ncurrent 0\n"
    expect send("ann", "current\n") == "current 0\n"

    log_in("pat")
    expect send("pat", "rule pear: Lower case.\nrule website: Closed up.\n")
      == "ruled 1 0\nruled 2 0\n"
    expect send("ann", "current\ncurrent\n") == "current 2\ncurrent 2\n"

    expect send("pat", "rule email: One word.\n") == "ruled 3 1\n"
    expect receive("ann") == "ruling 3 email: One word.\n"
    expect send("pat", "withdraw 1\n") == "withdrew 4 0\n"
    expect send("ann", "current\n") == "current 4\n"

    expect send("bob", "current\n") == not_subscribed
    expect catch_up("bob", "A pear", 0)
      == "subscribed\nwithdrawal 4 1 pear: Lower case.\ncurrent 4\n"
    expect send("bob", "current\n") == "current 4\n"
    expect send("pat", "current\nreport\n") == "{not_subscribed}editors 2 overfull 0\n"

    reply = write_bytes("bob", "current 4\n", 1s)
    expect reply.bytes() == bad_command and reply.is_closed()
    expect send("pat", "rule email: No capital.\n") == "ruled 5 1\n"
    expect receive("ann") == "ruling 5 email: No capital.\n"

    restart(:kill)
    for name in ["pat", "ann"] { close(name) }

    expect catch_up("ann", "Two e-mails", 5) == "subscribed\ncurrent 5\n"
    expect send("ann", "current\n") == "current 5\n"
    log_in("pat")
    expect send("pat", "rule pear: No italics.\n") == "ruled 6 0\n"
    expect send("ann", "current\n") == "current 6\n"
  })
}

test "only a subscription that was accepted lets a connection ask, even a publisher's" {
  with_server(() => {
    expect catch_up("stranger", "pears", 1).starts_with("error bad_since ")
    expect send("stranger", "current\n") == not_subscribed
    wait(2m)
    expect receive("stranger") == "bye idle\n"

    log_in("pat")
    subscribe("pat", "pears")
    expect send("pat", "rule pear: A.\ncurrent\n") == "ruled 1 1\nruling 1 pear: A.\ncurrent 1\n"
  })
}

// Leaves an editor who has asked for the current number at 300, and is blocked on the rulings from
// 201, which were waiting then.
fn stall_before_current() -> net.Conn {
  stalled = stall_in_catch_up()
  make_rulings(101, 200, long_text, recipient_count: 1)
  stalled.add("current\n")
  read_past(stalled, "ruling 101 ")
  make_rulings(201, 300, long_text, recipient_count: 1)
  read_past(stalled, "ruling 201 ")
  stalled
}

test "the current number comes after what was waiting and before what's newer, at any ending" {
  ending = each(Ending.all)
  with_server(() => {
    stalled = stall_before_current()
    expect send("pat", "rule y: A.\nrule x: B.\n") == "ruled 301 0\nruled 302 1\n"
    expect end_and_read(stalled, ending).ends_with(
      "{ruling_lines(220, 300, long_text)}current 300\nruling 302 x: B.\n{ending.last_line()}"
    )
  })
}

test "an editor who gives way after asking gets no number past the hole" {
  with_server(() => {
    stalled = stall_before_current()
    runtime.simulate_memory_shortage(true)
    expect send("pat", "rule y: A.\n") == "ruled 301 0\n"
    runtime.simulate_memory_shortage(false)
    heard = read_to_end(stalled)
    expect heard.ends_with(".\nbye behind\n")
    expect not heard.contains("ruling 300 ") and not heard.contains("current ")
  })
}

test "an editor whose outbox fills after asking gets the number that they asked at" {
  with_server(() => {
    stalled = stall_before_current()
    last = fill_outbox()
    expect read_to_end(stalled).ends_with(
      "ruling 300 {long_text}\ncurrent 300\n{ruling_lines(301, last, "x: A.")}bye behind\n"
    )
  })
}

test "an editor who has missed a ruling gets no number by asking" {
  with_server(() => {
    stalled = stall_in_catch_up()
    last = fill_outbox()
    stalled.add("current\n")
    expect read_to_end(stalled)
      .ends_with(".\ncurrent 100\n{ruling_lines(101, last, "x: A.")}bye behind\n")
  })
}

test "asking saves nothing, and makes nobody give way even when memory is short" {
  with_server(() => {
    subscribe("ann", "y")
    stalled = stall_in_catch_up()
    _ = send("pat", "rule x: A.\n".repeat(20))
    saved = read_file(sheet_path)
    runtime.simulate_memory_shortage(true)
    expect send("ann", "current\n") == "current 120\n"
    runtime.simulate_memory_shortage(false)
    expect read_file(sheet_path) == saved
    expect end_and_read(stalled, :half_close).ends_with(ruling_lines(101, 120, "x: A."))
  })
}

test "the current number doesn't wait for the disk, or count an entry that isn't saved" {
  with_server(() => {
    subscribe("ann", "figs")
    log_in("pat")
    set_disk_fault(:error)
    expect send("pat", "rule pear: A.\n").starts_with("error not_saved ")
    expect send("ann", "current\n") == "current 0\n"
    set_disk_fault(:slow(10s))
    expect send("pat", "rule pear: B.\n") == ""
    expect send("ann", "current\n") == "current 0\n"
    wait(2m)
    expect receive("pat") == "ruled 1 0\n" and send("ann", "current\n") == "current 1\n"
  })
}

test "the current number has its exact place among the rulings, while everyone acts together" {
  with_server(() => {
    for name in ["ann", "bob"] { subscribe(name, "pears") }

    for name in ["pat", "sam"] { log_in(name) }

    expect send("pat", "rule pear: A.\n") == "ruled 1 2\n"
    lines: List<(Text, Text)> = [
      ("ann", "current\n"),
      ("bob", "current\n"),
      ("pat", "rule pear: A.\nrule pear: A.\n"),
      ("sam", "rule pear: A.\n"),
    ]
    replies = simulate(only: [], () => tasks.map(lines, ((name, line)) => send(name, line)))
    for at, name in ["ann", "bob"] { expect is_current_in_place(replies[at] + receive(name)) }
  })
}

test "fingerprint prints a chapter's filter" {
  scenarios.run(main, autostart: false, () => {
    chapter = "She sent an e-mail."
    stdout = "{Filter.of_text(chapter).encode()}\n"
    expect run_command("fingerprint", input: chapter) == CommandResult { stdout }
  })
}

test "fingerprint refuses text in another encoding, whose words it would get wrong" {
  scenarios.run(main, autostart: false, () => {
    refusal = CommandResult { exit_code: 1, stderr: "the text isn't in UTF-8\n" }
    expect run_command("fingerprint", input: ['c', 'a', 'f', 0xe9]) == refusal
  })
}

const no_words = CommandResult { exit_code: 1, stderr: "the text has no words\n" }

const zero_byte = CommandResult {
  exit_code: 1,
  stderr: "the text has a zero byte, so it may be in UTF-16\n",
}

test "fingerprint refuses a text with no words or with a zero byte, whose filter would be useless" {
  scenarios.run(main, autostart: false, () => {
    for input in ["", " ... \n"] { expect run_command("fingerprint", input: input) == no_words }

    little_endian = "Two e-mails".bytes.flat_map(byte => [byte, 0])
    for input in [little_endian, "Two e-mails".bytes.flat_map(byte => [0, byte])] {
      expect run_command("fingerprint", input: input) == zero_byte
    }

    expect run_command("fingerprint", input: "Two\u{0}e-mails") == zero_byte
    stdout = "{Filter.of([229_650, 245_194, 143_795, 253_005]).encode()}\n"
    expect run_command("fingerprint", input: "a") == CommandResult { stdout }
  })
}
