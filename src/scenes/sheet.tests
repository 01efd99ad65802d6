// Saving, withdrawing and listing entries, through restarts and failures of the disk.
import tasks
import server/scenarios {
  checkpoint, count_files_containing, kill, read_file, set_disk_fault, start, wait, write_file,
}
import /src/bloom { Filter }
import /src/main { with_server }
import ./helpers {
  Stop, catch_up, connect_and_send, log_in, make_rulings, other_token, read_to_end, receive,
  restart, ruling_lines, saved_sheet, send, sheet_path, subscribe, subscription, token,
}
import ./stalling { end_and_read, long_text }

with scenarios

test "the sheet and its numbers carry on after a restart" {
  stop = each(Stop.all)
  with_server(() => {
    log_in("pat")
    expect send("pat", "sheet\nrule pear: A.\nrule fig: B.\n") == "sheet 0\nruled 1 0\nruled 2 0\n"
    restart(stop)
    log_in("sam")
    expect send("sam", "sheet\n") == "sheet 2\nstanding 1 pear: A.\nstanding 2 fig: B.\n"
    expect send("sam", "rule pear: C.\n") == "ruled 3 0\n"
  })
}

test "the sheet is in the folder that DATA names, and has no filter, name or token" {
  with_server(() => {
    kill()
    start(["DATA=house/style"])
    subscribe("annabel", "pears")
    log_in("pat")
    expect send("pat", "rule pear: A.\n") == "ruled 1 1\n"
    expect read_file("house/style/sheet.log")?.cut(' ').1 == "ruling 1 pear: A.\n"
    for secret in ["annabel", token, Filter.of_text("pears").encode()] {
      expect count_files_containing(secret) == 0
    }
  })
}

test "a ruling that can't be saved reaches nobody, and uses no number" {
  fault = each(scenarios.DiskFault.full, scenarios.DiskFault.error)
  with_server(() => {
    subscribe("ann", "pears")
    log_in("pat")
    set_disk_fault(fault)
    expect send("pat", "rule pear: A long one.\n").starts_with("error not_saved ")
    set_disk_fault(:ok)
    expect send("pat", "rule pear: B.\n") == "ruled 1 1\n"
    expect receive("ann") == "ruling 1 pear: B.\n"
    restart(:power_loss)
    log_in("sam")
    expect send("sam", "rule pear: C.\n") == "ruled 2 0\n"
  })
}

test "nobody hears of a ruling until it's saved, and a slow disk holds up no editor" {
  with_server(() => {
    log_in("pat")
    set_disk_fault(:slow(10s))
    expect send("pat", "rule pear: A.\n") == ""
    subscribe("ann", "pears")
    wait(1m)
    expect receive("pat") == "ruled 1 1\n" and receive("ann") == "ruling 1 pear: A.\n"
  })
}

// Returns the rulings as "NUMBER TEXT", and checks that their numbers run from 1 with no gap.
fn standing_rulings(connection: Str) -> List<Text> {
  reply = send(connection, "sheet\n")
  rulings = reply.lines().filter_map(line => line.strip_prefix("standing ").map(rest => "{rest}"))
  expect reply.starts_with("sheet {rulings.size}\n") and reply.lines().size == rulings.size + 1
  for at, ruling in rulings { expect ruling.starts_with("{at + 1} ") }

  rulings
}

// A power cut can leave zeros in the entry that was being saved. Nothing else may stop the broker
// from starting. This then does as README.md says, and keeps the lines up to the logged number.
fn repair_after_torn_write(since: scenarios.Checkpoint) {
  if scenarios.program_is_running() { return }
  sheet = saved_sheet()
  expect sheet.has(0)
  expect Set.of(since.exit_codes()).keys() == [1]  // A simulation may try to start it many times.
  logged = since.log_lines().filter_map(line => line.cut_text("damaged after entry ").1?.to_int())
  good_lines = sheet.lines()[..logged.last() else panic("it logs the last good number")]
  write_file(sheet_path, good_lines.map(line => "{line}\n").join(""))
  start([])
}

test "whatever fails, a ruling that anyone was told of stays on the sheet, with its number" {
  with_server(() => {
    subscribe("ann", "email")
    for name in ["pat", "sam"] { log_in(name) }

    expect send("pat", "rule email: Early.\n") == "ruled 1 1\n"
    rulings: List<(Text, Text)> = [
      ("pat", "email: ".pad_end(2000, 'a')),
      ("sam", "email: B."),
      ("pat", "email: C."),
    ]
    since = checkpoint()
    replies = simulate(() => {
      tasks.map(rulings[..2], ((name, text)) => send(name, "rule {text}\n"))
        + [send("pat", "rule email: C.\n")]
    })

    repair_after_torn_write(since)
    wait(10s)  // A slow save may still be under way.
    var told: List<Text> = ["1 email: Early."]

    // On a slow disk, a receipt may only arrive after its publisher's next command.
    for (publisher, heard) in [("pat", replies[0] + replies[2]), ("sam", replies[1])] {
      sent = rulings.filter(((name, _)) => name == publisher)
      for at, reply in heard.lines() {
        if reply.words().list() is ["ruled", number, _] { told.push("{number} {sent[at].1}") }
      }
    }

    for line in receive("ann").lines() {
      if line.strip_prefix("ruling ") is some(ruling) { told.push(ruling) }
    }

    // Bytes whose sync failed may read back now, and only be lost when the power fails.
    log_in("kim")
    listed = standing_rulings("kim")
    expect told.all(ruling => listed.has(ruling))
    expect send("kim", "rule fig: Late.\n") == "ruled {listed.size + 1} 0\n"
    restart(:power_loss)
    log_in("lee")
    expect standing_rulings("lee") == listed + ["{listed.size + 1} fig: Late."]
  })
}

test "a withdrawal reaches those whom its ruling concerns, and outlasts a restart" {
  with_server(() => {
    subscribe("ann", "web sites")
    subscribe("bob", "pears")
    log_in("pat")
    expect send("pat", "rule fig, website: A.\nrule plum: B.\n") == "ruled 1 1\nruled 2 0\n"
    subscribe("cy", "figs")
    log_in("sam")
    expect send("sam", "withdraw 1\n") == "withdrew 3 2\n"
    withdrawal = "withdrawal 3 1 fig, website: A.\n"
    expect receive("ann") == "ruling 1 fig, website: A.\n{withdrawal}"
    expect receive("cy") == withdrawal and receive("bob") == ""

    restart(:power_loss)
    log_in("kim")
    expect send("kim", "sheet\n") == "sheet 1\nstanding 2 plum: B.\n"
    for number in ["1", "3", "4", "0", "-2", "+2", "2x", "2 2", "", "18446744073709551618"] {
      expect send("kim", "withdraw {number}\n").starts_with("error no_ruling ")
    }

    expect send("kim", "withdraw 02\nsheet\n") == "withdrew 4 0\nsheet 0\n"
  })
}

test "a ruling is withdrawn once, even by two publishers at the same time" {
  with_server(() => {
    subscribe("ann", "pears")
    for name in ["pat", "sam"] { log_in(name) }

    expect send("pat", "rule pear: A.\n") == "ruled 1 1\n"
    replies =
      simulate(only: [], () => tasks.map(["pat", "sam"], name => send(name, "withdraw 1\n")))
    expect replies.sorted()
      == ["error no_ruling that isn't the number of a standing ruling\n", "withdrew 2 1\n"]
    expect receive("ann") == "ruling 1 pear: A.\nwithdrawal 2 1 pear: A.\n"
  })
}

test "whatever fails, a withdrawal that anyone was told of stays on the sheet" {
  with_server(() => {
    subscribe("ann", "pears")
    log_in("pat")
    expect send("pat", "rule pear: A.\n") == "ruled 1 1\n"
    since = checkpoint()
    told = simulate(() => send("pat", "withdraw 1\n")) + receive("ann")
    repair_after_torn_write(since)
    restart(:power_loss)
    log_in("sam")
    found = send("sam", "sheet\nrule fig: B.\n")
    if told.contains("withdrew ") or told.contains("withdrawal ") or found.starts_with("sheet 0") {
      expect found == "sheet 0\nruled 3 0\n"
    } else {
      expect found == "sheet 1\nstanding 1 pear: A.\nruled 2 0\n"
    }
  })
}

test "a publisher who is slow to read the sheet gets it as it was, and holds up nobody" {
  with_server(() => {
    log_in("pat")
    make_rulings(1, 100, long_text, recipient_count: 0)
    slow = connect_and_send("login {token}\nsheet\n")
    wait(1s)
    expect send("pat", "withdraw 100\nrule x: B.\n") == "withdrew 101 0\nruled 102 0\n"
    expect end_and_read(slow, :half_close)
      == "welcome press\nsheet 100\n"
        + List.filled_by(100, i => "standing {i + 1} {long_text}\n").join("")
  })
}

test "a sheet that can't be read ends with a reset" {
  with_server(() => {
    log_in("pat")
    expect send("pat", "rule pear: A.\n") == "ruled 1 0\n"
    write_file(sheet_path, "x".repeat(100))
    since = checkpoint()
    connection = connect_and_send("login {token}\nsheet\ngoodbye\n")
    expect read_to_end(connection) fails _
    expect since.was_logged("can't read the sheet: the sheet is damaged after entry 0")
  })
}

test "a repeated ruling stands by itself, and any publisher may withdraw one" {
  with_server(() => {
    log_in("pat")
    for name in ["ann", "ann_again"] {
      expect send(name, subscription("ann", "A pear")) == "subscribed\n"
    }

    expect send("pat", "rule pear: Lower case.\n".repeat(2)) == "ruled 1 2\nruled 2 2\n"
    expect send("sam", "login {other_token}\n") == "welcome other\n"
    expect send("sam", "withdraw 1\n") == "withdrew 3 2\n"
    expect send("pat", "sheet\n") == "sheet 1\nstanding 2 pear: Lower case.\n"
    for name in ["ann", "ann_again"] {
      expect receive(name)
        == ruling_lines(1, 2, "pear: Lower case.") + "withdrawal 3 1 pear: Lower case.\n"
    }
  })
}

test "an editor who has applied a ruling doesn't hear its withdrawal, unless it has both spellings" {
  with_server(() => {
    log_in("pat")
    subscribe("ann", "whilst")
    expect send("pat", "rule whilst: Use while.\n") == "ruled 1 1\n"
    expect receive("ann") == "ruling 1 whilst: Use while.\n"
    expect catch_up("ann", "while", 0) == "subscribed\ncurrent 1\n"
    expect send("pat", "withdraw 1\n") == "withdrew 2 0\n"
    expect send("ann", "current\n") == "current 2\n"
    expect send("pat", "rule whilst, while: Use while.\n") == "ruled 3 1\n"
    expect send("pat", "withdraw 3\n") == "withdrew 4 1\n"
  })
}
