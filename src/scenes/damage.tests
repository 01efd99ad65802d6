// A sheet's file that is damaged, or that somebody changes while the broker runs.
import io
import server/scenarios {
  checkpoint, kill, read_file, send_sigterm, set_disk_fault, start, wait, write_file,
}
import /src/main { with_server }
import ./helpers {
  log_in, make_rulings, not_saved, restart, saved_sheet, send, sheet_path, subscribe,
}

with scenarios

// Stops the broker after two rulings and a withdrawal, and returns its sheet.
fn make_three_entries() -> Text {
  log_in("maker")
  expect send("maker", "rule pear: Lower case.\nrule email: One word.\nwithdraw 1\n")
    == "ruled 1 0\nruled 2 0\nwithdrew 3 0\n"
  send_sigterm()
  saved_sheet()
}

test "a broker that can't use its folder says so, and doesn't start" {
  with_server(() => {
    kill()
    write_file(each("taken", "taken/sheet.log"), "x".repeat(3000))
    since = checkpoint()
    start(["DATA=taken"])
    expect since.exit_codes() == [1] and since.output() == ""
    expect since.was_logged("can't use the sheet's folder")
  })
}

fn expect_no_start(damaged: Str, last_good_number: Int) {
  write_file(sheet_path, damaged)
  since = checkpoint()
  start([])
  expect saved_sheet() == damaged
  expect since.exit_codes() == [1] and since.output() == ""
  expect since.log_lines().any(line => line.ends_with("damaged after entry {last_good_number}"))
}

test "a broker doesn't start on a damaged sheet, and leaves it alone" {
  with_server(() => {
    sheet = make_three_entries()
    expect_no_start(sheet.replace("\n", "\r\n"), 0)
    expect_no_start(sheet.replace("\n", "\r"), 0)
    expect_no_start(sheet.replace("One word.\n", "One word. "), 1)
    expect_no_start(sheet.replace("3 1 pear: Lower", "3 1 pear: Mower"), 2)
    expect_no_start(sheet + "\u{0}".repeat(40), 3)
  })
}

test "a broker doesn't start on a sheet whose last block was zeroed" {
  with_server(() => {
    log_in("pat")
    make_rulings(1, 100, "pear: A.", recipient_count: 0)
    send_sigterm()
    intact = "{saved_sheet()[..saved_sheet().size - 512]}"
    expect_no_start(intact + "\u{0}".repeat(512), intact.count("\n"))
  })
}

test "an entry that lacks only its line end is kept, and an unfinished one is dropped" {
  with_server(() => {
    write_file(sheet_path, make_three_entries().trim_suffix("\n"))
    start([])
    log_in("pat")
    expect send("pat", "sheet\nrule website: Closed up.\n")
      == "sheet 1\nstanding 2 email: One word.\nruled 4 0\n"

    kill()
    write_file(sheet_path, saved_sheet()[..saved_sheet().size - 5])
    since = checkpoint()
    start([])
    expect since.was_logged("dropping an unfinished entry")
    log_in("sam")
    expect send("sam", "sheet\nrule fig: Roman.\n")
      == "sheet 1\nstanding 2 email: One word.\nruled 4 0\n"
  })
}

type Restoring = copy_over | rename_over

fn restore(backup: Str, restoring: Restoring) {
  scenarios.main_host()
    .run_function(
      () => match restoring {
        :copy_over => {
          file = io.open_to_write(sheet_path)
          file.resize(0)
          file.write_at(0, backup)
          file.sync()
        }
        :rename_over => io.save(sheet_path, backup)
      } catch e {
        panic("the test's disk works")
      }
    )
}

fn restart_with_empty_sheet() {
  scenarios.remove_file(sheet_path)
  start([])
  log_in("pat")
}

test "a backup that's restored under a running broker is left alone, until a restart takes it up" {
  restoring = each(Restoring.all)
  with_server(() => {
    backup = make_three_entries()
    restart_with_empty_sheet()
    expect send("pat", "rule a: b\n") == "ruled 1 0\n"
    restore(backup, restoring)
    since = checkpoint()
    expect send("pat", "rule website: Closed up.\n".repeat(3) + "withdraw 1\n")
      == not_saved.repeat(4)
    expect saved_sheet() == backup and since.was_logged("somebody else has changed the sheet")

    restart(:shutdown)
    log_in("sam")
    expect send("sam", "sheet\nrule website: Closed up.\n")
      == "sheet 1\nstanding 2 email: One word.\nruled 4 0\n"
  })
}

test "a backup that's restored before the first ruling is left alone" {
  (restoring, entry_count) = (each(Restoring.all), each(1, 3))
  with_server(() => {
    backup = make_three_entries().lines()[..entry_count].map(line => "{line}\n").join("")
    restart_with_empty_sheet()
    restore(backup, restoring)
    expect send("pat", "rule website: Closed up.\n".repeat(2) + "withdraw 1\n")
      == not_saved.repeat(3)
    expect saved_sheet() == backup
  })
}

test "a backup that's restored while an entry is being synced is left alone" {
  with_server(() => {
    backup = make_three_entries()
    restart_with_empty_sheet()
    expect send("pat", "rule a: b\n") == "ruled 1 0\n"
    set_disk_fault(:slow(10s))
    expect send("pat", "rule website: Closed up.\n") == ""
    write_file(sheet_path, backup)
    since = checkpoint()
    wait(1m)
    expect since.was_logged("can't save entry 2: somebody else has changed the sheet")
    expect send("pat", "rule fig: Roman.\n") == not_saved.repeat(2)
    expect saved_sheet() == backup
  })
}

test "a sheet that's removed isn't made again, and commands that don't need it go on" {
  with_server(() => {
    log_in("pat")
    subscribe("ann", "A pear")
    expect send("pat", "rule fig: A.\n") == "ruled 1 0\n"
    scenarios.remove_file(sheet_path)
    expect send("pat", "rule pear: B.\nwithdraw 9\n") == not_saved.repeat(2)
    expect send("pat", "withdraw x\n").starts_with("error no_ruling ")
    expect send("pat", "report\n") == "editors 1 overfull 0\n"
    expect send("ann", "current\n") == "current 1\n"
    expect read_file(sheet_path) is none
  })
}
