// Runs the commands that need a login. A ruling or a withdrawal is saved first, and then queued for
// the editors whom it concerns.
import semaphore
import shared_state
import tasks
import ./bloom
import ./broker { Shared, current_sheet }
import ./entry { Entry }
import ./forms { Spelling }
import ./memory_budget { make_room }
import ./protocol { PublisherCommand, Refusal }
import ./reply { Reply }
import ./sheet { Sheet }
import ./sheet_file { SheetFile }
import ./sheet_reader { SheetReader }

// Publishers take turns, so that entries are numbered, saved and queued in the same order.
pub shared port SavingTurn = semaphore.Semaphore

pub fn run_for_publisher(command: PublisherCommand, file: SheetFile) -> Reply {
  // A ruling looks for the bits of every listed form, and for no others. So does its withdrawal.
  claim before broker.Broker.publish(_, _, entry, prints) {
    match command {
      :rule(spellings, text) => entry.text == text
        and entry.withdraws is none
        and prints == forms.expand(spellings).map(form => bloom.fingerprint(form))
      :withdraw(some(number)) => entry.withdraws == some(number)
        and (any SheetReader.read_entry(_, _, _) returned ruling {
          ruling.number == number and ruling.text == entry.text
        })
        and prints
          == forms.expand(protocol.saved_spellings(entry)).map(form => bloom.fingerprint(form))
      else => false
    }
  }

  // Nobody is told of an entry until it has been saved.
  claim before broker.Broker.publish(_, _, entry, _) {
    last SheetFile.append(_, _, saved) returned _ and saved == entry
  }

  claim if succeeds and command is :rule(_, _) {
    any broker.Broker.publish(_, _, _, _) returned receipt {
      result.text == "ruled {receipt.number} {receipt.recipient_count}\n"
    }
  }

  claim if succeeds and command is :withdraw(_) {
    any broker.Broker.publish(_, _, _, _) returned receipt {
      result.text == "withdrew {receipt.number} {receipt.recipient_count}\n"
    }
  }

  match command {
    :forms(spellings) => {
      make_room(forms.memory_needed(spellings))
      Reply { text: "forms {forms.expand(spellings).join(", ")}\n" }
    }
    :rule(spellings, text) => {
      receipt = in_saving_turn(sheet => {
        save_and_publish(file, sheet, Entry { number: sheet.end.number + 1, text }, spellings)
      })

      Reply { text: "ruled {receipt.number} {receipt.recipient_count}\n" }
    }
    :withdraw(given) => {
      number = given else fail Refusal.no_ruling
      receipt = in_saving_turn(sheet => withdraw(file, sheet, number))
      Reply { text: "withdrew {receipt.number} {receipt.recipient_count}\n" }
    }
    :report => Reply { text: report_text(shared_state.read(Shared, state => state.report())) }
    :sheet => {
      sheet = current_sheet()
      Reply { text: "sheet {sheet.standing_count}\n", listing: :standing(sheet) }
    }
  }
}

// Nobody else can change the sheet until `work` returns.
fn in_saving_turn<E>(work: fn(Sheet) -> broker.Receipt fails E | Refusal) -> broker.Receipt {
  semaphore.with_permit(SavingTurn, () => work(current_sheet())) catch tasks.CancelReason(_) {
    fail Refusal.not_saved
  }
}

fn withdraw(file: SheetFile, sheet: Sheet, number: Int) -> broker.Receipt {
  // The ruling may be standing in a file that has taken the sheet's place.
  file.update_condition(sheet.end).check_unchanged() catch e {
    Log.line("can't withdraw ruling {number}: {e}")
    fail Refusal.not_saved
  }

  if not sheet.is_standing(number) { fail Refusal.no_ruling }
  ruling = file.reader.read_entry(number, sheet.end) catch e {
    Log.line("can't read the sheet: {e}")
    fail Refusal.not_saved
  }

  entry = Entry { number: sheet.end.number + 1, text: ruling.text, withdraws: number }
  save_and_publish(file, sheet, entry, protocol.saved_spellings(entry))
}

fn save_and_publish(
  file: SheetFile,
  sheet: Sheet,
  entry: Entry,
  spellings: [Spelling],
) -> broker.Receipt {
  // The forms come first, so that nothing is saved if there's no memory for them.
  make_room(forms.memory_needed(spellings))
  prints = forms.expand(spellings).map(form => bloom.fingerprint(form))
  file.append(sheet.end, entry) catch e {
    Log.line("can't save entry {entry.number}: {e}")
    fail Refusal.not_saved
  }

  shared_state.change(Shared, (state, tx) => state.publish(edit tx, entry, prints))
}

fn report_text(report: broker.Report) -> Text {
  var text = "editors {report.editor_count} overfull {report.overfull.size}\n"
  for editor in report.overfull { text.add("overfull {editor.name} {editor.percent_full}%\n") }

  text
}
