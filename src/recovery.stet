// Takes up the sheet's file as the broker starts. It mends what a kill can leave, and fails with
// Damaged for anything else, leaving the file alone.
import io
import ./entry { Entry, max_record_size }
import ./protocol
import ./sheet { Sheet }
import ./sheet_reader { Damaged, SheetReader }

// Returns the sheet, once all of it is safely on the disk. A missing file is created.
pub fn recover(reader: SheetReader) -> Sheet {
  var log = io.open_appender(reader.path, wait: 0s)
  var sheet = read_sheet(log.file, log.size)
  if sheet.end.offset < log.size { mend_last_line(reader, edit log, edit sheet) }

  // The last run may have been killed before it synced an entry, which editors can now hear of. If
  // it was killed just after a sync failed, only a new copy of the file gets that onto the disk.
  log.sync()
  io.copy_file(reader.path, reader.path) catch io.Error { reason: :full, .. } {
    Log.line("the disk has no room for a new copy of the sheet, so the old one stays in use")
  }

  sheet
}

// Reads as far as the records are whole.
fn read_sheet(file: io.File, size: Size) -> Sheet {
  var sheet = Sheet()
  loop {
    page = sheet_reader.page_at(file, sheet.end.offset, size)
    if page.is_empty() { return sheet }
    for entry in page {
      if not sheet.can_add(entry) { return sheet }
      sheet.add(entry)
    }
  }
}

// Finishes or drops what follows the sheet's whole records, if a kill could have left it.
fn mend_last_line(reader: SheetReader, edit log: io.Appender, edit sheet: Sheet) {
  damaged = Damaged { last_good_number: sheet.end.number }
  size = log.size - sheet.end.offset
  if size > max_record_size { fail damaged }
  rest = log.file.read_exact(sheet.end.offset, size) else fail damaged
  if Entry.of_unended_record(rest) is some(entry) and sheet.can_add(entry) {
    log.add("\n")
    sheet.add(entry)
  } else if could_start_next(reader, sheet, rest) {
    Log.line("dropping an unfinished entry from the sheet, after entry {sheet.end.number}")
    log.cut_to(sheet.end.offset)
  } else {
    fail damaged
  }
}

// Whether the record of the sheet's next entry could begin with these bytes, and have more text.
fn could_start_next(reader: SheetReader, sheet: Sheet, bytes: [u8]) -> Bool {
  number = sheet.end.number + 1
  start = entry.parse_record_start(bytes, number) else return false
  match start {
    :heading => true
    :ruling(text) => protocol.could_start_ruling(text)
    :withdrawal_digits(digits) => 1 <= digits < number
    // Once a withdrawal has named its ruling, the rest of it is known.
    :withdrawal(withdraws) => {
      if not sheet.is_standing(withdraws) { return false }
      withdrawal = Entry { number, text: reader.read_entry(withdraws, sheet.end).text, withdraws }
      withdrawal.record().bytes.starts_with(bytes)
    }
  }
}
