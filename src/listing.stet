// Sends parts of the sheet. They're read from the disk a page at a time, as the client takes them,
// so one who stops reading costs little memory.
import tasks
import server/listener
import ./sheet { Mark, Sheet }
import ./sheet_file { SheetFile }

// Each is of the sheet as it was when the client asked.
pub type Listing = standing(Sheet)

// Sends `heading`, and then the listing. If that stops short the connection is reset, since
// whatever came next would leave a hole.
pub fn Listing.send(self, edit connection: listener.Connection, heading: Str, file: SheetFile) {
  claim if fails { fails :aborted }

  {
    connection.send(heading)
    match self {
      :standing(sheet) => send_standing(edit connection, file, sheet)
    }
  } catch e {
    if e is not listener.EndReason(_) { Log.line("can't read the sheet: {e}") }
    fail listener.EndReason.aborted
  }
}

fn send_standing(edit connection: listener.Connection, file: SheetFile, sheet: Sheet) {
  var mark = Mark {}
  while mark.number < sheet.end.number {
    page = file.read_page(mark, sheet.end)
    rulings = page.entries.filter(entry => sheet.is_standing(entry.number))
    connection.send(rulings.map(entry => "standing {entry.number} {entry.text}\n").join(""))
    mark = page.end
    if not tasks.yield_now() { fail listener.EndReason.aborted }
  }
}
