// Sends parts of the sheet. They're read from the disk a page at a time, as the client takes them,
// so one who stops reading costs little memory.
import cores
import io
import semaphore
import tasks
import server/listener
import ./bloom { Filter }
import ./entry { Entry }
import ./forms
import ./number_set { NumberSet }
import ./protocol
import ./sheet { Mark, Sheet }
import ./sheet_file { Page, SheetFile }

// Catch-ups take turns to search a page, so however many there are, others compete with only one.
// Nothing is sent during a turn.
pub shared port SearchingTurn = semaphore.Semaphore

const never_woken = tasks.Notify.new()

// Each is of the sheet as it was when the client asked.
pub type Listing = standing(Sheet) | catch_up(CatchUp)

pub data CatchUp { sheet: Sheet, since: Int, filter: Filter } where 0 <= since <= sheet.end.number

// Sends `heading`, and then the listing. If that stops short the connection is reset, since
// whatever came next would leave a hole. `heard` has the entries that the connection has been sent.
pub fn Listing.send(
  self,
  edit connection: listener.Connection,
  heading: Str,
  file: SheetFile,
  edit heard: NumberSet,
) {
  claim if fails { fails :aborted }

  {
    connection.send(heading)
    match self {
      :standing(sheet) => send_standing(edit connection, file, sheet)
      :catch_up(catch_up) => catch_up.send(edit connection, file, edit heard)
    }
  } catch e {
    if e is io.Error(_) | sheet_file.Damaged(_) { Log.line("can't read the sheet: {e}") }
    fail listener.EndReason.aborted
  }
}

fn send_standing(edit connection: listener.Connection, file: SheetFile, sheet: Sheet) {
  var mark = Mark {}
  while mark.number < sheet.end.number {
    page = file.read_page(mark, sheet.end)
    rulings = page.entries.filter(entry => sheet.is_standing(entry.number))
    connection.send(rulings.map(entry => "standing {entry.number} {entry.text}\n").join(""))
    mark = page.end
    if not tasks.yield_now() { fail listener.EndReason.aborted }
  }
}

fn CatchUp.send(
  self,
  edit connection: listener.Connection,
  file: SheetFile,
  edit heard: NumberSet,
) {
  var mark = file.find_mark(@since, @sheet.end)
  while mark.number < @sheet.end.number {
    page = semaphore.with_permit(SearchingTurn, () => @next_news(file, mark, heard))
    for entry in page.entries {
      connection.send(entry.line())
      heard.add(entry.number)
    }

    mark = page.end

    // This fails if the connection has been reset, which a long search might not otherwise notice.
    _ = connection.wait_for(never_woken, 0s, () => false)
  }

  connection.send("current {@sheet.end.number}\n")
}

// Returns the page after `start`, less the entries that aren't to be sent.
fn CatchUp.next_news(self, file: SheetFile, start: Mark, heard: NumberSet) -> Page {
  if not tasks.yield_now() { fail listener.EndReason.aborted }
  page = file.read_page(start, @sheet.end)
  news = cores.compute(() => page.entries.filter(entry => @is_news(entry, heard)))
  Page { entries: news else fail listener.EndReason.aborted, end: page.end }
}

fn CatchUp.is_news(self, entry: Entry, heard: NumberSet) -> Bool {
  (entry.withdraws is not none or @sheet.is_standing(entry.number))
    and not heard.has(entry.number)
    and concerns(entry, @filter)
}

fn concerns(entry: Entry, filter: Filter) -> Bool {
  forms.expand(protocol.saved_spellings(entry)).any(form => filter.contains_text(form))
}
