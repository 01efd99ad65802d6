// Sends parts of the sheet. They're read from the disk a page at a time, as the client takes them,
// so one who stops reading costs little memory.
import cores
import io
import semaphore
import tasks
import server/listener
import ./bloom { Filter }
import ./entry { Entry }
import ./forms
import ./number_set { NumberSet }
import ./protocol
import ./sheet { Mark, Sheet }
import ./sheet_reader { Page, SheetReader }

// Catch-ups take turns to search a page, so however many there are, others compete with only one.
// Nothing is sent during a turn.
pub shared port SearchingTurn = semaphore.Semaphore

const never_woken = tasks.Notify.new()

// Each is of the sheet as it was when the client asked.
pub type Listing = standing(Sheet) | catch_up(CatchUp)

pub data CatchUp { sheet: Sheet, since: Int, filter: Filter } where 0 <= since <= sheet.end.number

// Sends `heading`, and then the listing. If that stops short the connection is reset, since
// whatever came next would leave a hole. `heard` has the entries that the connection has been sent.
pub fn Listing.send(
  self,
  edit connection: listener.Connection,
  heading: Str,
  reader: SheetReader,
  edit heard: NumberSet,
) {
  claim if fails { fails :aborted }

  {
    connection.send(heading)
    match self {
      :standing(sheet) => send_standing(edit connection, reader, sheet)
      :catch_up(catch_up) => catch_up.send(edit connection, reader, edit heard)
    }
  } catch e {
    if e is io.Error(_) | sheet_reader.Damaged(_) { Log.line("can't read the sheet: {e}") }
    fail listener.EndReason.aborted
  }
}

fn send_standing(edit connection: listener.Connection, reader: SheetReader, sheet: Sheet) {
  var mark = Mark {}
  while mark.number < sheet.end.number {
    page = reader.read_page(mark, sheet.end)
    rulings = page.entries.filter(entry => sheet.is_standing(entry.number))
    connection.send(rulings.map(entry => "standing {entry.number} {entry.text}\n").join(""))
    mark = page.end
    if not tasks.yield_now() { fail listener.EndReason.aborted }
  }
}

fn CatchUp.send(
  self,
  edit connection: listener.Connection,
  reader: SheetReader,
  edit heard: NumberSet,
) {
  // Only what's owed is sent, in order, and never a number that the connection has been sent.
  claim before send_entry(_, entry, known) {
    @since < entry.number <= @sheet.end.number
      and @is_owed(entry)
      and not known.has(entry.number)
      and not (old heard).has(entry.number)
      and every send_entry(_, earlier, _) returned _ { earlier.number < entry.number }
  }

  // A number only goes on record by being sent.
  claim if succeeds {
    every number: Int {
      if heard.has(number) and not (old heard).has(number) {
        any send_entry(_, entry, _) returned _ { entry.number == number }
      }
    }
  }

  // Nothing else is written, apart from the last line.
  claim if succeeds {
    listener.Connection.send.calls.size == send_entry.calls.size + 1
  }

  // Every entry in the range was read, and if it's owed, it was sent now or had been before.
  claim if succeeds {
    every number in @since + 1..=@sheet.end.number {
      any SheetReader.read_page(_, start, _) returned page {
        @since <= start.number < number <= page.end.number
      }
    }
  }

  claim if succeeds {
    every SheetReader.read_page(_, start, _) returned page {
      every entry in page.entries {
        if start.number >= @since and @is_owed(entry) { heard.has(entry.number) }
      }
    }
  }

  claim if succeeds {
    last listener.Connection.send(_, line) returned _ and line == "current {@sheet.end.number}\n"
  }

  var mark = reader.find_mark(@since, @sheet.end)
  while mark.number < @sheet.end.number {
    invariant @since <= mark.number <= @sheet.end.number
    invariant every number: Int {
      if (old heard).has(number) { heard.has(number) }
    }

    invariant every send_entry(_, earlier, _) returned _ { earlier.number <= mark.number }

    page = semaphore.with_permit(SearchingTurn, () => @next_news(reader, mark, heard))
    spec known = heard
    for at, entry in page.entries {
      invariant every number: Int {
        heard.has(number)
          == (known.has(number) or any i in 0..at { page.entries[i].number == number })
      }

      invariant every send_entry(_, earlier, _) returned _ {
        earlier.number <= if at == 0 { mark.number } else { page.entries[at - 1].number }
      }

      send_entry(edit connection, entry, edit heard)
    }

    mark = page.end

    // This fails if the connection has been reset, which a long search might not otherwise notice.
    _ = connection.wait_for(never_woken, 0s, () => false)
  }

  connection.send("current {@sheet.end.number}\n")
}

// A standing ruling or a withdrawal, for which the filter has all the bits of some listed form.
spec fn CatchUp.is_owed(self, entry: Entry) -> Bool {
  (entry.withdraws is not none or @sheet.is_standing(entry.number))
    and any form in forms.expand(protocol.saved_spellings(entry)) {
      @filter.contains(bloom.fingerprint(form))
    }
}

fn send_entry(edit connection: listener.Connection, entry: Entry, edit heard: NumberSet) {
  claim listener.Connection.send.calls.size == 1
  claim before listener.Connection.send(_, line) { line == entry.line() }

  connection.send(entry.line())
  heard.add(entry.number)
}

// Returns the page after `start`, less the entries that aren't to be sent.
fn CatchUp.next_news(self, reader: SheetReader, start: Mark, heard: NumberSet) -> Page {
  claim if succeeds {
    (every entry in result.entries {
      start.number < entry.number <= result.end.number
        and @is_owed(entry)
        and not heard.has(entry.number)
    })
      and every i in 0..result.entries.size {
        every j in 0..i { result.entries[j].number < result.entries[i].number }
      }
  }

  claim if succeeds {
    every SheetReader.read_page(_, _, _) returned read {
      every entry in read.entries {
        if @is_owed(entry) and not heard.has(entry.number) { result.entries.has(entry) }
      }
    }
  }

  if not tasks.yield_now() { fail listener.EndReason.aborted }
  page = reader.read_page(start, @sheet.end)
  news = cores.compute(() => page.entries.filter(entry => @is_news(entry, heard)))
  Page { entries: news else fail listener.EndReason.aborted, end: page.end }
}

fn CatchUp.is_news(self, entry: Entry, heard: NumberSet) -> Bool {
  claim result == (@is_owed(entry) and not heard.has(entry.number))

  (entry.withdraws is not none or @sheet.is_standing(entry.number))
    and not heard.has(entry.number)
    and concerns(entry, @filter)
}

fn concerns(entry: Entry, filter: Filter) -> Bool {
  forms.expand(protocol.saved_spellings(entry)).any(form => filter.contains_text(form))
}
