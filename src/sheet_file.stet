// The sheet's file, which has a record for each entry, in order. It only grows, and each record is
// synced before the next is written. So a kill can only cut the last short, before anyone is told.
import io
import ./entry { Entry, max_record_size }
import ./protocol
import ./sheet { Mark, Sheet }

const page_size = 4096

// The lock keeps a second broker out of the folder. `original` is the file that the sheet was taken
// from. While it's held open, no other can be given its identity.
pub type SheetFile { path: Path, original: io.File, lock: io.Lock }

// The file stays open between saves, since the first after it's opened takes a second sync.
shared port KeptOpen = OpenLog { take_out, put_back }
default KeptOpen = OpenLog {}

type OpenLog { log: io.Appender? = none }

fn OpenLog.take_out(edit self) -> io.Appender? { @log.take() }

fn OpenLog.put_back(edit self, take log: io.Appender) { @log = log }

// What the last save may have left in the file. It's none once somebody else has changed the file.
shared port LastSave = SaveMemory { get, set }
default LastSave = SaveMemory {}

type Written { offset: Size = 0, bytes: List<u8> = [] }
type SaveMemory { written: Written? = Written {} }

fn SaveMemory.get(self) -> Written? { @written }

fn SaveMemory.set(edit self, take written: Written?) { @written = written }

pub type Changed {}

pub Changed is Shown {
  fn text(self) -> LogLine {
    "somebody else has changed the sheet's file, so it's left alone until the broker is restarted"
  }
}

pub type Damaged { last_good_number: Int }

pub Damaged is Shown {
  fn text(self) -> LogLine { "the sheet is damaged after entry {@last_good_number}" }
}

pub fn open(folder: Path) -> (SheetFile, Sheet) {
  io.make_folders(folder)

  // A broker that has just been killed may take a moment to let go.
  lock = io.lock("{folder}/", 1s)
  path: Path = "{folder}/sheet.log"
  var log = io.open_appender(path, wait: 0s)
  var file = SheetFile { path, original: io.open(path), lock }
  var sheet = read_sheet(log.file, log.size)
  if sheet.end.offset < log.size { file.mend_last_line(edit log, edit sheet) }

  // The last run may have been killed before it synced an entry, which editors can now hear of. If
  // it was killed just after a sync failed, only a new copy of the file gets that onto the disk.
  log.sync()
  io.copy_file(path, path) catch io.Error { reason: :full, .. } {
    Log.line("the disk has no room for a new copy of the sheet, so the old one stays in use")
  }

  file.original = io.open(path)
  (file, sheet)
}

// Reads as far as the records are whole.
fn read_sheet(file: io.File, size: Size) -> Sheet {
  var sheet = Sheet()
  loop {
    page = page_at(file, sheet.end.offset, size)
    if page.is_empty() { return sheet }
    for entry in page {
      if not sheet.can_add(entry) { return sheet }
      sheet.add(entry)
    }
  }
}

// Finishes or drops what follows the sheet's whole records, if a kill could have left it.
fn SheetFile.mend_last_line(self, edit log: io.Appender, edit sheet: Sheet) {
  damaged = Damaged { last_good_number: sheet.end.number }
  size = log.size - sheet.end.offset
  if size > max_record_size { fail damaged }
  rest = log.file.read_exact(sheet.end.offset, size) else fail damaged
  if Entry.of_unended_record(rest) is some(entry) and sheet.can_add(entry) {
    log.add("\n")
    sheet.add(entry)
  } else if @could_start_next(sheet, rest) {
    Log.line("dropping an unfinished entry from the sheet, after entry {sheet.end.number}")
    log.cut_to(sheet.end.offset)
  } else {
    fail damaged
  }
}

// Whether the record of the sheet's next entry could begin with these bytes, and have more text.
fn SheetFile.could_start_next(self, sheet: Sheet, bytes: [u8]) -> Bool {
  number = sheet.end.number + 1
  start = entry.parse_record_start(bytes, number) else return false
  match start {
    :heading => true
    :ruling(text) => protocol.could_start_ruling(text)
    :withdrawal_digits(digits) => 1 <= digits < number
    // Once a withdrawal has named its ruling, the rest of it is known.
    :withdrawal(withdraws) => {
      if not sheet.is_standing(withdraws) { return false }
      withdrawal = Entry { number, text: @read_entry(withdraws, sheet.end).text, withdraws }
      withdrawal.record().bytes.starts_with(bytes)
    }
  }
}

// Returns the whole records that the page at `offset` begins with.
fn page_at(file: io.File, offset: Size, end: Size) -> List<Entry> {
  bytes = file.read_exact(offset, min(page_size, end - offset)) else return []
  var entries = List<Entry>(), rest = bytes[..]
  while rest.find('\n') is some(last) and Entry.of_record(rest[..=last]) is some(entry) {
    entries.push(entry)
    rest = rest[last + 1..]
  }

  entries
}

pub data Page { entries: List<Entry>, end: Mark }

// Returns the next few entries after `start`. The file isn't held open, since the listener allows a
// connection no files.
pub fn SheetFile.read_page(self, start: Mark, end: Mark) -> Page {
  // No entry is skipped or repeated, and none is past the end.
  claim if succeeds {
    start.number < result.end.number <= end.number
      and result.entries.size == result.end.number - start.number
      and every i in 0..result.entries.size { result.entries[i].number == start.number + i + 1 }
  }

  entries = page_at(io.open(@path), start.offset, end.offset)
  if not 1 <= entries.size <= end.number - start.number {
    fail Damaged { last_good_number: start.number }
  }

  var mark = start
  for entry in entries {
    if entry.number != mark.number + 1 { fail Damaged { last_good_number: mark.number } }
    mark = mark.after(entry)
  }

  Page { entries, end: mark }
}

// Returns the mark that has this number, by a binary search of the file.
pub fn SheetFile.find_mark(self, number: Int, end: Mark) -> Mark {
  require 0 <= number <= end.number
  claim if succeeds { result.number == number }
  claim every SheetFile.read_page(_, start, _) returned _ { start.number < number }

  var low = Mark {}, high = end
  while high.offset - low.offset > 2 * page_size {
    middle = @mark_near((low.offset + high.offset) / 2, low, high)
    if middle.number <= number { low = middle } else { high = middle }
  }

  while low.number < number {
    for entry in @read_page(low, end).entries {
      if low.number < number { low = low.after(entry) }
    }
  }

  low
}

// Returns the first mark past `offset`, which has to be a page or more before `high`.
fn SheetFile.mark_near(self, offset: Size, low: Mark, high: Mark) -> Mark {
  file = io.open(@path)
  damaged = Damaged { last_good_number: low.number }
  bytes = file.read_exact(offset, max_record_size) else fail damaged
  start = offset + (bytes.find('\n') else fail damaged) + 1
  next = page_at(file, start, high.offset).first() else fail damaged
  Mark { number: next.number - 1, offset: start }
}

pub fn SheetFile.read_entry(self, number: Int, end: Mark) -> Entry {
  require 1 <= number <= end.number
  claim if succeeds { result.number == number }

  @read_page(@find_mark(number - 1, end), end).entries[0]
}

// Fails unless the file is the broker's own, and all that's past `end` was left by a save that
// failed or was stopped, so that nobody was told of it.
pub fn SheetFile.check_unchanged(self, end: Mark) {
  written = LastSave.get() else fail Changed {}
  own = if written.offset == end.offset { written.bytes[..] } else { [] }
  leftover = @own_leftover(end, own)
  LastSave.set(leftover.map(bytes => Written { offset: end.offset, bytes }))
  if leftover is none { fail Changed {} }
}

// Returns as much of `own` as the file has past `end`, or none if it has anything else.
fn SheetFile.own_leftover(self, end: Mark, own: [u8]) -> List<u8>? {
  named = try io.stat(@path)
  size = named.size - end.offset
  if not named.is_same_file(@original.stat()) or not 0 <= size <= own.size { return none }

  // What a failed sync lost reads as zeros.
  for at, byte in try @original.read_exact(end.offset, size) {
    if byte != own[at] and byte != 0 { return none }
  }

  copy own[..size]
}

// Saves the entry after `end`, in place of whatever an earlier save left there.
pub fn SheetFile.append(self, end: Mark, entry: Entry) {
  claim before io.Appender.add(log, bytes) {
    log.size == end.offset and bytes == entry.record().bytes
  }

  // Nothing is cut or added until the file has been found unchanged, and no entry is cut.
  claim before io.Appender.cut_to(_, size) {
    size == end.offset and last SheetFile.check_unchanged returned _
  }

  claim before io.Appender.add(_, _) { last SheetFile.check_unchanged returned _ }
  claim before io.Appender.sync(_) { io.Appender.add returned _ }
  claim io.Appender.add.calls.size <= 1
  claim if succeeds { io.Appender.sync returned _ }

  var log = KeptOpen.take_out() else {
    @check_unchanged(end)  // Opening would create a file that has been removed.
    io.open_appender(@path, wait: 0s)
  }

  // From here on, the appender itself fails if the file is changed.
  @check_unchanged(end)
  if log.size != end.offset { log.cut_to(end.offset) }
  LastSave.set(Written { offset: end.offset, bytes: entry.record().into_bytes() })
  {
    log.add(entry.record())
    log.sync()
  } catch e {
    // This notes what's really left, so that a backup with the same entry isn't taken for that.
    @check_unchanged(end) catch io.Error(_) {}
    fail e
  }

  KeptOpen.put_back(log)
}
