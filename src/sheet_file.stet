// The sheet's file, which has a record for each entry, in order. It only grows, and each record is
// synced before the next is written. So a crash can spoil only the last, which nobody was told of.
import io
import ./entry { Entry }
import ./sheet { Mark, Sheet }

// That's room for a ruling's 2,000 bytes, and all that goes before them.
const max_record_size = 2100
const page_size = 4096

// The lock keeps a second broker out of the folder.
pub type SheetFile { path: Path, lock: io.Lock }

// The file stays open between saves, since the first after it's opened takes a second sync.
shared port KeptOpen = OpenLog { take_out, put_back }
default KeptOpen = OpenLog {}

type OpenLog { log: io.Appender? = none }

fn OpenLog.take_out(edit self) -> io.Appender? { @log.take() }

fn OpenLog.put_back(edit self, take log: io.Appender) { @log = log }

pub type Damaged { last_good_number: Int }

pub Damaged is Shown {
  fn text(self) -> LogLine { "the sheet is damaged after entry {@last_good_number}" }
}

pub fn open(folder: Path) -> (SheetFile, Sheet) {
  io.make_folders(folder)

  // A broker that has just been killed may take a moment to let go.
  lock = io.lock("{folder}/", 1s)
  path: Path = "{folder}/sheet.log"
  var log = io.open_appender(path, wait: 0s)
  sheet = read_sheet(log.file, log.size)
  if sheet.end.offset < log.size {
    if not is_torn_end(log.file, sheet.end.offset, log.size) {
      fail Damaged { last_good_number: sheet.end.number }
    }

    Log.line("dropping an unfinished entry from the sheet, after entry {sheet.end.number}")
    log.cut_to(sheet.end.offset)
  }

  // The last run may have been killed before it synced an entry, which editors can now hear of. If
  // it was killed just after a sync failed, only a new copy of the file gets that onto the disk.
  log.sync()
  io.copy_file(path, path) catch io.Error { reason: :full, .. } {
    Log.line("the disk has no room for a new copy of the sheet, so the old one stays in use")
  }

  (SheetFile { path, lock }, sheet)
}

// Reads as far as the records are whole.
fn read_sheet(file: io.File, size: Size) -> Sheet {
  var sheet = Sheet()
  loop {
    page = page_at(file, sheet.end.offset, size)
    if page.is_empty() { return sheet }
    for entry in page {
      if not sheet.can_add(entry) { return sheet }
      sheet.add(entry)
    }
  }
}

// A crash leaves no more than one record's worth of bytes, with no whole record among them.
fn is_torn_end(file: io.File, offset: Size, size: Size) -> Bool {
  if size - offset > max_record_size { return false }
  bytes = file.read_exact(offset, size - offset) else return false
  (lines, some(_)) = bytes.cut_last('\n') else return true
  lines.split('\n').all(line => Entry.of_record(concat([line, "\n"])) is none)
}

// Returns the whole records that the page at `offset` begins with.
fn page_at(file: io.File, offset: Size, end: Size) -> List<Entry> {
  bytes = file.read_exact(offset, min(page_size, end - offset)) else return []
  var entries = List<Entry>(), rest = bytes[..]
  while rest.find('\n') is some(last) and Entry.of_record(rest[..=last]) is some(entry) {
    entries.push(entry)
    rest = rest[last + 1..]
  }

  entries
}

pub data Page { entries: List<Entry>, end: Mark }

// Returns the next few entries after `start`. The file isn't held open, since the listener allows a
// connection no files.
pub fn SheetFile.read_page(self, start: Mark, end: Mark) -> Page {
  // No entry is skipped or repeated, and none is past the end.
  claim if succeeds {
    start.number < result.end.number <= end.number
      and result.entries.size == result.end.number - start.number
      and every i in 0..result.entries.size { result.entries[i].number == start.number + i + 1 }
  }

  entries = page_at(io.open(@path), start.offset, end.offset)
  if not 1 <= entries.size <= end.number - start.number {
    fail Damaged { last_good_number: start.number }
  }

  var mark = start
  for entry in entries {
    if entry.number != mark.number + 1 { fail Damaged { last_good_number: mark.number } }
    mark = mark.after(entry)
  }

  Page { entries, end: mark }
}

// Returns the mark that has this number, by a binary search of the file.
pub fn SheetFile.find_mark(self, number: Int, end: Mark) -> Mark {
  require 0 <= number <= end.number
  claim if succeeds { result.number == number }
  claim every SheetFile.read_page(_, start, _) returned _ { start.number < number }

  var low = Mark {}, high = end
  while high.offset - low.offset > 2 * page_size {
    middle = @mark_near((low.offset + high.offset) / 2, low, high)
    if middle.number <= number { low = middle } else { high = middle }
  }

  while low.number < number {
    for entry in @read_page(low, end).entries {
      if low.number < number { low = low.after(entry) }
    }
  }

  low
}

// Returns the first mark past `offset`, which has to be a page or more before `high`.
fn SheetFile.mark_near(self, offset: Size, low: Mark, high: Mark) -> Mark {
  file = io.open(@path)
  damaged = Damaged { last_good_number: low.number }
  bytes = file.read_exact(offset, max_record_size) else fail damaged
  start = offset + (bytes.find('\n') else fail damaged) + 1
  next = page_at(file, start, high.offset).first() else fail damaged
  Mark { number: next.number - 1, offset: start }
}

pub fn SheetFile.read_entry(self, number: Int, end: Mark) -> Entry {
  require 1 <= number <= end.number
  claim if succeeds { result.number == number }

  @read_page(@find_mark(number - 1, end), end).entries[0]
}

// Saves the entry after `end`. Whatever is there was left by a save that failed or was stopped, so
// nobody was told of it.
pub fn SheetFile.append(self, end: Mark, entry: Entry) {
  claim before io.Appender.add(log, bytes) {
    log.size == end.offset and bytes == entry.record().bytes
  }

  claim before io.Appender.sync(_) { io.Appender.add returned _ }
  claim io.Appender.add.calls.size <= 1
  claim if succeeds { io.Appender.sync returned _ }

  var log = KeptOpen.take_out() else io.open_appender(@path, wait: 0s)
  if log.size != end.offset { log.cut_to(end.offset) }
  log.add(entry.record())
  log.sync()
  KeptOpen.put_back(log)
}
