// Reads entries from the sheet's file, a page at a time, and never changes it.
import io
import ./entry { Entry, max_record_size }
import ./sheet { Mark }

const page_size = 4096

pub data SheetReader { path: Path }

pub data Damaged { last_good_number: Int }

pub Damaged is Shown {
  fn text(self) -> LogLine { "the sheet is damaged after entry {@last_good_number}" }
}

// Returns the whole records that the page at `offset` begins with.
pub fn page_at(file: io.File, offset: Size, end: Size) -> List<Entry> {
  bytes = file.read_exact(offset, min(page_size, end - offset)) else return []
  var entries = List<Entry>(), rest = bytes[..]
  while rest.find('\n') is some(last) and Entry.of_record(rest[..=last]) is some(entry) {
    entries.push(entry)
    rest = rest[last + 1..]
  }

  entries
}

pub data Page { entries: List<Entry>, end: Mark }

// Returns the next few entries after `start`. The file isn't held open, since the listener allows a
// connection no files.
pub fn SheetReader.read_page(self, start: Mark, end: Mark) -> Page {
  // No entry is skipped or repeated, and none is past the end.
  claim if succeeds {
    start.number < result.end.number <= end.number
      and result.entries.size == result.end.number - start.number
      and every i in 0..result.entries.size { result.entries[i].number == start.number + i + 1 }
  }

  entries = page_at(io.open(@path), start.offset, end.offset)
  if not 1 <= entries.size <= end.number - start.number {
    fail Damaged { last_good_number: start.number }
  }

  var mark = start
  for entry in entries {
    if entry.number != mark.number + 1 { fail Damaged { last_good_number: mark.number } }
    mark = mark.after(entry)
  }

  Page { entries, end: mark }
}

// Returns the mark that has this number, by a binary search of the file.
pub fn SheetReader.find_mark(self, number: Int, end: Mark) -> Mark {
  require 0 <= number <= end.number
  claim if succeeds { result.number == number }
  claim every SheetReader.read_page(_, start, _) returned _ { start.number < number }

  var low = Mark {}, high = end
  while high.offset - low.offset > 2 * page_size {
    middle = @mark_near((low.offset + high.offset) / 2, low, high)
    if middle.number <= number { low = middle } else { high = middle }
  }

  while low.number < number {
    for entry in @read_page(low, end).entries {
      if low.number < number { low = low.after(entry) }
    }
  }

  low
}

// Returns the first mark past `offset`, which has to be a page or more before `high`.
fn SheetReader.mark_near(self, offset: Size, low: Mark, high: Mark) -> Mark {
  file = io.open(@path)
  damaged = Damaged { last_good_number: low.number }
  bytes = file.read_exact(offset, max_record_size) else fail damaged
  start = offset + (bytes.find('\n') else fail damaged) + 1
  next = page_at(file, start, high.offset).first() else fail damaged
  Mark { number: next.number - 1, offset: start }
}

pub fn SheetReader.read_entry(self, number: Int, end: Mark) -> Entry {
  require 1 <= number <= end.number
  claim if succeeds { result.number == number }

  @read_page(@find_mark(number - 1, end), end).entries[0]
}
