// The sheet's file, which has a record for each entry, in order. It only grows, and each record is
// synced before the next is written. So a kill can only cut the last short, before anyone is told.
// This module opens the file and saves to it. It's read by sheet_reader.stet.
import io
import ./entry { Entry }
import ./recovery
import ./sheet { Mark, Sheet }
import ./sheet_reader { SheetReader }

// The lock keeps a second broker out of the folder. `original` is the file that the sheet was taken
// from. While it's held open, no other can be given its identity.
pub type SheetFile { pub readonly reader: SheetReader, original: io.File, lock: io.Lock }

// Bytes that a save may have left at `offset`. If the sheet still ends there, that save failed or
// was stopped, and nobody was told of its entry.
pub type Leftover { offset: Size = 0, bytes: List<u8> = [] }

// The file is the broker's own until somebody else is found to have changed it, which is for good.
pub type Condition = own(Leftover) | changed

// All that's kept from one save to the next. That includes the open file, since the first save
// after it's opened takes a second sync.
type SaveState { known: Condition = :own(Leftover {}), log: io.Appender? = none }

shared port Saving = SaveState { condition, set_condition, take_log, keep_log }
default Saving = SaveState {}

fn SaveState.condition(self) -> Condition { @known }

fn SaveState.set_condition(edit self, take condition: Condition) { @known = condition }

fn SaveState.take_log(edit self) -> io.Appender? { @log.take() }

fn SaveState.keep_log(edit self, take log: io.Appender) { @log = log }

pub type Changed {}

pub Changed is Shown {
  fn text(self) -> LogLine {
    "somebody else has changed the sheet's file, so it's left alone until the broker is restarted"
  }
}

pub fn open(folder: Path) -> (SheetFile, Sheet) {
  io.make_folders(folder)

  // A broker that has just been killed may take a moment to let go.
  lock = io.lock("{folder}/", 1s)
  reader = SheetReader { path: "{folder}/sheet.log" }
  sheet = recovery.recover(reader)

  // This has to follow the recovery, which puts a new copy in the file's place.
  original = io.open(reader.path)
  (SheetFile { reader, original, lock }, sheet)
}

// Saves the entry after `end`, in place of whatever an earlier save left there.
pub fn SheetFile.append(self, end: Mark, entry: Entry) {
  claim before io.Appender.add(log, bytes) {
    log.size == end.offset and bytes == entry.record().bytes
  }

  // Nothing is cut or added until the file has been found unchanged, and no entry is cut.
  claim before io.Appender.cut_to(_, size) {
    size == end.offset and last SheetFile.update_condition returned :own(_)
  }

  claim before io.Appender.add(_, _) { last SheetFile.update_condition returned :own(_) }
  claim before io.Appender.sync(_) { io.Appender.add returned _ }
  claim io.Appender.add.calls.size <= 1
  claim if succeeds { io.Appender.sync returned _ }

  var log = Saving.take_log() else @open_log(end)

  // From here on, the appender itself fails if the file is changed.
  @update_condition(end).check_unchanged()
  if log.size != end.offset { log.cut_to(end.offset) }
  record = entry.record()
  Saving.set_condition(:own(Leftover { offset: end.offset, bytes: record.bytes }))
  {
    log.add(record)
    log.sync()
  } catch e {
    // The leftover shrinks to what's really there, so that a backup with the same entry isn't taken
    // for it. If somebody else's change spoiled the save, that's the failure to report.
    found = @update_condition(end) catch io.Error(_) { fail e }
    if found is :changed { fail Changed {} }
    fail e
  }

  Saving.keep_log(log)
}

fn SheetFile.open_log(self, end: Mark) -> io.Appender {
  @update_condition(end).check_unchanged()  // Opening would create a file that has been removed.
  io.open_appender(@reader.path, wait: 0s)
}

pub fn Condition.check_unchanged(self) {
  if self is :changed { fail Changed {} }
}

// Looks at the file, and remembers what it finds for the next look. The sheet ends at `end`.
pub fn SheetFile.update_condition(self, end: Mark) -> Condition {
  found = @inspect(end, Saving.condition())
  Saving.set_condition(found)
  found
}

// The file is still the broker's own if it's the original, and has nothing past `end` but a first
// part of the known leftover.
fn SheetFile.inspect(self, end: Mark, known: Condition) -> Condition {
  :own(leftover) = known else return :changed
  own = if leftover.offset == end.offset { leftover.bytes[..] } else { [] }
  named = io.stat(@reader.path) else return :changed
  size = named.size - end.offset
  if not named.is_same_file(@original.stat()) or not 0 <= size <= own.size { return :changed }

  // What a failed sync lost reads as zeros.
  rest = @original.read_exact(end.offset, size) else return :changed
  for at, byte in rest {
    if byte != own[at] and byte != 0 { return :changed }
  }

  :own(Leftover { offset: end.offset, bytes: own[..size] })
}
