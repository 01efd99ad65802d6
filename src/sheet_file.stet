// The sheet's file, which has a record for each entry, in order. It only grows, and each record is
// synced before the next is written. So a kill can only cut the last short, before anyone is told.
// This module opens the file and saves to it. It's read by sheet_reader.stet.
import io
import ./entry { Entry }
import ./recovery
import ./sheet { Mark, Sheet }
import ./sheet_reader { SheetReader }

// The lock keeps a second broker out of the folder. `original` is the file that the sheet was taken
// from. While it's held open, no other can be given its identity.
pub type SheetFile { pub readonly reader: SheetReader, original: io.File, lock: io.Lock }

// The file stays open between saves, since the first after it's opened takes a second sync.
shared port KeptOpen = OpenLog { take_out, put_back }
default KeptOpen = OpenLog {}

type OpenLog { log: io.Appender? = none }

fn OpenLog.take_out(edit self) -> io.Appender? { @log.take() }

fn OpenLog.put_back(edit self, take log: io.Appender) { @log = log }

// What the last save may have left in the file. It's none once somebody else has changed the file.
shared port LastSave = SaveMemory { get, set }
default LastSave = SaveMemory {}

type Written { offset: Size = 0, bytes: List<u8> = [] }
type SaveMemory { written: Written? = Written {} }

fn SaveMemory.get(self) -> Written? { @written }

fn SaveMemory.set(edit self, take written: Written?) { @written = written }

pub type Changed {}

pub Changed is Shown {
  fn text(self) -> LogLine {
    "somebody else has changed the sheet's file, so it's left alone until the broker is restarted"
  }
}

pub fn open(folder: Path) -> (SheetFile, Sheet) {
  io.make_folders(folder)

  // A broker that has just been killed may take a moment to let go.
  lock = io.lock("{folder}/", 1s)
  reader = SheetReader { path: "{folder}/sheet.log" }
  sheet = recovery.recover(reader)

  // This has to follow the recovery, which puts a new copy in the file's place.
  original = io.open(reader.path)
  (SheetFile { reader, original, lock }, sheet)
}

// Fails unless the file is the broker's own, and all that's past `end` was left by a save that
// failed or was stopped, so that nobody was told of it.
pub fn SheetFile.check_unchanged(self, end: Mark) {
  written = LastSave.get() else fail Changed {}
  own = if written.offset == end.offset { written.bytes[..] } else { [] }
  leftover = @own_leftover(end, own)
  LastSave.set(leftover.map(bytes => Written { offset: end.offset, bytes }))
  if leftover is none { fail Changed {} }
}

// Returns as much of `own` as the file has past `end`, or none if it has anything else.
fn SheetFile.own_leftover(self, end: Mark, own: [u8]) -> List<u8>? {
  named = try io.stat(@reader.path)
  size = named.size - end.offset
  if not named.is_same_file(@original.stat()) or not 0 <= size <= own.size { return none }

  // What a failed sync lost reads as zeros.
  for at, byte in try @original.read_exact(end.offset, size) {
    if byte != own[at] and byte != 0 { return none }
  }

  copy own[..size]
}

// Saves the entry after `end`, in place of whatever an earlier save left there.
pub fn SheetFile.append(self, end: Mark, entry: Entry) {
  claim before io.Appender.add(log, bytes) {
    log.size == end.offset and bytes == entry.record().bytes
  }

  // Nothing is cut or added until the file has been found unchanged, and no entry is cut.
  claim before io.Appender.cut_to(_, size) {
    size == end.offset and last SheetFile.check_unchanged returned _
  }

  claim before io.Appender.add(_, _) { last SheetFile.check_unchanged returned _ }
  claim before io.Appender.sync(_) { io.Appender.add returned _ }
  claim io.Appender.add.calls.size <= 1
  claim if succeeds { io.Appender.sync returned _ }

  var log = KeptOpen.take_out() else {
    @check_unchanged(end)  // Opening would create a file that has been removed.
    io.open_appender(@reader.path, wait: 0s)
  }

  // From here on, the appender itself fails if the file is changed.
  @check_unchanged(end)
  if log.size != end.offset { log.cut_to(end.offset) }
  LastSave.set(Written { offset: end.offset, bytes: entry.record().into_bytes() })
  {
    log.add(entry.record())
    log.sync()
  } catch e {
    // This notes what's really left, so that a backup with the same entry isn't taken for that.
    @check_unchanged(end) catch io.Error(_) {}
    fail e
  }

  KeptOpen.put_back(log)
}
