import system { FakeDisk }

with Fs, Disk, FileInfo, FileControl = FakeDisk.new()

pub const saved_path = "data/sheet.log"

pub fn ruling(number: Int, size: Size = 20) -> Entry {
  Entry { number, text: "x: ".pad_end(size, '.') }
}

pub fn save(entries: [Entry]) {
  (file, found) = open("data")
  var sheet = copy found
  for entry in entries {
    file.append(sheet.end, entry)
    sheet.add(entry)
  }

  _ = Saving.take_log()
}

pub fn records(entries: [Entry]) -> List<u8> {
  entries.flat_map(entry => entry.record().into_bytes())
}

test "an entry that was saved but never announced is replaced by the next" {
  (file, sheet) = open("data")
  file.append(sheet.end, ruling(1, 100))
  file.append(sheet.end, ruling(1))
  expect io.read(saved_path) == records([ruling(1)])
}

type Meddling = add_entry | add_zeros | add_line_end | cut_entry | rename_copy_over | remove

fn meddle(meddling: Meddling, end: Mark) {
  bytes = Fs.files.get(saved_path).map(found => copy found) else []
  match meddling {
    // That's the very entry that the broker may just have failed to save.
    :add_entry => io.open_to_write(saved_path).add(ruling(end.number + 1).record())
    :add_zeros => io.open_to_write(saved_path).resize(bytes.size + 5)
    :add_line_end => io.open_to_write(saved_path).add("\n")
    :cut_entry => io.open_to_write(saved_path).resize(end.offset - 1)
    :rename_copy_over => io.save(saved_path, bytes)
    :remove => if Fs.files.has(saved_path) { io.remove(saved_path) }
  }
}

type Countdown = Int where 0 <= it <= 2

type Save =
  | announced
  | unannounced
  | disk_full(Countdown)
  | failing(Countdown, is_cleanup_failing: Bool, is_cache_dropped: Bool)

type Saves = List<Save> where it.size <= 5

// Returns the entry, if the save succeeded.
fn try_save(file: SheetFile, end: Mark, kind: Save) -> Entry? {
  free_bytes = Fs.free_bytes
  match kind {
    :announced | :unannounced => {}
    :disk_full(count) => Fs.free_bytes = 15 * count
    :failing(count, is_cleanup_failing, _) => Disk.failing_changes = if is_cleanup_failing {
      [count, 0]
    } else {
      [count]
    }
  }

  var saved: Entry? = ruling(end.number + 1)
  file.append(end, ruling(end.number + 1)) catch _ { saved = none }
  (Fs.free_bytes, Disk.failing_changes) = (free_bytes, [])
  if kind is :failing(_, _, true) { Disk.drop_cache() }
  saved
}

test "saves carry on after the broker's own failures, and stop for good at anyone else's change" (
  before: Saves,
  meddling: Meddling,
  after: Saves,
) {
  save([ruling(1)])
  (file, found) = open("data")
  var sheet = copy found
  for kind in before {
    saved = try_save(file, sheet.end, kind)
    if kind is :announced | :unannounced { expect saved is not none }
    if kind is not :unannounced and saved is some(entry) {
      sheet.add(entry)
      expect io.read(saved_path) == records(List.filled_by(entry.number, i => ruling(i + 1)))
    }
  }

  own = io.read(saved_path)
  meddle(meddling, sheet.end)
  theirs = Fs.files.get(saved_path).map(bytes => copy bytes)
  for kind in after + [Save.announced, :announced] {
    expect try_save(file, sheet.end, kind) is none
    expect Fs.files.get(saved_path) == theirs
  }

  // It's too late to change it back.
  Fs.files[saved_path] = own
  expect try_save(file, sheet.end, :announced) is none
}

test "only one broker at a time can use a folder" {
  _first = open("data")
  expect open("data") fails io.Error { reason: :busy, .. }
}
