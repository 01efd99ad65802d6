import system { FakeDisk }

with Fs, Disk, FileInfo, FileControl = FakeDisk.new()

const saved_path = "data/sheet.log"

fn ruling(number: Int, size: Size = 20) -> Entry {
  Entry { number, text: "x: ".pad_end(size, '.') }
}

fn save(entries: [Entry]) {
  (file, found) = open("data")
  var sheet = copy found
  for entry in entries {
    file.append(sheet.end, entry)
    sheet.add(entry)
  }

  _ = KeptOpen.take_out()
}

fn records(entries: [Entry]) -> List<u8> { entries.flat_map(entry => entry.record().into_bytes()) }

fn last_number() -> Int { open("data").1.end.number }

expect Entry { ..ruling(Int.max_value(), 2000), withdraws: Int.max_value() }.record().size
  <= max_record_size

test "a sheet of many pages is read back" {
  expect last_number() == 0
  save(List.filled_by(40, i => ruling(i + 1, 50 * (i + 1))))
  expect last_number() == 40
}

type TextSize = Int where 3 <= it <= 2000

test "every entry is found by its number" (sizes: List<TextSize>, is_padded: Bool) {
  all_sizes = sizes + List.filled(if is_padded { 20 } else { 0 }, TextSize(2000)) + sizes
  entries = List.filled_by(all_sizes.size, i => ruling(i + 1, all_sizes[i]))
  save([])
  Fs.files[saved_path] = records(entries)
  (file, sheet) = open("data")
  for entry in entries { expect file.read_entry(entry.number, sheet.end) == entry }

  expect file.find_mark(entries.size, sheet.end) == sheet.end
}

test "a record that a crash cut short is dropped, and its number is used again" {
  save([ruling(1)])
  torn = ruling(2, 30).record()
  Fs.files[saved_path] = concat([records([ruling(1)]), torn[..each(0..torn.size)]])
  expect last_number() == 1
  save([ruling(2)])
  expect io.read(saved_path) == records([ruling(1), ruling(2)])
}

test "a sheet that no crash could have left isn't opened, or changed" {
  size = each(20, 2000)
  save([])
  [first, second, third] = List.filled_by(3, i => ruling(i + 1, size).record()) else return
  damaged = each(
    first + second.replace("x", "y") + third,
    first + third,
    first + first,
    first + Entry { ..ruling(2), withdraws: 2 }.record(),
    first + "\u{0}".repeat(2101),
  )
  Fs.files[saved_path] = copy damaged.bytes
  expect open("data") fails Damaged { last_good_number: 1 }
  expect io.read(saved_path) == damaged.bytes
}

test "an entry that was saved but never announced is replaced by the next" {
  (file, sheet) = open("data")
  file.append(sheet.end, ruling(1, 100))
  file.append(sheet.end, ruling(1))
  expect io.read(saved_path) == records([ruling(1)])
}

test "only one broker at a time can use a folder" {
  _first = open("data")
  expect open("data") fails io.Error { reason: :busy, .. }
}

test "an entry whose sync failed just before a kill is safe once the sheet is opened" {
  entries = List.filled_by(4, i => ruling(i + 1, 2000))
  save(entries[..2])
  Disk.failing_syncs = 1
  {
    file = io.open_to_write(saved_path, durable: false)
    file.add(entries[2].record())
    expect file.sync() fails _
  }

  save(entries[3..])
  Disk.restart(each(0..10))
  expect io.read(saved_path) == records(entries)
}

test "a sheet is opened even if the disk is full" {
  save([ruling(1)])
  Fs.free_bytes = 0
  expect last_number() == 1
}
