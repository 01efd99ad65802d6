import system { FakeDisk }
import ./sheet_file { open, records, ruling, save, saved_path }

with Fs, Disk, FileInfo, FileControl = FakeDisk.new()

fn last_number() -> Int { open("data").1.end.number }

// Returns none if the sheet opens.
fn last_good_number() -> Int? {
  _ = open("data") catch Damaged(damaged) { return damaged.last_good_number }
  none
}

test "a sheet of many pages is read back" {
  expect last_number() == 0
  save(List.filled_by(40, i => ruling(i + 1, 50 * (i + 1))))
  expect last_number() == 40
}

test "a record that a crash cut short is dropped, and its number is used again" {
  save([ruling(1)])
  torn = ruling(2, 30).record()
  Fs.files[saved_path] = concat([records([ruling(1)]), torn[..each(0..torn.size - 1)]])
  expect last_number() == 1
  save([ruling(2)])
  expect io.read(saved_path) == records([ruling(1), ruling(2)])
}

test "a sheet that no crash could have left isn't opened, or changed" {
  size = each(20, 2000)
  save([])
  [first, second, third] = List.filled_by(3, i => ruling(i + 1, size).record()) else return
  damaged = each(
    first + second.replace("x", "y") + third,
    first + third,
    first + first,
    first + Entry { ..ruling(2), withdraws: 2 }.record(),
    first + "\u{0}".repeat(2101),
    first + third.trim_suffix("\n"),
    first + ruling(2, 2000).record().replace("x", "y").trim_suffix("\n"),
  )
  Fs.files[saved_path] = copy damaged.bytes
  expect open("data") fails Damaged { last_good_number: 1 }
  expect io.read(saved_path) == damaged.bytes
}

// What a publisher may write includes wide characters, and even another entry's record.
table Wording | text: Str {
  plain       | "pear: So."
  accented    | "café, 漢: 😀"
  quoting     | "x: 2108dbc4 ruling 12 café: So."
}

type Act = rule(Wording) | withdraw_last
type Acts = List<Act> where it.size <= 3

fn entries_of(acts: Acts) -> List<Entry> {
  var entries: List<Entry> = [ruling(1)]
  for act in acts {
    (last, number) = (entries[entries.size - 1], entries.size + 1)
    if act is :rule(wording) {
      entries.push(Entry { number, text: wording.text })
    } else if last.withdraws is none {
      entries.push(Entry { number, text: last.text, withdraws: last.number })
    }
  }

  entries
}

test "a sheet that's cut anywhere opens, with every entry whose text is all there" (acts: Acts) {
  save([])
  entries = entries_of(acts)
  whole = records(entries)
  for size in 0..=whole.size {
    Fs.files[saved_path] = copy whole[..size]
    kept_count = whole.first_items(size + 1).count(byte => byte == '\n')
    expect last_number() == kept_count
    expect io.read(saved_path) == records(entries[..kept_count])
  }
}

table Filler | byte: u8 | is_printable: Bool {
  zero       | 0        | false
  cr         | '\r'     | false
  lf         | '\n'     | false
  not_utf8   | 0xff     | false
  space      | ' '      | true
  letter     | 'z'      | true
}

type Damage = insert(Filler) | change(Filler) | delete | fill_rest(Filler)

fn Damage.done_to(self, bytes: [u8], at: Size) -> List<u8> {
  after = bytes[min(at + 1, bytes.size)..]
  match self {
    :insert(filler) => concat([bytes[..at], [filler.byte], bytes[at..]])
    :change(filler) => concat([bytes[..at], [filler.byte], after])
    :delete => concat([bytes[..at], after])
    :fill_rest(filler) => concat([bytes[..at], List.filled(bytes.size - at, filler.byte)])
  }
}

// The text of a ruling with no line end could be anything, until it matches its checksum.
fn may_pass_for_a_cut(damage: Damage, entries: [Entry], at: Size) -> Bool {
  :fill_rest(filler) = damage else return false
  whole = records(entries)
  entry = entries.get(whole[..at].count(byte => byte == '\n')) else return false
  line_end = at + whole[at..].find_or_end('\n')
  filler.is_printable and entry.withdraws is none and 1 <= line_end - at <= entry.text.size + 1
}

test "any other damage is left alone, and the last good number is given" (
  acts: Acts,
  damage: Damage,
) {
  save([])
  entries = entries_of(acts)
  whole = records(entries)
  for at in 0..=whole.size {
    damaged = damage.done_to(whole, at)
    if whole.starts_with(damaged) or may_pass_for_a_cut(damage, entries, at) { continue }
    Fs.files[saved_path] = damaged
    good_count = entries.count(entry => damaged.starts_with(records(entries[..entry.number])))
    expect last_good_number() == good_count
    expect io.read(saved_path) == damaged
  }
}

test "an entry whose sync failed just before a kill is safe once the sheet is opened" {
  entries = List.filled_by(4, i => ruling(i + 1, 2000))
  save(entries[..2])
  Disk.failing_syncs = 1
  {
    file = io.open_to_write(saved_path, durable: false)
    file.add(entries[2].record())
    expect file.sync() fails _
  }

  save(entries[3..])
  Disk.restart(each(0..10))
  expect io.read(saved_path) == records(entries)
}

test "a sheet is opened even if the disk is full" {
  save([ruling(1)])
  Fs.free_bytes = 0
  expect last_number() == 1
}
