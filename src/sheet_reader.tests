import system { FakeDisk }
import ./sheet_file { open, records, ruling, save, saved_path }

with Fs, Disk, FileInfo, FileControl = FakeDisk.new()

type TextSize = Int where 3 <= it <= 2000

test "every entry is found by its number" (sizes: List<TextSize>, is_padded: Bool) {
  all_sizes = sizes + List.filled(if is_padded { 20 } else { 0 }, TextSize(2000)) + sizes
  entries = List.filled_by(all_sizes.size, i => ruling(i + 1, all_sizes[i]))
  save([])
  Fs.files[saved_path] = records(entries)
  (file, sheet) = open("data")
  for entry in entries {
    expect file.reader.read_entry(entry.number, sheet.end) == entry
  }

  expect file.reader.find_mark(entries.size, sheet.end) == sheet.end
}
