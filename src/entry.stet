// An entry on the style sheet, and how it's written for editors and for the disk.
import crc

// A ruling, or the withdrawal of one. `text` is the ruling's SPELLINGS: DECISION, as it was sent.
pub data Entry { number: Int, text: Text, withdraws: Int? = none }

// What an editor is sent.
pub fn Entry.line(self) -> Text {
  claim if @withdraws is none { result == "ruling {@number} {@text}\n" }
  claim if @withdraws is some(ruling) { result == "withdrawal {@number} {ruling} {@text}\n" }

  if @withdraws is some(ruling) {
    "withdrawal {@number} {ruling} {@text}\n"
  } else {
    "ruling {@number} {@text}\n"
  }
}

// What's saved: the line, after its checksum. So a change to the line makes old sheets unreadable.
pub fn Entry.record(self) -> Text {
  line = @line()
  "{crc.crc32(0, line).hex(8)} {line}"
}

// Returns none for anything but a whole record.
pub fn Entry.of_record(bytes: [u8]) -> Entry? {
  claim if result is some(entry) { entry.record().bytes == bytes }

  (_, line) = (try bytes.utf8()).trim_suffix("\n").cut(' ')
  entry = try parse_line(try line)
  if entry.record().bytes == bytes { entry } else { none }
}

fn parse_line(line: Str) -> Entry? {
  (kind, fields) = line.cut(' ')
  (number, rest) = try cut_number(try fields)
  if kind == "ruling" { return Entry { number, text: rest } }
  if kind != "withdrawal" { return none }
  (ruling, text) = try cut_number(rest)
  Entry { number, text, withdraws: ruling }
}

fn cut_number(text: Str) -> (Int, Str)? {
  (number, rest) = text.cut(' ')
  (try number.to_int(), try rest)
}
