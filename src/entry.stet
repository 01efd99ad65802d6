// An entry on the style sheet, and how it's written for editors and for the disk.
import crc

// That's room for a ruling's 2,000 bytes, and all that goes before them.
pub const max_record_size = 2100

// A ruling, or the withdrawal of one. `text` is the ruling's SPELLINGS: DECISION, as it was sent.
pub data Entry { number: Int, text: Text, withdraws: Int? = none }

// What an editor is sent.
pub fn Entry.line(self) -> Text {
  claim if @withdraws is none { result == "ruling {@number} {@text}\n" }
  claim if @withdraws is some(ruling) { result == "withdrawal {@number} {ruling} {@text}\n" }

  if @withdraws is some(ruling) {
    "withdrawal {@number} {ruling} {@text}\n"
  } else {
    "ruling {@number} {@text}\n"
  }
}

// What's saved: the line, after its checksum. So a change to the line makes old sheets unreadable.
pub fn Entry.record(self) -> Text {
  line = @line()
  "{crc.crc32(0, line).hex(8)} {line}"
}

// Returns none for anything but a whole record.
pub fn Entry.of_record(bytes: [u8]) -> Entry? {
  claim if result is some(entry) { entry.record().bytes == bytes }

  (_, line) = (try bytes.utf8()).trim_suffix("\n").cut(' ')
  entry = try parse_line(try line)
  if entry.record().bytes == bytes { entry } else { none }
}

// Returns none for anything but a record that lacks only its line end.
pub fn Entry.of_unended_record(bytes: [u8]) -> Entry? { Entry.of_record(concat([bytes, "\n"])) }

// How far a record got before it was cut short.
pub type RecordStart =
  | heading                  // no further than its own number, and the space after that
  | ruling(text: List<u8>)   // into a ruling's text
  | withdrawal_digits(Int)   // into the number of the ruling that it withdraws
  | withdrawal(ruling: Int)  // past that number

// Returns none unless the bytes are laid out as the start of the record that has this number.
pub fn parse_record_start(bytes: [u8], number: Int) -> RecordStart? {
  (checksum, after) = bytes.cut(' ')
  if checksum.size > 8 or not checksum.all(byte => byte is '0'..='9' | 'a'..='f') { return none }
  line = after else return :heading
  if checksum.size < 8 { return none }

  (ruling, withdrawal) = ("ruling {number} ", "withdrawal {number} ")
  if ruling.bytes.starts_with(line) or withdrawal.bytes.starts_with(line) { return :heading }
  if line.strip_prefix(ruling) is some(text) {
    // A whole entry whose line end was spoiled would pass for the start of a longer one.
    for size in 0..bytes.size {
      if Entry.of_unended_record(bytes[..size]) is not none { return none }
    }

    return :ruling(text)
  }

  (digits, text) = (try line.strip_prefix(withdrawal)).cut(' ')
  withdraws = try digits.to_int()
  if text is none { :withdrawal_digits(withdraws) } else { :withdrawal(withdraws) }
}

fn parse_line(line: Str) -> Entry? {
  (kind, fields) = line.cut(' ')
  (number, rest) = try cut_number(try fields)
  if kind == "ruling" { return Entry { number, text: rest } }
  if kind != "withdrawal" { return none }
  (ruling, text) = try cut_number(rest)
  Entry { number, text, withdraws: ruling }
}

fn cut_number(text: Str) -> (Int, Str)? {
  (number, rest) = text.cut(' ')
  (try number.to_int(), try rest)
}
