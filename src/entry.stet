// An entry on the style sheet, and how it's written for editors and for the disk.
import crc

// `text` is SPELLINGS: DECISION, as the publisher sent it.
pub data Entry { number: Int, text: Text }

// What an editor is sent.
pub fn Entry.line(self) -> Text { "ruling {@number} {@text}\n" }

// What's saved: the line, after its checksum. So a change to the line makes old sheets unreadable.
pub fn Entry.record(self) -> Text {
  line = @line()
  "{crc.crc32(0, line).hex(8)} {line}"
}

// Returns none for anything but a whole record.
pub fn Entry.of_record(bytes: [u8]) -> Entry? {
  claim if result is some(entry) { entry.record().bytes == bytes }

  (_, line) = (try bytes.utf8()).trim_suffix("\n").cut(' ')
  (number, text) = (try (try line).strip_prefix("ruling ")).cut(' ')
  entry = Entry { number: try number.to_int(), text: try text }
  if entry.record().bytes == bytes { entry } else { none }
}
