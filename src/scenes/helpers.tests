// The steps that most scenes share. A connection that has a name is opened when it's first used.
// stalling.tests has the steps for a client who stops reading.
import net
import server/scenarios {
  kill, power_loss, read_file, send_sigterm, start, write_bytes, write_bytes_until,
}
import /src/bloom { Filter }

pub const token = "a-token-for-these-tests"
pub const other_token = "another-token-for-these-tests"
pub const sheet_path = "data/sheet.log"

pub const bad_command = "error bad_command that isn't a command\n"
pub const bad_token = "error bad_token that isn't a publisher's token\n"
pub const not_subscribed = "error not_subscribed only an editor who is subscribed may ask that\n"
pub const not_saved = "error not_saved the broker couldn't save that on its disk\n"

// Sends text on the named connection, which stays open, and returns what arrives within a second.
pub fn send(connection: Str, text: Str) -> Text {
  write_bytes(connection, text, 1s).bytes().utf8_lossy()
}

pub fn send_until(connection: Str, text: Str, ending: Str) -> Text {
  write_bytes_until(connection, text, 10s, reply => reply.bytes().ends_with(ending))
    .bytes()
    .utf8_lossy()
}

pub fn receive(connection: Str) -> Text { send(connection, "") }

// Unlike a named connection, this reads nothing until the test does.
pub fn connect_and_send(text: Str) -> net.Conn {
  connection = net.connect("127.0.0.1", 8090)
  connection.add(text)
  connection
}

// Fails if the connection is reset, which a named connection can't tell from a normal close.
pub fn read_to_end(connection: net.Conn) -> Text {
  var heard = List<u8>()
  while connection.next() is some(bytes) { heard.extend(bytes) }

  heard.utf8_lossy()
}

pub fn log_in(connection: Str) {
  expect send(connection, "login {token}\n") == "welcome press\n"
}

pub fn subscription(name: Str, chapter: Str) -> Text {
  "subscribe {name} {Filter.of_text(chapter).encode()}\n"
}

pub fn subscription_since(name: Str, chapter: Str, since: Str) -> Text {
  "{subscription(name, chapter).trim()} since {since}\n"
}

pub fn subscribe(name: Str, chapter: Str) {
  expect send(name, subscription(name, chapter)) == "subscribed\n"
}

pub fn subscribe_with_bits(name: Str, set_count: Size) -> Text {
  filter = Filter.of(List.filled_by(set_count, i => bloom.Position(i)))
  send(name, "subscribe {name} {filter.encode()}\n")
}

pub fn catch_up(name: Str, chapter: Str, since: Int) -> Text {
  send(name, subscription_since(name, chapter, "{since}"))
}

// Has Pat make the rulings from `first` to `last`, each of which reaches that many editors.
pub fn make_rulings(first: Int, last: Int, text: Str, recipient_count: Int) {
  receipts = List.filled_by(last - first + 1, i => "ruled {first + i} {recipient_count}\n").join("")
  expect send_until("pat", "rule {text}\n".repeat(last - first + 1), receipts) == receipts
}

pub fn ruling_lines(first: Int, last: Int, text: Str) -> Text {
  List.filled_by(last - first + 1, i => "ruling {first + i} {text}\n").join("")
}

// Whether it's rulings 1 to 4, with one `current` line that comes straight after its own ruling.
pub fn is_current_in_place(heard: Str) -> Bool {
  [1, 2, 3, 4].any(last => {
    heard
      == "{ruling_lines(1, last, "pear: A.")}current {last}\n{ruling_lines(last + 1, 4, "pear: A.")}"
  })
}

pub type Stop = shutdown | kill | power_loss

pub fn restart(stop: Stop) {
  match stop {
    :shutdown => send_sigterm()
    :kill => kill()
    :power_loss => power_loss()
  }

  start([])
}

pub fn saved_sheet() -> Text { read_file(sheet_path) else panic("there's a sheet") }
