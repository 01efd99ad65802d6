// The steps for scenes in which a client stops reading, so that the broker's writes are blocked.
import net
import tasks
import server/scenarios { send_sigterm, wait }
import ./helpers {
  bad_command, connect_and_send, log_in, make_rulings, read_to_end, send_until, subscription_since,
}

pub const long_text = "x: ".pad_end(2000, '.')

// Returns Pat's receipts, for a test that can't know whom each ruling will reach.
pub fn rule_hundred_times(text: Str) -> Text {
  send_until("pat", "rule {text}\n".repeat(100) + "report\n", "overfull 0\n")
}

// Makes rulings until one misses the only editor, and returns the number of the one before it.
pub fn fill_outbox(text: Str = "x: A.") -> Int {
  loop {
    for receipt in rule_hundred_times(text).lines() {
      if receipt.words().list() is ["ruled", number, "0"] {
        return (number.to_int() else panic("that's a receipt")) - 1
      }
    }
  }
}

// Makes 100 rulings, which is more than a socket holds, and starts a catch-up that isn't read.
pub fn stall_in_catch_up() -> net.Conn {
  log_in("pat")
  make_rulings(1, 100, long_text, recipient_count: 0)
  stalled = connect_and_send(subscription_since("stalled", "x", "0"))
  wait(1s)
  stalled
}

pub fn read_past(connection: net.Conn, text: Str) {
  var heard = List<u8>()
  while not heard.contains(text) {
    heard.extend(connection.next() else panic("it's still open"))
  }

  wait(1s)
}

pub type Ending = half_close | shutdown | bad_command | too_long

pub table Ending.last_line(self) -> Str {
  :half_close  => ""
  :shutdown    => "bye shutdown\n"
  :bad_command => bad_command
  :too_long    => "bye too_long\n"
}

pub fn end_and_read(connection: net.Conn, ending: Ending) -> Text {
  match ending {
    :half_close => _ = Net.shutdown(connection)
    :shutdown => {}
    :bad_command => connection.add("goodbye\n")
    :too_long => connection.add("x".repeat(44_002))
  }

  (_, heard) = tasks.all(
    () => if ending is :shutdown { send_sigterm() },
    () => {
      wait(1s)
      read_to_end(connection)
    },
  )
  heard
}
