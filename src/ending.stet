// How a connection ends, unless it's reset. `see_off` sends the entries that it's owed, and
// `choose_closer` decides who does the rest:
// - The broker sends any `bye` line in `see_off`, and `hang_up` gives the client time to read it.
// - The listener sends any by `send_listeners_goodbye`, and closes after its own `close_wait`.
import net
import shared_state
import tasks
import server/listener
import ./broker { Shared }
import ./delivery { is_behind, send_entries }
import ./eviction { make_evictable, must_leave, send_unless_evicted }
import ./node { EditorId }
import ./number_set { NumberSet }

pub type Closer = broker(Parting) | listener

// How long a client has to finish reading, from the broker's last line. A shutdown cuts that time
// short, but not to less than `assured_time`.
pub table Parting | time: Duration | assured_time: Duration {
  behind          | 60s            | 2s
  heard_entries   | 60s            | 0s
  heard_none      | 2s             | 0s
  no_memory       | 0s             | 0s
}

table goodbye(reason: listener.EndReason) -> Str? {
  :full                              => "bye full\n"
  :draining                          => "bye shutdown\n"
  :idle                              => "bye idle\n"
  :too_long                          => "bye too_long\n"
  :stopped(_) or :closed or :aborted => none
}

// Ends any subscription, and sends the entries that it's owed. `interruption` is what ended the
// conversation, unless that was the editor's falling behind or an error that has been sent.
pub fn see_off(
  edit connection: listener.Connection,
  id: EditorId,
  edit heard: NumberSet,
  is_publisher: Bool,
  interruption: listener.EndReason?,
) -> Closer {
  claim before send_entries(_, asked, _) {
    asked == id and broker.Broker.unsubscribe(_, id) returned _
  }

  // An editor who may have missed entries is told so, whatever else was ending the connection.
  claim before is_behind(asked) { asked == id and send_entries returned _ }
  claim if succeeds {
    last is_behind returned answer and answer == (result is :broker(:behind))
  }

  claim if succeeds and result is :broker(:behind) {
    last listener.Connection.send(_, line) returned _ and line == "bye behind\n"
  }

  shared_state.change(Shared, (state, _) => state.unsubscribe(id))
  send_entries(edit connection, id, edit heard)
  closer = choose_closer(id, heard, is_publisher, interruption)
  match closer {
    :broker(:behind) => {
      connection.send("bye behind\n")
      connection.flush()
    }
    :broker(_) => if interruption is some(reason) and goodbye(reason) is some(line) {
      send_unless_evicted(edit connection, id, line)
    }
    :listener => {}
  }

  closer
}

// The listener would close too soon for an editor whose entries are still on their way. It would
// also let a stranger who goes on sending keep a publisher out, so this makes them evictable.
fn choose_closer(
  id: EditorId,
  heard: NumberSet,
  is_publisher: Bool,
  interruption: listener.EndReason?,
) -> Closer {
  if is_behind(id) { return :broker(:behind) }
  if interruption is some(:closed) or listener.is_draining() { return :listener }
  if not heard.is_empty() { return :broker(:heard_entries) }
  if is_publisher { return :listener }
  if make_evictable(id) { :broker(:heard_none) } else { :broker(:no_memory) }
}

// Closes once the client has closed, has had their time, or must leave. Any input after that resets
// the connection, and loses what's still on its way. An editor keeps their place meanwhile, or they
// would hold a connection that's left for publishers.
pub fn hang_up(edit connection: listener.Connection, id: EditorId, parting: Parting) {
  Net.shutdown(connection.socket)
  time = parting.time
  tasks.limit_waits(time, () => {
    // A shutdown may begin at any moment. So the assured time always comes first, and is spent in
    // plain reads of the socket, which a shutdown doesn't end. It's part of `time`, and not extra.
    tasks.limit_waits(parting.assured_time, () => discard_input(connection.socket))

    // The rest is spent in a wait that a shutdown does end.
    while not (listener.is_draining() or tasks.is_canceled() or must_leave(id)) {
      connection.skip(connection.buffered_size())
      connection.mark_idle()
      _ = connection.wait_for_input_or(broker.has_news(id), time, () => must_leave(id)) catch _ {
        return
      }
    }
  })

  Net.close(connection.socket)
}

// The listener calls this if handle_connection fails, and for a newcomer that it turns away itself.
pub fn send_listeners_goodbye(socket: net.Conn, reason: listener.EndReason) {
  if goodbye(reason) is some(line) { _ = Net.write(socket, line) }
}

// No more commands are taken from an editor who is behind. If what they sent were left to back up
// while the broker's writes are blocked, each side could wait for the other.
pub fn discard_input_once_behind(socket: net.Conn, id: EditorId) {
  if broker.fell_behind(id).wait_until(forever, () => is_behind(id)) { discard_input(socket) }
  _ = tasks.sleep(forever)  // To return would cancel the writes.
}

fn discard_input(socket: net.Conn) {
  var ignored = List<u8>()
  while Net.read(socket, edit ignored, 4096) is :ok(_) { ignored.clear() }
}
