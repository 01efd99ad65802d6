// A connection with no place and no login becomes evictable once it's refused, or is being closed.
// It then stays only until its room is needed, so that it can't keep a publisher out.
import shared_state
import tasks
import server/config
import server/listener
import ./broker { Shared }
import ./node { EditorId }

// A write of one line takes no longer than this, unless the client has stopped reading.
const line_write_time = 100ms

// Does nothing to an editor who has a place. Returns false if the connection can't stay at all.
pub fn make_evictable(id: EditorId) -> Bool {
  has_memory = config.has_memory_for_growth()
  shared_state.change(Shared, (state, tx) => state.add_evictable(edit tx, id, has_memory))
}

pub fn exempt(id: EditorId) {
  shared_state.change(Shared, (state, tx) => state.remove_evictable(edit tx, id))
}

pub fn must_leave(id: EditorId) -> Bool { shared_state.read(Shared, state => state.must_leave(id)) }

// A client who must leave, and isn't reading, can't be told so and is reset.
pub fn send_unless_evicted(edit connection: listener.Connection, id: EditorId, line: Str) {
  tasks.cancel_when(
    () => {
      connection.send(line)
      connection.flush()
    },
    () => {
      _ = tasks.sleep(line_write_time)
      _ = broker.has_news(id).wait_until(forever, () => must_leave(id))
    },
  )
}
