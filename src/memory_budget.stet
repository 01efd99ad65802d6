// Keeps the broker within its limit on memory, by having editors who have a backlog give way.
import shared_state
import tasks
import server/config
import ./broker { Shared }

// About what a connection holds in buffers while it reads a filter, or its writes are blocked.
const buffer_memory = 64 << 10

// The editors who are furthest behind give way, until there's room for `bytes` more or nobody has a
// backlog. Nothing is refused even then, since the limit on connections bounds all that's left.
pub fn make_room(bytes: Size) {
  claim before broker.Broker.give_way(_, _) { last has_memory_for returned false }

  while not has_memory_for(bytes) {
    if shared_state.change(Shared, (state, tx) => state.give_way(edit tx)) is none { return }
    _ = tasks.yield_now()
  }
}

// The library counts only the shared state, so this leaves room for every connection's buffers.
fn has_memory_for(bytes: Size) -> Bool {
  connection_count = shared_state.read(Shared, state => state.connection_count)
  config.has_memory_for_growth(bytes + connection_count * buffer_memory)
}
