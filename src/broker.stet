// The state that all connections share. A change runs on a draft, so one that fails or panics
// leaves the state as it was.
import shared_state { SharedState, Table, Visitor }
import ./bloom { Filter }

pub shared port Shared = SharedState<Broker>

// An editor is known by their connection's id. Their name is only a label for reports.
pub type EditorId = Int

data Editor { name: Text, filter: Filter }

pub type Broker { editors: Table<EditorId, Editor> = Table(), last_id: EditorId = 0 }

fn Broker.visit_tables(edit self, edit visitor: Visitor) { @editors.visit(edit visitor) }

pub fn new() -> SharedState<Broker> { shared_state.new(Broker {}, Broker.visit_tables) }

pub fn Broker.new_id(edit self) -> EditorId {
  @last_id += 1
  @last_id
}

// An editor who has already subscribed replaces their filter.
pub fn Broker.subscribe(edit self, id: EditorId, name: Str, filter: Filter) {
  @editors.put(id, Editor { name, filter })
}

pub fn Broker.unsubscribe(edit self, id: EditorId) { @editors.remove(id) }
