// The state that all connections share. A change runs on a draft, so one that fails or panics
// leaves the state as it was.
import shared_state { SharedState, Table, Tx, Visitor }
import tasks
import ./bloom { Filter, Fingerprint }
import ./node { EditorId }
import ./tree { Tree }

const max_editors = 10_000
const max_outbox_size = 1000
const ruling_queued = tasks.Notify.new()

pub shared port Shared = SharedState<Broker>

pub data Ruling { number: Int, text: Text }

// The rulings that an editor has yet to be sent, oldest first.
pub type Outbox = List<Frozen<Ruling>>

// A full outbox ends a subscription. The editor is sent all that it holds and then told, so there's
// never a gap in what they get.
pub fn is_full(outbox: Outbox) -> Bool { outbox.size >= max_outbox_size }

// An editor is known by their connection's id. Their name is only a label for reports.
data Editor { name: Text, filter: Filter, outbox: Outbox }

pub type Broker {
  editors: Table<EditorId, Editor> = Table(),
  tree: Tree = Tree(),
  capacity: Size = max_editors,
  last_id: EditorId = 0,
  ruling_count: Int = 0,
}
  // The tree gives the same answer as asking each subscriber's own filter.
  claim every id: EditorId {
    every forms: List<Fingerprint> {
      @tree.deliveries(id, forms) == Int(is_concerned(@editors, id, forms))
    }
  }

spec fn is_concerned(editors: Table<EditorId, Editor>, id: EditorId, forms: [Fingerprint]) -> Bool {
  editors.get(id) is some(editor) and editor.filter.contains_any(forms)
}

fn Broker.visit_tables(edit self, edit visitor: Visitor) { @editors.visit(edit visitor) }

pub fn new() -> SharedState<Broker> { shared_state.new(Broker {}, Broker.visit_tables) }

pub fn Broker.new_id(edit self) -> EditorId {
  @last_id += 1
  @last_id
}

pub data TooManyEditors {}

// An editor who has already subscribed replaces their filter, and keeps their outbox.
pub fn Broker.subscribe(edit self, id: EditorId, name: Str, filter: Filter) {
  if @editors.size() >= @capacity and not @editors.has(id) { fail TooManyEditors {} }
  @editors.put(id, Editor { name, filter, outbox: @outbox(id) })
  @tree.put(id, filter)
}

// Returns the rulings that the editor is still owed.
pub fn Broker.unsubscribe(edit self, id: EditorId) -> Outbox {
  owed = @outbox(id)
  @editors.remove(id)
  @tree.remove(id)
  owed
}

pub data Receipt { number: Int, recipient_count: Size }

pub fn Broker.publish(edit self, edit tx: Tx, text: Str, forms: [Fingerprint]) -> Receipt {
  @ruling_count += 1
  ruling = Frozen.of(Ruling { number: @ruling_count, text })
  recipients = @tree.search(forms).filter(id => not is_full(@editors.at(id).outbox))
  for id in recipients {
    @editors.at_to_edit(id).outbox.push(ruling)
    tx.wake_all(outbox_changed(id))
  }

  Receipt { number: @ruling_count, recipient_count: recipients.size }
}

pub fn outbox_changed(id: EditorId) -> tasks.Notify { ruling_queued.derive(id) }

fn Broker.outbox(self, id: EditorId) -> Outbox { @editors.get(id)?.outbox else [] }

pub fn Broker.has_rulings_for(self, id: EditorId) -> Bool {
  @editors.get(id) is some(editor) and not editor.outbox.is_empty()
}

pub fn Broker.take_outbox(edit self, id: EditorId) -> Outbox {
  edit editor = @editors.get_to_edit(id) else return []
  if is_full(editor.outbox) { return @unsubscribe(id) }
  replace(edit editor.outbox, [])
}

pub data Overfull { name: Text, percent_full: Int }

// The fullest filter comes first.
pub data Report { editor_count: Size, overfull: List<Overfull> }

pub fn Broker.report(self) -> Report {
  var overfull = List<Overfull>()
  @editors.each((_, editor) => {
    if editor.filter.is_overfull() {
      overfull.push(Overfull { name: editor.name, percent_full: editor.filter.percent_full() })
    }
  })

  overfull.sort_by(entry => (-entry.percent_full, entry.name[..]))
  Report { editor_count: @editors.size(), overfull }
}
