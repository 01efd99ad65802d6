// The state that all connections share. A change runs on a draft, so one that fails or panics
// leaves the state as it was.
import shared_state { SharedState, Table, Tx, Visitor }
import tasks
import ./bloom { Filter, Fingerprint }
import ./chain { Chain }
import ./node { EditorId }
import ./tree { Tree }

const max_editors = 10_000
const max_outbox_size = 1000
const ruling_queued = tasks.Notify.new()

pub shared port Shared = SharedState<Broker>

pub data Ruling { number: Int, text: Text }

// The rulings that an editor has yet to be sent, oldest first.
pub type Outbox = List<Frozen<Ruling>>

// A full outbox ends a subscription. The editor is sent all that it holds and then told, so there's
// never a gap in what they get.
pub fn is_full(outbox: Outbox) -> Bool {
  claim result == (outbox.size >= 1000)

  outbox.size >= max_outbox_size
}

// An editor is known by their connection's id. Their name is only a label for reports.
// A ruling copies the row of each editor that it's for, so nothing in a row may be slow to copy.
data Editor { name: Text, filter: Filter, outbox: Chain<Frozen<Ruling>> }
type Editors = Table<EditorId, Editor>

pub type Broker {
  editors: Editors = Table(),
  tree: Tree = Tree(),
  capacity: Size = max_editors,
  last_id: EditorId = 0,
  ruling_count: Int = 0,
}
  // The tree gives the same answer as asking each subscriber's own filter.
  claim every id: EditorId {
    every forms: List<Fingerprint> {
      @tree.deliveries(id, forms) == Int(is_concerned(@editors, id, forms))
    }
  }
  // No editor is owed a ruling twice, or out of order, or more than 1,000 of them.
  claim every id: EditorId {
    if @editors.get(id) is some(editor) { is_in_order(editor.outbox.items(), @ruling_count) }
  }
  // Only a ruling uses up a number, and no connection's id is given out again.
  claim every method except [publish] { @ruling_count == old @ruling_count }
  claim every method { @last_id >= old @last_id }

spec fn is_in_order(outbox: [Frozen<Ruling>], last_number: Int) -> Bool {
  outbox.size <= 1000
    and (every ruling in outbox { ruling.number <= last_number })
    and every i in 1..outbox.size { outbox[i - 1].number < outbox[i].number }
}

spec fn is_concerned(editors: Editors, id: EditorId, forms: [Fingerprint]) -> Bool {
  editors.get(id) is some(editor) and editor.filter.contains_any(forms)
}

spec fn are_others_unchanged(before: Editors, after: Editors, id: EditorId) -> Bool {
  every other: EditorId {
    other == id or identical(after.get(other), before.get(other))
  }
}

fn Broker.visit_tables(edit self, edit visitor: Visitor) { @editors.visit(edit visitor) }

pub fn new() -> SharedState<Broker> { shared_state.new(Broker {}, Broker.visit_tables) }

pub fn Broker.new_id(edit self) -> EditorId {
  claim result == @last_id and result > old @last_id
  claim identical(@editors, old @editors)

  @last_id += 1
  @last_id
}

pub fn Broker.editor_count(self) -> Size { @editors.size() }

pub data TooManyEditors {}

// An editor who has already subscribed replaces their filter, and keeps their outbox.
pub fn Broker.subscribe(edit self, id: EditorId, name: Str, filter: Filter) {
  claim fails == (old @editors.size() >= @capacity and not (old @editors).has(id))
  claim if succeeds {
    @editors.get(id) is some(editor) and identical(editor.filter, filter)
  }

  claim @outbox(id) == (old self).outbox(id)
  claim are_others_unchanged(old @editors, @editors, id)

  if @editors.size() >= @capacity and not @editors.has(id) { fail TooManyEditors {} }
  @editors.put(id, Editor { name, filter, outbox: @editors.get(id)?.outbox else Chain() })
  @tree.put(id, filter)
}

// Returns the rulings that the editor is still owed.
pub fn Broker.unsubscribe(edit self, id: EditorId) -> Outbox {
  claim result == (old self).outbox(id) and not @editors.has(id)
  claim are_others_unchanged(old @editors, @editors, id)

  owed = @outbox(id)
  @editors.remove(id)
  @tree.remove(id)
  owed
}

pub data Receipt { number: Int, recipient_count: Size }

pub fn Broker.publish(edit self, edit tx: Tx, text: Str, forms: [Fingerprint]) -> Receipt {
  // Each editor whose filter contains a form gets the ruling once, after those that they're owed.
  // Nobody else gets it.
  claim every id: EditorId {
    if is_recipient(old @editors, id, forms) {
      has_gained(old @editors, @editors, id, Ruling { number: result.number, text })
    } else {
      identical(@editors.get(id), (old @editors).get(id))
    }
  }

  // The ruling takes the next number, and the receipt counts just the editors who were given it.
  claim result.number == old @ruling_count + 1 and @ruling_count == result.number
  claim any ids: List<EditorId> {
    ids.size == result.recipient_count and every id: EditorId {
      ids.count_of(id) == Int(is_recipient(old @editors, id, forms))
    }
  }

  @ruling_count += 1
  ruling = Frozen.of(Ruling { number: @ruling_count, text })
  recipients = @tree.search(forms).filter(id => has_room(@editors, id))
  prove every id: EditorId {
    recipients.count_of(id) == Int(is_recipient(@editors, id, forms))
  }

  for at, id in recipients {
    invariant every other: EditorId {
      if recipients[..at].has(other) {
        has_gained(old @editors, @editors, other, ruling)
      } else {
        identical(@editors.get(other), (old @editors).get(other))
      }
    }

    prove not recipients[..at].has(id)
    @editors.at_to_edit(id).outbox.push(ruling)
    tx.wake_all(outbox_changed(id))
  }

  Receipt { number: @ruling_count, recipient_count: recipients.size }
}

spec fn is_recipient(editors: Editors, id: EditorId, forms: [Fingerprint]) -> Bool {
  is_concerned(editors, id, forms) and editors.get(id) is some(editor) and editor.outbox.size < 1000
}

fn has_room(editors: Editors, id: EditorId) -> Bool {
  editors.get(id) is some(editor) and editor.outbox.size < max_outbox_size
}

spec fn has_gained(before: Editors, after: Editors, id: EditorId, ruling: Ruling) -> Bool {
  before.get(id) is some(was)
    and after.get(id) is some(now)
    and identical(now.filter, was.filter)
    and now.outbox.items() == was.outbox.items() + [Frozen.of(ruling)]
}

pub fn outbox_changed(id: EditorId) -> tasks.Notify { ruling_queued.derive(id) }

fn Broker.outbox(self, id: EditorId) -> Outbox {
  claim if @editors.get(id) is some(editor) {
    result == editor.outbox.items()
  } else {
    result.is_empty()
  }

  if @editors.get(id) is some(editor) { editor.outbox.to_list() } else { [] }
}

pub fn Broker.has_rulings_for(self, id: EditorId) -> Bool {
  claim result == (@outbox(id).size > 0)

  @editors.get(id) is some(editor) and editor.outbox.size > 0
}

pub fn Broker.take_outbox(edit self, id: EditorId) -> Outbox {
  claim result == (old self).outbox(id) and @outbox(id).is_empty()
  claim every forms: List<Fingerprint> {
    is_concerned(@editors, id, forms)
      == (is_concerned(old @editors, id, forms) and not is_full(result))
  }

  claim are_others_unchanged(old @editors, @editors, id)

  edit editor = @editors.get_to_edit(id) else return []
  taken = replace(edit editor.outbox, Chain()).to_list()
  if is_full(taken) { _ = @unsubscribe(id) }
  taken
}

pub data Overfull { name: Text, percent_full: Int }

// The fullest filter comes first.
pub data Report { editor_count: Size, overfull: List<Overfull> }

pub fn Broker.report(self) -> Report {
  var overfull = List<Overfull>()
  @editors.each((_, editor) => {
    if editor.filter.is_overfull() {
      overfull.push(Overfull { name: editor.name, percent_full: editor.filter.percent_full() })
    }
  })

  overfull.sort_by(entry => (-entry.percent_full, entry.name[..]))
  Report { editor_count: @editors.size(), overfull }
}
