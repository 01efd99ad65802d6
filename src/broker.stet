// The state that all connections share. A change runs on a draft, so one that fails or panics
// leaves the state as it was.
import shared_state { KeyQueue, SharedState, Table, Tx, Visitor }
import tasks
import ./bloom { Filter, Fingerprint }
import ./chain { Chain }
import ./entry { Entry }
import ./node { EditorId }
import ./sheet { Sheet }
import ./tree { Tree }

const max_editors = 10_000
const max_outbox_size = 1000

// Neither editors nor evictable connections may take these, which are left for publishers.
const spare_connections = 8

// Evictable connections leave this many free, even once publishers have taken the spare ones.
const min_free_connections = 4

// An editor who is reading may have a few entries waiting, until their connection's turn comes.
const min_backlog_to_give_way = 16

const news_for_connection = tasks.Notify.new()
const editor_behind = tasks.Notify.new()

pub shared port Shared = SharedState<Broker>

// An editor is known by their connection's id. Their name is only a label for reports.
data Editor { name: Text, filter: Filter }
type Editors = Table<EditorId, Editor>

// The entries that an editor has yet to be sent. One who is behind gets no more, so there's never a
// gap in what they get. They're sent what's here, and then told.
// An entry copies the outbox of each editor that it's for, so nothing in one may be slow to copy.
data Outbox { entries: Chain<Frozen<Entry>> = Chain(), is_behind: Bool = false }

// To have an outbox is to hold a place. It outlasts its subscription, until the connection ends.
type Outboxes = Table<EditorId, Outbox>

pub type Broker {
  editors: Editors = Table(),
  outboxes: Outboxes = Table(),
  tree: Tree = Tree(),
  capacity: Size = max_editors,
  max_connections: Int = max_editors + spare_connections,
  evictable: KeyQueue<EditorId> = KeyQueue(),  // See eviction.stet. The earliest is first.
  pub readonly connection_count: Int = 0,
  last_id: EditorId = 0,
  pub readonly sheet: Sheet = Sheet(),
}
  // The tree gives the same answer as asking each subscriber's own filter.
  claim every id: EditorId {
    every forms: List<Fingerprint> {
      @tree.deliveries(id, forms) == Int(is_concerned(@editors, id, forms))
    }
  }
  claim every id: EditorId {
    if @editors.has(id) { @outboxes.has(id) }
  }
  // Editors hold no more connections than there are places, counting those who are being seen off.
  claim @outboxes.size() <= @capacity
  // An editor who has a place is never among those who may have to leave.
  claim every id: EditorId {
    if @evictable.has(id) { not @outboxes.has(id) }
  }
  // No editor is owed an entry twice, or out of order, or more than 1,000 of them.
  claim every id: EditorId {
    if @outboxes.get(id) is some(outbox) {
      is_in_order(outbox.entries.items(), @sheet.end.number)
        and (outbox.entries.size < 1000 or outbox.is_behind)
    }
  }
  // There's never a hole in what an editor gets. One who loses a waiting entry is behind, and one
  // who is behind stays so, and gets no later entry.
  claim every method except [take_entry, disconnect] {
    every id: EditorId {
      @is_behind(id) or waiting(@outboxes, id).starts_with(waiting(old @outboxes, id))
    }
  }
  claim every method except [disconnect] {
    every id: EditorId {
      if (old self).is_behind(id) {
        @is_behind(id) and waiting(old @outboxes, id).ends_with(waiting(@outboxes, id))
      }
    }
  }
  // One who is still subscribed has lost none.
  claim every method except [take_entry] {
    every id: EditorId {
      if @is_subscribed(id) {
        waiting(@outboxes, id).starts_with(waiting(old @outboxes, id))
      }
    }
  }
  // An editor keeps their place until they disconnect, and the number of places never changes.
  claim every method except [disconnect] {
    every id: EditorId {
      if (old @outboxes).has(id) { @outboxes.has(id) }
    }
  }
  claim every method { @capacity == old @capacity }
  // Only a new entry changes the sheet, and no connection's id is given out again.
  claim every method except [publish] { identical(@sheet, old @sheet) }
  claim every method { @last_id >= old @last_id }

spec fn is_in_order(outbox: [Frozen<Entry>], last_number: Int) -> Bool {
  outbox.size <= 1000
    and (every entry in outbox { entry.number <= last_number })
    and every i in 1..outbox.size { outbox[i - 1].number < outbox[i].number }
}

spec fn is_concerned(editors: Editors, id: EditorId, forms: [Fingerprint]) -> Bool {
  editors.get(id) is some(editor) and editor.filter.contains_any(forms)
}

spec fn are_others_unchanged(before: Broker, after: Broker, id: EditorId) -> Bool {
  every other: EditorId {
    other == id
      or (identical(after.editors.get(other), before.editors.get(other))
        and identical(after.outboxes.get(other), before.outboxes.get(other)))
  }
}

spec fn waiting(outboxes: Outboxes, id: EditorId) -> [Frozen<Entry>] {
  if outboxes.get(id) is some(outbox) { outbox.entries.items() } else { [] }
}

fn Broker.visit_tables(edit self, edit visitor: Visitor) {
  @editors.visit(edit visitor)
  @outboxes.visit(edit visitor)
  @evictable.visit(edit visitor)
}

pub fn new(max_connections: Int, take sheet: Sheet) -> SharedState<Broker> {
  broker = Broker { capacity: place_count(max_connections), max_connections, sheet }
  shared_state.new(broker, Broker.visit_tables)
}

pub fn current_sheet() -> Sheet { shared_state.read(Shared, state => state.sheet) }

fn place_count(max_connections: Int) -> Size {
  claim result == 0 or result + 8 <= max_connections
  claim result <= 10_000 and (result == 10_000 or result + 8 >= max_connections)

  (max_connections - spare_connections).clamp(0, max_editors)
}

pub fn Broker.connect(edit self, edit tx: Tx) -> EditorId {
  claim result == @last_id and result > old @last_id
  claim identical(@editors, old @editors) and identical(@outboxes, old @outboxes)

  @connection_count += 1
  @last_id += 1
  @wake_next_to_leave(edit tx)
  @last_id
}

// It's for a connection with no login, and does nothing to one that has a place. Returns false if
// there's no memory to list the connection, so that it can't stay.
pub fn Broker.add_evictable(edit self, edit tx: Tx, id: EditorId, has_memory: Bool) -> Bool {
  if @outboxes.has(id) or @evictable.has(id) { return true }
  if not has_memory { return false }
  @evictable.push_back(id)
  @wake_next_to_leave(edit tx)
  true
}

pub fn Broker.remove_evictable(edit self, edit tx: Tx, id: EditorId) {
  @evictable.remove(id)
  @wake_next_to_leave(edit tx)
}

// The listener turns a newcomer away before we hear of them, so room has to be made beforehand.
fn Broker.is_crowded(self) -> Bool {
  @outboxes.size() + @evictable.size() + spare_connections > @max_connections
    or @connection_count + min_free_connections > @max_connections
}

// Evictable connections leave one at a time, until there's room.
pub fn Broker.must_leave(self, id: EditorId) -> Bool { @evictable.first() == id and @is_crowded() }

fn Broker.wake_next_to_leave(self, edit tx: Tx) {
  if @is_crowded() and @evictable.first() is some(id) { tx.wake_all(has_news(id)) }
}

pub data TooManyEditors {}

// An editor who has already subscribed replaces their filter, and keeps their outbox.
pub fn Broker.subscribe(edit self, edit tx: Tx, id: EditorId, name: Str, filter: Filter) {
  claim fails == (old @outboxes.size() >= @capacity and not (old @outboxes).has(id))
  claim if succeeds {
    @editors.get(id) is some(editor) and identical(editor.filter, filter)
  }

  claim waiting(@outboxes, id) == waiting(old @outboxes, id)
  claim @is_behind(id) == (old self).is_behind(id)
  claim are_others_unchanged(old self, self, id)

  if not @outboxes.has(id) {
    if @outboxes.size() >= @capacity { fail TooManyEditors {} }
    @evictable.remove(id)
    @outboxes.put(id, Outbox {})
  }

  @editors.put(id, Editor { name, filter })
  @tree.put(id, filter)
  @wake_next_to_leave(edit tx)
}

// The editor is still owed what's in their outbox.
pub fn Broker.unsubscribe(edit self, id: EditorId) {
  claim not @editors.has(id) and identical(@outboxes, old @outboxes)
  claim are_others_unchanged(old self, self, id)

  @editors.remove(id)
  @tree.remove(id)
}

pub fn Broker.disconnect(edit self, edit tx: Tx, id: EditorId) {
  claim not @editors.has(id) and not @outboxes.has(id)
  claim are_others_unchanged(old self, self, id)

  @unsubscribe(id)
  @outboxes.remove(id)
  @connection_count -= 1
  @remove_evictable(edit tx, id)
}

pub data Receipt { number: Int, recipient_count: Size }

// The entry has to be on the disk already.
pub fn Broker.publish(edit self, edit tx: Tx, entry: Entry, forms: [Fingerprint]) -> Receipt {
  // Each editor whose filter contains a form gets the entry once, after those that they're owed.
  // Nobody else gets it.
  claim every id: EditorId {
    if is_recipient(old @editors, old @outboxes, id, forms) {
      has_gained(old @outboxes, @outboxes, id, entry)
    } else {
      identical(@outboxes.get(id), (old @outboxes).get(id))
    }
  }

  claim identical(@editors, old @editors)

  // The entry takes the next number, and the receipt counts just the editors who were given it.
  claim result.number == old @sheet.end.number + 1 and @sheet.end.number == result.number
  claim result.number == entry.number
  claim every number: Int {
    if number != entry.number {
      @sheet.is_standing(number)
        == ((old @sheet).is_standing(number) and entry.withdraws != some(number))
    }
  }

  claim @sheet.is_standing(entry.number) == (entry.withdraws is none)
  claim any ids: List<EditorId> {
    ids.size == result.recipient_count and every id: EditorId {
      ids.count_of(id) == Int(is_recipient(old @editors, old @outboxes, id, forms))
    }
  }

  recipients = @tree.search(forms).filter(id => not @is_behind(id))
  prove every id: EditorId {
    recipients.count_of(id) == Int(is_recipient(@editors, @outboxes, id, forms))
  }

  @sheet.add(entry)
  queued = Frozen.of(entry)
  for at, id in recipients {
    invariant every other: EditorId {
      if recipients[..at].has(other) {
        has_gained(old @outboxes, @outboxes, other, entry)
      } else {
        identical(@outboxes.get(other), (old @outboxes).get(other))
      }
    }

    prove not recipients[..at].has(id)
    edit outbox = @outboxes.at_to_edit(id)
    outbox.entries.push(queued)
    outbox.is_behind = outbox.entries.size >= max_outbox_size
    tx.wake_all(has_news(id))
    if outbox.is_behind { tx.wake_all(fell_behind(id)) }
  }

  Receipt { number: entry.number, recipient_count: recipients.size }
}

spec fn is_recipient(
  editors: Editors,
  outboxes: Outboxes,
  id: EditorId,
  forms: [Fingerprint],
) -> Bool {
  is_concerned(editors, id, forms) and outboxes.get(id) is some(outbox) and not outbox.is_behind
}

// The 1,000th waiting entry, and no earlier one, puts an editor behind.
spec fn has_gained(before: Outboxes, after: Outboxes, id: EditorId, entry: Entry) -> Bool {
  before.get(id) is some(was)
    and after.get(id) is some(now)
    and now.entries.items() == was.entries.items() + [Frozen.of(entry)]
    and now.is_behind == (now.entries.size >= 1000)
}

// It's woken when the connection has entries waiting, has given way, or must leave.
pub fn has_news(id: EditorId) -> tasks.Notify { news_for_connection.derive(id) }

pub fn fell_behind(id: EditorId) -> tasks.Notify { editor_behind.derive(id) }

pub fn Broker.waiting_count(self, id: EditorId) -> Size {
  claim result == waiting(@outboxes, id).size

  if @outboxes.get(id) is some(outbox) { outbox.entries.size } else { 0 }
}

pub fn Broker.is_subscribed(self, id: EditorId) -> Bool { @editors.has(id) }

pub fn Broker.is_behind(self, id: EditorId) -> Bool {
  @outboxes.get(id) is some(outbox) and outbox.is_behind
}

pub fn Broker.take_entry(edit self, id: EditorId) -> Frozen<Entry>? {
  claim if result is some(entry) {
    waiting(old @outboxes, id) == [entry] + waiting(@outboxes, id)
  } else {
    waiting(old @outboxes, id).is_empty() and waiting(@outboxes, id).is_empty()
  }

  claim @is_behind(id) == (old self).is_behind(id) and identical(@editors, old @editors)
  claim are_others_unchanged(old self, self, id)

  edit outbox = @outboxes.get_to_edit(id) else return none
  outbox.entries.pop()
}

// Ends the subscription of the editor who has the most entries waiting, and drops those entries.
// Returns none if nobody has enough to give way.
pub fn Broker.give_way(edit self, edit tx: Tx) -> EditorId? {
  claim if result is some(id) {
    waiting(old @outboxes, id).size >= 16
      and (every other: EditorId {
        waiting(old @outboxes, other).size <= waiting(old @outboxes, id).size
      })
      and not @editors.has(id)
      and @is_behind(id)
      and waiting(@outboxes, id).is_empty()
      and are_others_unchanged(old self, self, id)
  } else {
    identical(self, old self) and every id: EditorId { waiting(@outboxes, id).size < 16 }
  }

  ids = @outboxes.keys_where((_, outbox) => outbox.entries.size >= min_backlog_to_give_way)
  prove every id: EditorId {
    if waiting(@outboxes, id).size >= 16 { ids.has(id) }
  }

  id = try ids.max_by(id => @waiting_count(id))
  @unsubscribe(id)
  @outboxes.at_to_edit(id) = Outbox { is_behind: true }
  tx.wake_all(has_news(id))
  tx.wake_all(fell_behind(id))
  id
}

pub data Overfull { name: Text, percent_full: Int }

// The fullest filter comes first.
pub data Report { editor_count: Size, overfull: List<Overfull> }

pub fn Broker.report(self) -> Report {
  var overfull = List<Overfull>()
  @editors.each((_, editor) => {
    if editor.filter.is_overfull() {
      overfull.push(Overfull { name: editor.name, percent_full: editor.filter.percent_full() })
    }
  })

  overfull.sort_by(editor => (-editor.percent_full, editor.name[..]))
  Report { editor_count: @editors.size(), overfull }
}
