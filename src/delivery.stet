// Sends an editor the entries that are waiting in their outbox.
import shared_state
import server/listener
import ./broker { Shared, current_sheet }
import ./entry { Entry }
import ./node { EditorId }
import ./number_set { NumberSet }
import ./protocol { Refusal }

// Sends the entries that are waiting now. Later ones are left, so that a command gets its turn.
// Each stays in the outbox until its own turn comes, so a blocked write holds only one.
pub fn send_entries(edit connection: listener.Connection, id: EditorId, edit heard: NumberSet) {
  // Each entry that's taken from this editor's outbox is written before the next is taken, once,
  // with its own number and text. Nothing else is written.
  claim before take_entry(asked) {
    asked == id and take_entry.calls.size == listener.Connection.send.calls.size
  }

  claim before listener.Connection.send(_, line) {
    take_entry.calls.size == listener.Connection.send.calls.size + 1
      and last take_entry returned some(entry)
      and line == entry.line()
  }

  // All that were waiting are written, unless the outbox turns out to be empty.
  claim if succeeds {
    (last take_entry returned none)
      or (take_entry.calls.size == listener.Connection.send.calls.size
        and any waiting_count(asked) returned count {
          asked == id and count == take_entry.calls.size
        })
  }

  // What's written is remembered, so that no catch-up repeats it.
  claim every number: Int {
    if (old heard).has(number) { heard.has(number) }
  }

  claim if succeeds {
    every take_entry(_) returned taken {
      if taken is some(entry) { heard.has(entry.number) }
    }
  }

  claim every number: Int {
    if heard.has(number) and not (old heard).has(number) {
      any take_entry(_) returned taken { taken is some(entry) and entry.number == number }
    }
  }

  // If a write fails the connection is reset, since a later entry would leave a hole.
  claim if succeeds { listener.Connection.flush returned _ } else { fails :aborted }

  for sent_count in 0..waiting_count(id) {
    invariant take_entry.calls.size == sent_count == listener.Connection.send.calls.size

    entry = take_entry(id) else break
    connection.send(entry.line()) catch _ { fail listener.EndReason.aborted }
    heard.add(entry.number)
  }

  connection.flush()
  connection.mark_idle()
}

// Returns the sheet's last number, once the editor has been sent all that they're owed up to it.
// Returns none if they may have missed some of that. They're then behind, and will be told so.
pub fn bring_up_to_date(
  edit connection: listener.Connection,
  id: EditorId,
  edit heard: NumberSet,
) -> Size? {
  // The number is the sheet's, from after the editor asked. It's only given if they hadn't fallen
  // behind by then, all that was waiting then has been sent, and they didn't give way meanwhile.
  claim before is_behind(asked) { asked == id and current_sheet returned _ }
  claim before send_entries(_, asked, _) { asked == id and last is_behind returned false }
  claim before current_sheet() { is_behind never called }
  claim if succeeds and result is some(number) {
    send_entries returned _ and any current_sheet() returned sheet { sheet.end.number == number }
  }

  claim if succeeds {
    after send_entries(_, _, _) returned _ {
      any is_subscribed(asked) returned answer { asked == id and answer == (result is not none) }
    }
  }

  // An editor who is subscribed, and isn't behind, gets a number unless the connection breaks.
  claim before is_subscribed(asked) { asked == id }
  claim if succeeds and result is none { is_behind returned true or send_entries returned _ }
  claim if fails { send_entries failed _ or is_subscribed returned false }

  // Asking takes from this editor's outbox, and changes nothing else.
  claim never uses shared_state.change except [take_entry]
  claim never uses files

  claim if send_entries failed _ { fails :aborted }

  // The number is read first, since more entries may be made while a write is blocked.
  number = current_sheet().end.number
  if is_behind(id) { return none }
  if not is_subscribed(id) { fail Refusal.not_subscribed }
  send_entries(edit connection, id, edit heard)

  // An editor who gave way meanwhile lost what was still waiting.
  if is_subscribed(id) { number } else { none }
}

pub fn waiting_count(id: EditorId) -> Size {
  claim any broker.Broker.waiting_count(_, asked) returned count { asked == id and count == result }

  shared_state.read(Shared, state => state.waiting_count(id))
}

pub fn is_subscribed(id: EditorId) -> Bool {
  claim any broker.Broker.is_subscribed(_, asked) returned answer {
    asked == id and answer == result
  }

  shared_state.read(Shared, state => state.is_subscribed(id))
}

pub fn is_behind(id: EditorId) -> Bool {
  claim any broker.Broker.is_behind(_, asked) returned answer { asked == id and answer == result }

  shared_state.read(Shared, state => state.is_behind(id))
}

fn take_entry(id: EditorId) -> Frozen<Entry>? {
  claim any broker.Broker.take_entry(_, asked) returned taken {
    asked == id and identical(taken, result)
  }

  shared_state.change(Shared, (state, _) => state.take_entry(id))
}
