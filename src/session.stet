// Handles one connection: it answers each command, and sends the rulings that are queued for it. No
// other task writes to its socket, so a slow client delays only itself.
import net
import shared_state
import tasks
import server/auth_throttle
import server/config
import server/listener
import ./bloom
import ./broker { Outbox, Shared }
import ./forms
import ./node { EditorId }
import ./protocol { Command, PublisherCommand, Refusal }

pub const options: listener.Options = listener.Options {
  read_timeout: 60s,
  shutdown_timeout: 25s,  // A full broker takes a few seconds to see all of its editors off.
  files_per_connection: 0,
  memory_per_connection: 128 << 10,
  limits: tasks.Limits { cpu: :per_slice(10s), memory: 32 << 20 },
}

// About what a connection holds in buffers while its writes are blocked.
const memory_per_stalled_editor = 64 << 10

// However the connection ends, its subscription ends with it.
unique type Session { id: EditorId, publisher: Text? = none } cleanup leave(id)

fn leave(id: EditorId) -> Outbox {
  claim any broker.Broker.unsubscribe(_, asked) returned owed {
    asked == id and identical(owed, result)
  }

  shared_state.change(Shared, (state, _) => state.unsubscribe(id))
}

fn take_rulings(id: EditorId) -> Outbox {
  claim any broker.Broker.take_outbox(_, asked) returned taken {
    asked == id and identical(taken, result)
  }

  shared_state.change(Shared, (state, _) => state.take_outbox(id))
}

pub fn handle_connection(edit connection: listener.Connection, publishers: config.Tokens) {
  // Only a connection that has shown a publisher's token can rule, or see the report.
  claim before run_for_publisher(_) { auth_throttle.verify_token_text returned :valid(_) }
  claim never uses broker.Broker.publish except [run_for_publisher]
  claim never uses broker.Broker.report except [run_for_publisher]

  // Unless the connection broke, the editor is sent the rulings that they were owed as they left.
  claim if not (fails :aborted) {
    any leave(id) returned owed {
      broker.Broker.new_id returned id
        and any send_rulings(_, sent) returned _ { identical(sent, owed) }
    } or send_rulings failed _
  }

  // An editor whose outbox filled may have missed rulings, and is told so however they leave.
  claim after send_rulings(_, sent) returned _ { is_told_if_behind(sent) }

  var session = Session { id: shared_state.change(Shared, (state, _) => state.new_id()) }
  var interruption: listener.EndReason? = none
  session.converse(edit connection, publishers) catch reason {
    if reason is :aborted { fail reason }
    interruption = reason
  }

  owed = leave(session.id)
  send_rulings(edit connection, owed)
  if broker.is_full(owed) { return connection.send("bye behind\n") }
  if interruption is some(reason) { fail reason }
}

// A write only fails if the connection has broken.
spec fn is_told_if_behind(sent: Outbox) -> Bool {
  sent.size < 1000
    or listener.Connection.send failed _
    or any listener.Connection.send(_, line) returned _ { line == "bye behind\n" }
}

fn send_rulings(edit connection: listener.Connection, rulings: Outbox) {
  // Each ruling is written once, in order, with its own number and text.
  claim before listener.Connection.send(_, line) {
    rulings.get(listener.Connection.send.calls.size) is some(ruling)
      and line == "ruling {ruling.number} {ruling.text}\n"
  }

  claim if succeeds { listener.Connection.send.calls.size == rulings.size }
  claim if succeeds { listener.Connection.flush returned _ }

  for ruling in rulings { connection.send("ruling {ruling.number} {ruling.text}\n") }

  connection.flush()
  connection.mark_idle()
}

fn Session.converse(edit self, edit connection: listener.Connection, publishers: config.Tokens) {
  // Whatever is taken from this editor's outbox is sent, once, and nothing else is.
  claim before take_rulings(id) {
    id == old @id and take_rulings.calls.size == send_rulings.calls.size
  }

  claim before send_rulings(_, rulings) {
    last take_rulings returned taken and identical(taken, rulings)
  }

  claim take_rulings.calls.size == send_rulings.calls.size
  claim after send_rulings(_, sent) returned _ { is_told_if_behind(sent) }

  loop {
    outbox = take_rulings(@id)
    send_rulings(edit connection, outbox)
    if broker.is_full(outbox) { return connection.send("bye behind\n") }

    line = connection.read_line_or(
      protocol.max_line_size,
      broker.outbox_changed(@id),
      () => shared_state.read(Shared, state => state.has_rulings_for(@id)),
    ) else continue

    reply = @run(protocol.parse(line), edit connection, publishers) catch refusal {
      connection.send("error {refusal.name} {refusal.advice}\n")
      if refusal.closes { return }
      continue
    }

    connection.send(reply)
  }
}

// Returns the reply. A client that has subscribed or logged in may be silent for as long as it
// likes.
fn Session.run(
  edit self,
  command: Command,
  edit connection: listener.Connection,
  publishers: config.Tokens,
) -> Text {
  claim before broker.Broker.subscribe(_, id, _, filter) {
    id == old @id and command is :subscribe(_, given) and identical(filter, given)
  }

  claim if succeeds and command is :subscribe(_, _) { broker.Broker.subscribe returned _ }
  claim if succeeds and command is :subscribe(_, filter) {
    result
      == if filter.is_overfull() {
        "subscribed overfull {filter.percent_full()}%\n"
      } else {
        "subscribed\n"
      }
  }

  match command {
    :subscribe(name, filter) => {
      if not has_memory_to_spare() { fail Refusal.full }
      shared_state.change(Shared, (state, _) => state.subscribe(@id, name, filter)) catch _ {
        fail Refusal.full
      }

      connection.idle_timeout = forever
      if filter.is_overfull() {
        "subscribed overfull {filter.percent_full()}%\n"
      } else {
        "subscribed\n"
      }
    }
    :login(token) => {
      name = token_owner(connection.socket, token, publishers)
      @publisher = name
      connection.idle_timeout = forever
      "welcome {name}\n"
    }
    :publisher(request) => {
      if @publisher is none { fail Refusal.not_logged_in }
      run_for_publisher(request)
    }
  }
}

// The library counts only the shared state, so this leaves room for every editor to stall.
fn has_memory_to_spare() -> Bool {
  editor_count = shared_state.read(Shared, state => state.editor_count())
  config.has_memory_for_growth(editor_count * memory_per_stalled_editor)
}

fn token_owner(socket: net.Conn, token: Str, publishers: config.Tokens) -> Text {
  match auth_throttle.verify_token_text(socket, token, publishers) {
    :valid(name) => name
    :invalid => fail Refusal.bad_token
    :try_later => fail Refusal.try_later
  }
}

fn run_for_publisher(command: PublisherCommand) -> Text {
  // A ruling looks for the bits of every listed form, and for no others.
  claim before broker.Broker.publish(_, _, sent, prints) {
    command is :rule(spellings, text)
      and sent == text
      and prints == forms.expand(spellings).map(form => bloom.fingerprint(form))
  }

  claim if succeeds and command is :rule(_, _) {
    any broker.Broker.publish(_, _, _, _) returned receipt {
      result == "ruled {receipt.number} {receipt.recipient_count}\n"
    }
  }

  match command {
    :forms(spellings) => "forms {forms.expand(spellings).join(", ")}\n"
    :rule(spellings, text) => {
      if not has_memory_to_spare() { fail Refusal.full }
      prints = forms.expand(spellings).map(form => bloom.fingerprint(form))
      receipt = shared_state.change(Shared, (state, tx) => state.publish(edit tx, text, prints))
      "ruled {receipt.number} {receipt.recipient_count}\n"
    }
    :report => report_text(shared_state.read(Shared, state => state.report()))
  }
}

fn report_text(report: broker.Report) -> Text {
  var text = "editors {report.editor_count} overfull {report.overfull.size}\n"
  for entry in report.overfull { text.add("overfull {entry.name} {entry.percent_full}%\n") }

  text
}

// The listener calls this whenever a connection ends, unless handle_connection returned normally.
pub fn send_goodbye(socket: net.Conn, reason: listener.EndReason) {
  word = match reason {
    :full => "full"
    :draining => "shutdown"
    :idle => "idle"
    :too_long => "too_long"
    :stopped(_) | :closed | :aborted => return
  }

  _ = Net.write(socket, "bye {word}\n")
}
