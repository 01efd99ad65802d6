// Handles one connection: it reads each line, runs the command, and sends the reply.
import net
import shared_state
import tasks
import server/listener
import ./broker { EditorId, Shared }
import ./forms
import ./protocol { Command, Refusal }

pub const options: listener.Options = listener.Options {
  shutdown_timeout: 4s,
  files_per_connection: 0,
  memory_per_connection: 128 << 10,
  limits: tasks.Limits { cpu: :per_slice(10s), memory: 32 << 20 },
}

// However the connection ends, its subscription ends with it.
unique type Session { id: EditorId } cleanup leave(id)

fn leave(id: EditorId) {
  shared_state.change(Shared, (state, _) => state.unsubscribe(id))
}

pub fn handle_connection(edit connection: listener.Connection) {
  session = Session { id: shared_state.change(Shared, (state, _) => state.new_id()) }
  loop {
    connection.mark_idle()
    line = connection.read_line(protocol.max_line_size)
    reply = session.run(protocol.parse(line)) catch refusal {
      connection.send("error {refusal.name} {refusal.advice}\n")

      // The client may be speaking some other protocol.
      if refusal is :bad_command { return }
      continue
    }

    connection.send(reply)
  }
}

fn Session.run(self, command: Command) -> Text {
  match command {
    :subscribe(name, filter) => {
      shared_state.change(Shared, (state, _) => state.subscribe(@id, name, filter))
      "subscribed\n"
    }
    :forms(spellings) => "forms {forms.expand(spellings).join(", ")}\n"
  }
}

// The listener calls this whenever a connection ends, unless handle_connection returned normally.
pub fn send_goodbye(socket: net.Conn, reason: listener.EndReason) {
  word = match reason {
    :full => "full"
    :draining => "shutdown"
    :idle => "idle"
    :too_long => "too_long"
    :stopped(_) | :closed | :aborted => return
  }

  _ = Net.write(socket, "bye {word}\n")
}
