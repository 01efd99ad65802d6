// Handles one connection: it answers each command, and sends the entries that are queued for it. No
// other task writes to its socket, so a slow client delays only itself.
import net
import shared_state
import tasks
import server/auth_throttle
import server/config
import server/listener
import ./bloom { Filter }
import ./broker { Shared, current_sheet }
import ./delivery { bring_up_to_date, is_behind, send_entries, waiting_count }
import ./ending { see_off }
import ./eviction { make_evictable, must_leave, send_unless_evicted }
import ./listing { CatchUp, Listing }
import ./memory_budget { make_room }
import ./node { EditorId }
import ./number_set { NumberSet }
import ./protocol { Command, Refusal }
import ./publisher { run_for_publisher }
import ./reply { Reply }
import ./sheet_file { SheetFile }

pub const options: listener.Options = listener.Options {
  read_timeout: 60s,
  shutdown_timeout: 25s,  // A full broker takes a few seconds to see all of its editors off.
  files_per_connection: 0,
  memory_per_connection: 128 << 10,
  limits: tasks.Limits { cpu: :per_slice(10s), memory: 32 << 20 },
}

// However the connection ends, its subscription and its outbox end with it. `heard` has the
// numbers of the entries that it has been sent.
unique type Session { id: EditorId, publisher: Text? = none, heard: NumberSet = NumberSet() }
  cleanup disconnect(id)

fn disconnect(id: EditorId) {
  shared_state.change(Shared, (state, tx) => state.disconnect(edit tx, id))
}

pub fn handle_connection(
  edit connection: listener.Connection,
  publishers: config.Tokens,
  file: SheetFile,
) {
  // Only a connection that has shown a publisher's token can rule, withdraw, or see the report.
  claim before run_for_publisher(_, _) { auth_throttle.verify_token_text returned :valid(_) }
  claim never uses broker.Broker.publish except [run_for_publisher]
  claim never uses SheetFile.append except [run_for_publisher]
  claim never uses broker.Broker.report except [run_for_publisher]

  // An entry is only taken from an outbox to be sent, or to make room.
  claim never uses broker.Broker.take_entry except [send_entries]
  claim never uses broker.Broker.give_way except [make_room]

  // Unless the connection is reset, the editor is seen off, however they leave.
  claim before see_off(_, _, _, _, _) { send_entries never failed }
  claim before see_off(_, _, _, _, _) { Listing.send never failed }
  claim if not (fails :aborted) {
    see_off failed _ or any see_off(_, id, _, _, _) returned _ { broker.Broker.connect returned id }
  }

  var session = Session { id: shared_state.change(Shared, (state, tx) => state.connect(edit tx)) }
  make_room(0)

  (id, socket) = (session.id, connection.socket)
  var interruption: listener.EndReason? = none
  closer = tasks.cancel_when(
    () => {
      session.converse(edit connection, publishers, file) catch reason {
        if reason is :aborted { fail reason }
        interruption = reason
      }

      is_publisher = session.publisher is not none
      see_off(edit connection, id, edit session.heard, is_publisher, interruption)
    },
    () => ending.discard_input_once_behind(socket, id),
  )

  match closer {
    :broker(parting) => ending.hang_up(edit connection, id, parting)
    :listener => if interruption is some(reason) { fail reason }
  }
}

// Sends entries and answers commands. Returns once the editor is behind, or has been sent an error
// that closes the connection. Fails with the reason for any other ending.
fn Session.converse(
  edit self,
  edit connection: listener.Connection,
  publishers: config.Tokens,
  file: SheetFile,
) {
  // Only this editor's entries are sent, and if that fails the connection is reset.
  claim before send_entries(_, id, _) { id == old @id and send_entries never failed }
  claim if send_entries failed _ { fails :aborted }
  claim if Listing.send failed _ { fails :aborted }
  claim @id == old @id

  loop {
    send_entries(edit connection, @id, edit @heard)
    if is_behind(@id) { return }
    if must_leave(@id) { fail listener.EndReason.full }

    line = connection.read_line_or(
      protocol.max_line_size,
      broker.has_news(@id),
      () => waiting_count(@id) > 0 or is_behind(@id) or must_leave(@id),
    ) else continue

    // Part of the line may have been discarded.
    if is_behind(@id) { return }

    outcome = @run(protocol.parse(line), edit connection, publishers, file) catch Refusal(refusal) {
      may_stay = @publisher is not none or make_evictable(@id)
      send_unless_evicted(edit connection, @id, "error {refusal.name} {refusal.advice}\n")
      if refusal.closes { return }
      if not may_stay { fail listener.EndReason.full }
      continue
    }

    reply = outcome else continue
    if reply.listing is some(listing) {
      _ = take line  // It's large, and a listing may be blocked for long.
      listing.send(edit connection, reply.text, file.reader, edit @heard)
    } else {
      connection.send(reply.text)
    }
  }
}

// Returns none if there's no reply, which is when `current` finds that the editor is behind.
fn Session.run(
  edit self,
  command: Command,
  edit connection: listener.Connection,
  publishers: config.Tokens,
  file: SheetFile,
) -> Reply? {
  claim if send_entries failed _ { fails :aborted }
  claim before broker.Broker.subscribe(_, _, id, _, filter) {
    id == old @id and command is :subscribe(_, given, _) and identical(filter, given)
  }

  claim if succeeds and command is :subscribe(_, _, _) { broker.Broker.subscribe returned _ }
  claim if succeeds and command is :subscribe(_, filter, _) {
    result is some(reply)
      and reply.text
        == if filter.is_overfull() {
          "subscribed overfull {filter.percent_full()}%\n"
        } else {
          "subscribed\n"
        }
  }

  // A catch-up is for the filter and the number that were sent.
  claim if succeeds and result is some(reply) and reply.listing is some(:catch_up(catch_up)) {
    command is :subscribe(_, filter, some(since))
      and catch_up.since == since
      and identical(catch_up.filter, filter)
  }

  claim if succeeds and result is some(reply) and reply.listing is some(:standing(_)) {
    run_for_publisher returned _
  }

  claim if succeeds and command is :current {
    any bring_up_to_date(_, id, _) returned given {
      id == old @id
        and if given is some(number) {
          result is some(reply) and reply.text == "current {number}\n" and reply.listing is none
        } else {
          result is none
        }
    }
  }

  claim if command is :current { make_room never called and run_for_publisher never called }

  match command {
    :subscribe(name, filter, since) => @subscribe(edit connection, name, filter, since)
    :current => {
      number = try bring_up_to_date(edit connection, @id, edit @heard)
      Reply { text: "current {number}\n" }
    }
    :login(token) => @log_in(edit connection, token, publishers)
    :publisher(request) => {
      if @publisher is none { fail Refusal.not_logged_in }
      run_for_publisher(request, file)
    }
  }
}

fn Session.subscribe(
  edit self,
  edit connection: listener.Connection,
  name: Str,
  filter: Filter,
  since: Size?,
) -> Reply {
  if since is some(number) and number > current_sheet().end.number { fail Refusal.bad_since }
  make_room(0)

  // A catch-up starts with an empty outbox, so all that's queued is newer than all that it has.
  while since is not none and waiting_count(@id) > 0 {
    send_entries(edit connection, @id, edit @heard)
    make_room(0)
  }

  catch_up = shared_state.change(Shared, (state, tx) => {
    state.subscribe(edit tx, @id, name, filter)

    // An editor who is behind has missed entries, so later ones would leave a hole.
    if state.is_behind(@id) { return none }
    some(Listing.catch_up(CatchUp { sheet: state.sheet, since: try since, filter }))
  }) catch broker.TooManyEditors(_) {
    // An editor with no place mustn't keep one of the connections that are left for publishers.
    if @publisher is none { fail listener.EndReason.full }
    fail Refusal.full
  }

  connection.idle_timeout = forever  // An editor may be silent for as long as they like.
  text = if filter.is_overfull() {
    "subscribed overfull {filter.percent_full()}%\n"
  } else {
    "subscribed\n"
  }

  Reply { text, listing: catch_up }
}

fn Session.log_in(
  edit self,
  edit connection: listener.Connection,
  token: Str,
  publishers: config.Tokens,
) -> Reply {
  name = token_owner(connection.socket, token, publishers)
  @publisher = name
  eviction.exempt(@id)
  connection.idle_timeout = forever  // A publisher may be silent for as long as they like.
  Reply { text: "welcome {name}\n" }
}

fn token_owner(socket: net.Conn, token: Str, publishers: config.Tokens) -> Text {
  match auth_throttle.verify_token_text(socket, token, publishers) {
    :valid(name) => name
    :invalid => fail Refusal.bad_token
    :try_later => fail Refusal.try_later
  }
}
