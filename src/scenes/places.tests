// Editors and refused clients at a broker that has few connections left, or little memory.
import runtime
import tasks
import server/scenarios { close, wait }
import /src/main { with_server, with_small_server }
import ./helpers {
  bad_command, catch_up, connect_and_send, log_in, not_subscribed, receive, send, subscribe,
  subscription, subscription_since,
}

with scenarios

test "a refused editor stays connected where there's room, and can try again" {
  with_server(() => {
    expect catch_up("bob", "A pear", 5).starts_with("error bad_since ")
    wait(5s)
    expect catch_up("bob", "A pear", 0) == "subscribed\ncurrent 0\n"
  })
}

type Mistake = bad_since | bad_name | bad_filter | not_subscribed | not_logged_in

fn Mistake.line(self) -> Text {
  match self {
    :bad_since => subscription_since("ann", "pears", "5000")
    :bad_name => subscription("José", "pears")
    :bad_filter => "subscribe ann AAAA\n"
    :not_subscribed => "current\n"
    :not_logged_in => "report\n"
  }
}

type CrowdSize = Int where 1 <= it <= 9

type Arrival =
  | editor
  | refused(Mistake, CrowdSize)
  | refused_and_not_reading
  | refused_again
  | second_try
  | editor_leaves
  | publishers(CrowdSize)

type Arrivals = List<Arrival> where it.size <= 10

// `has_room` is true while the refused editors would all have had places, and few publishers came.
type Lobby {
  editors: List<Text> = [],
  refused: List<Text> = [],
  name_count: Int = 0,
  has_room: Bool = true,
}

fn Lobby.new_name(edit self) -> Text {
  @name_count += 1
  "client{@name_count}"
}

fn Lobby.follow(edit self, arrival: Arrival) {
  match arrival {
    :editor => {
      name = @new_name()
      has_place = @editors.size < 4
      expect send(name, subscription(name, "pears"))
        == if has_place { "subscribed\n" } else { "bye full\n" }
      if has_place { @editors.push(name) } else { @has_room = false }
    }
    :refused(mistake, count) => for _ in 0..count {
      name = @new_name()
      expect send(name, mistake.line()).starts_with("error {mistake} ")
      @refused.push(name)
    }
    :refused_and_not_reading => {
      connection = connect_and_send("current\n".repeat(2000))
      Net.keep_open(connection)
      @has_room = false
      wait(1s)
    }
    :refused_again => for name in @refused {
      reply = send(name, "current\n")
      if @has_room { expect reply == not_subscribed }
    }
    :second_try => if @refused.pop() is some(name) {
      reply = send(name, subscription(name, "pears"))
      if @has_room { expect reply == "subscribed\n" }
      if reply == "subscribed\n" { @editors.push(name) }
    }
    :editor_leaves => if @editors.pop() is some(name) {
      close(name)
      wait(1s)
    }
    :publishers(count) => {
      names = List.filled_by(min(count, 8), _ => @new_name())
      _ = tasks.map(names, name => log_in(name))
      expect send(names[0], "rule pear: A.\n").ends_with(" {@editors.size}\n")
      for name in @editors { expect receive(name).ends_with(" pear: A.\n") }

      for name in names { close(name) }

      if count > 4 { @has_room = false }
      wait(1s)
    }
  }

  if @editors.size + @refused.size > 4 { @has_room = false }
}

test "whoever was refused, and whenever, editors get their places and eight publishers get in" (
  arrivals: Arrivals,
) {
  with_small_server(() => {
    var lobby = Lobby {}
    for arrival in arrivals { lobby.follow(arrival) }

    lobby.follow(:publishers(8))
  })
}

test "refused editors leave in turn as room is needed, but not once they subscribe or log in" {
  with_small_server(() => {
    for name in ["ann", "pat", "bob", "cy"] { expect send(name, "current\n") == not_subscribed }

    subscribe("ann", "pears")
    log_in("pat")
    for name in ["dee", "eve"] { subscribe(name, "pears") }

    expect receive("bob") == "bye full\n" and send("cy", "current\n") == not_subscribed

    // Publishers may have every connection that has no place.
    for at in 0..8 { log_in("publisher{at}") }

    expect receive("cy") == "bye full\n"
    expect send("pat", "rule pear: A.\n") == "ruled 1 3\n"
  })
}

test "a shortage of memory resets nobody who is refused, and keeps no publisher out" {
  with_server(() => {
    for name in ["ann", "pat", "bob", "cy"] { expect send(name, "current\n") == not_subscribed }

    runtime.simulate_memory_shortage(true)
    log_in("pat")
    log_in("sam")
    close("bob")
    expect send("cy", "current\n") == not_subscribed
    expect send("ann", "goodbye\n") == bad_command
    expect send("dee", "current\n") == "{not_subscribed}bye full\n"
    expect send("eve", "goodbye\n") == bad_command
    expect send("fay", "x".repeat(44_002)) == "bye too_long\n"
    expect send("pat", "rule pear: A.\n") == "ruled 1 0\n"
  })
}
