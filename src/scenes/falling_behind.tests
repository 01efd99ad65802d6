// Editors who stop reading, whose outboxes fill, or who give way when memory is short.
import runtime
import tasks
import server/scenarios { wait }
import /src/main { with_server }
import ./helpers {
  connect_and_send, log_in, make_rulings, read_to_end, receive, ruling_lines, send, send_until,
  subscribe, subscription,
}
import ./stalling { Ending, end_and_read, long_text, rule_hundred_times }

with scenarios

test "an editor who stops reading delays nobody, and is told where their rulings end" {
  with_server(() => {
    subscribe("stalled", "x")
    subscribe("ann", "x")
    log_in("pat")
    text = "x: ".pad_end(300, '.')
    for first in 1..1500 by 100 {
      _ = rule_hundred_times(text)
      expect receive("ann") == ruling_lines(first, first + 99, text)
    }

    heard = send_until("stalled", "", "bye behind\n")
    count = heard.count("ruling ")
    expect 1000 < count < 1500
    expect heard == ruling_lines(1, count, text) + "bye behind\n"
    expect send("pat", "report\n") == "editors 1 overfull 0\n"
  })
}

test "an editor who has missed rulings is told so, however their connection ends" {
  ending = each(Ending.all)
  with_server(() => {
    stalled = connect_and_send(subscription("stalled", "x"))
    log_in("pat")
    text = "x: ".pad_end(300, '.')
    var count = 0
    for _ in 0..15 { count += rule_hundred_times(text).count(" 1\n") }

    expect 1000 < count < 1500
    heard = end_and_read(stalled, ending)
    expect heard.lines().last() == "bye behind"
    expect heard.lines().filter(line => line.starts_with("ruling ")).size == count
    expect heard.count("bye ") == 1
  })
}

// A simulated shortage never eases, so everyone who has a backlog gives way.
test "an editor who gives way is told so, however their connection ends" {
  ending = each(Ending.all)
  with_server(() => {
    stalled = connect_and_send(subscription("stalled", "x"))
    subscribe("ann", "y")
    log_in("pat")
    make_rulings(1, 100, long_text, recipient_count: 1)

    runtime.simulate_memory_shortage(true)
    expect send("pat", "rule x, y: A.\nreport\n") == "ruled 101 1\neditors 1 overfull 0\n"
    expect receive("ann") == "ruling 101 x, y: A.\n"
    runtime.simulate_memory_shortage(false)
    expect send("pat", "rule x: B.\n") == "ruled 102 0\n"

    heard = end_and_read(stalled, ending)
    count = heard.count("ruling ")
    expect 0 < count < 100
    expect heard == "subscribed\n{ruling_lines(1, count, long_text)}bye behind\n"
  })
}

test "publishers who rule at once in a shortage cost a reading editor nothing" {
  with_server(() => {
    for name in ["stalled", "ann"] { subscribe(name, "x") }

    for name in ["pat", "sam"] { log_in(name) }

    subscribe("ann", "y")
    make_rulings(1, 100, long_text, recipient_count: 1)
    runtime.simulate_memory_shortage(true)
    replies =
      simulate(only: [], () => tasks.map(["pat", "sam"], name => send(name, "rule x, y: A.\n")))
    expect replies.sorted() == ["ruled 101 1\n", "ruled 102 1\n"]
    expect receive("ann") == "ruling 101 x, y: A.\nruling 102 x, y: A.\n"
  })
}

test "an editor who blocks writes for 60 s is reset, and leaves the tree" {
  with_server(() => {
    stalled = connect_and_send(subscription("stalled", "x"))
    subscribe("ann", "y")
    log_in("pat")

    // That's more than a socket holds, and far less than fills an outbox.
    make_rulings(1, 100, long_text, recipient_count: 1)
    wait(58s)
    expect send("pat", "report\nrule x: A.\n") == "editors 2 overfull 0\nruled 101 1\n"
    wait(3s)
    expect send("pat", "report\nrule x, y: B.\n") == "editors 1 overfull 0\nruled 102 1\n"
    expect receive("ann") == "ruling 102 x, y: B.\n"
    expect read_to_end(stalled) fails _
  })
}

test "an editor who blocks writes for under 60 s loses nothing" {
  with_server(() => {
    subscribe("slow", "x")
    log_in("pat")
    make_rulings(1, 100, long_text, recipient_count: 1)
    wait(58s)
    expect send_until("slow", "", "ruling 100 {long_text}\n") == ruling_lines(1, 100, long_text)
  })
}
