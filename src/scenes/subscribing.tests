// Sending and replacing a filter, and the report of overfull ones.
import server/scenarios { close, wait }
import /src/bloom { Filter }
import /src/main { with_server }
import ./helpers { log_in, receive, send, subscribe, subscribe_with_bits, subscription }

with scenarios

test "subscribing again replaces a filter, and disconnecting removes it" {
  with_server(() => {
    subscribe("ann", "apples")
    subscribe("ann", "pears")
    log_in("pat")
    expect send("pat", "rule apple: A.\nrule pear: B.\n") == "ruled 1 0\nruled 2 1\n"
    expect receive("ann") == "ruling 2 pear: B.\n"
    close("ann")
    wait(1s)
    expect send("pat", "rule pear: C.\n") == "ruled 3 0\n"
  })
}

test "using an editor's name doesn't take their subscription away" {
  with_server(() => {
    subscribe("ann", "pears")
    expect send("stranger", subscription("ann", "apples")) == "subscribed\n"
    close("stranger")
    log_in("pat")
    expect send("pat", "rule pear: A.\n") == "ruled 1 1\n"
    expect receive("ann") == "ruling 1 pear: A.\n"
  })
}

test "an editor gets rulings while partway through sending a new filter" {
  with_server(() => {
    subscribe("ann", "pears")
    line = subscription("ann", "plums")
    expect send("ann", line[..20_000]) == ""
    log_in("pat")
    expect send("pat", "rule pear: A.\n") == "ruled 1 1\n"
    expect receive("ann") == "ruling 1 pear: A.\n"
    expect send("ann", line[20_000..]) == "subscribed\n"
    expect send("pat", "rule pear: B.\nrule plum: C.\n") == "ruled 2 0\nruled 3 1\n"
    expect receive("ann") == "ruling 3 plum: C.\n"
  })
}

test "an editor can try again after a bad name or a bad filter" {
  with_server(() => {
    filter = Filter.of([1, 2, 3]).encode()
    expect send("ann", "subscribe a\x07nn {filter}\n").starts_with("error bad_name ")
    expect send("ann", "subscribe {"a".repeat(65)} {filter}\n").starts_with("error bad_name ")
    expect send("ann", "subscribe ann AAAA\n").starts_with("error bad_filter ")
    expect send("ann", "subscribe {"a".repeat(64)} {filter}\r\n") == "subscribed\n"
  })
}

test "a refused filter leaves an editor subscribed with their old one" {
  with_server(() => {
    subscribe("ann", "pears")
    expect send("ann", "subscribe ann AAAA\n").starts_with("error bad_filter ")
    log_in("pat")
    expect send("pat", "rule pear: A.\n") == "ruled 1 1\n"
    expect receive("ann") == "ruling 1 pear: A.\n"
  })
}

test "a filter of all zeros can still subscribe" {
  with_server(() => expect subscribe_with_bits("ann", 0) == "subscribed\n")
}

test "an overfull filter is reported to its editor, and to publishers until it's gone" {
  with_server(() => {
    expect subscribe_with_bits("ann", 87_381) == "subscribed\n"
    expect subscribe_with_bits("bob", 87_382) == "subscribed overfull 34%\n"
    expect subscribe_with_bits("cat", 131_072) == "subscribed overfull 50%\n"
    log_in("pat")
    expect send("pat", "report\n") == "editors 3 overfull 2\noverfull cat 50%\noverfull bob 34%\n"

    subscribe("bob", "a shorter chapter")
    close("cat")
    wait(1s)
    expect send("pat", "report\n") == "editors 2 overfull 0\n"
  })
}

test "an overfull filter still gets its rulings, once each" {
  with_server(() => {
    expect subscribe_with_bits("ann", 262_144) == "subscribed overfull 100%\n"
    log_in("pat")
    expect send("pat", "rule anything: A.\n") == "ruled 1 1\n"
    expect receive("ann") == "ruling 1 anything: A.\n"
  })
}

test "a report goes by the rounded percentage, and then by name" {
  with_server(() => {
    log_in("pat")
    expect subscribe_with_bits("cy", 131_072) == "subscribed overfull 50%\n"
    expect subscribe_with_bits("ann", 87_382) == "subscribed overfull 34%\n"
    expect subscribe_with_bits("bob", 131_000) == "subscribed overfull 50%\n"
    expect send("pat", "report\n")
      == "editors 3 overfull 3\noverfull bob 50%\noverfull cy 50%\noverfull ann 34%\n"
  })
}
