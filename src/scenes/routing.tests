// Who gets a ruling, and how its line is read.
import tasks
import server/scenarios
import /src/main { with_server }
import ./helpers { log_in, receive, send, subscribe, subscription }

with scenarios

test "a ruling reaches the editors whose chapters use any of its forms, once each" {
  with_server(() => {
    subscribe("ann", "Her Web-site was down.")
    subscribe("bob", "He built two web\nsites.")
    subscribe("cat", "A website, a web site, some websites.")
    subscribe("dan", "A spider's web hung over the site.")
    log_in("pat")
    expect send("pat", "rule website: One word: no hyphen.\n") == "ruled 1 3\n"
    for name in ["ann", "bob", "cat"] {
      expect receive(name) == "ruling 1 website: One word: no hyphen.\n"
    }

    expect receive("dan") == ""
  })
}

test "a ruling can name several spellings, and rulings arrive in order" {
  with_server(() => {
    subscribe("ann", "The colours were grey.")
    log_in("pat")
    rulings = "rule color, colour: US.\nrule tire, tyre: US.\nrule gray, grey: US.\n"
    expect send("pat", rulings) == "ruled 1 1\nruled 2 0\nruled 3 1\n"
    expect receive("ann") == "ruling 1 color, colour: US.\nruling 3 gray, grey: US.\n"
  })
}

test "a comma between two digits is part of a spelling" {
  with_server(() => {
    subscribe("ann", "1000 cats")
    subscribe("bob", "1,000 cats")
    subscribe("cat", "Chapter 1")
    log_in("pat")
    expect send("pat", "rule 1,000: Use the comma.\n") == "ruled 1 2\n"
    for name in ["ann", "bob"] { expect receive(name) == "ruling 1 1,000: Use the comma.\n" }

    expect send("pat", "forms 1,000\n") == send("pat", "forms 1 000\n")
    expect send("pat", "rule 1, 000: Two spellings.\n") == "ruled 2 2\n"
    for name in ["bob", "cat"] { expect receive(name) == "ruling 2 1, 000: Two spellings.\n" }

    expect receive("ann") == ""
  })
}

test "the spellings end at the first colon that has a space after it" {
  with_server(() => {
    subscribe("ann", "We met at 9.30.")
    subscribe("bob", "Chapter 9")
    subscribe("cat", "We reinvent it.")
    subscribe("dan", "They re-enter.")
    log_in("pat")
    text = "re:Invent, reinvent: Write it so: re:Invent."
    expect send("pat", "rule 9:30: Use a colon.\nrule {text}\n") == "ruled 1 1\nruled 2 1\n"
    expect receive("ann") == "ruling 1 9:30: Use a colon.\n"
    expect receive("cat") == "ruling 2 {text}\n"
    for name in ["bob", "dan"] { expect receive(name) == "" }
  })
}

test "a ruling needs a space after its colon, but not after its commas" {
  with_server(() => {
    subscribe("ann", "colour")
    log_in("pat")
    for text in ["color:No u.", "9:30"] {
      expect send("pat", "rule {text}\n").starts_with("error bad_ruling ")
    }

    expect send("pat", "rule color,colour: No u.\n") == "ruled 1 1\n"
  })
}

test "a bad ruling reaches nobody, and uses no number" {
  with_server(() => {
    subscribe("ann", "pears")
    log_in("pat")
    longest = "pear: ".pad_end(2000, 'x')
    for text in ["pear", "pear: ", "pear: A.\rruling 9", "pear: \u{2028}A.", "{longest}x"] {
      expect send("pat", "rule {text}\n").starts_with("error bad_ruling ")
    }

    expect send("pat", "rule {longest}\n") == "ruled 1 1\n"
    expect receive("ann") == "ruling 1 {longest}\n"
  })
}

test "an editor gets each ruling once while publishers and editors all act together" {
  with_server(() => {
    subscribe("ann", "pears")
    subscribe("bob", "plums")
    log_in("pat")
    log_in("sam")
    lines: List<(Text, Text)> = [
      ("ann", subscription("ann", "one pear")),
      ("pat", "rule pear: A.\n"),
      ("sam", "rule pear: A.\n"),
      ("cat", subscription("cat", "figs")),
      ("bob", "goodbye\n"),
    ]
    replies = simulate(only: [], () => tasks.map(lines, ((name, line)) => send(name, line)))
    heard = replies[0] + receive("ann")
    expect heard.replace("subscribed\n", "") == "ruling 1 pear: A.\nruling 2 pear: A.\n"
    expect replies[1..3].sorted() == ["ruled 1 1\n", "ruled 2 1\n"]
    expect replies[3] == "subscribed\n"
  })
}

test "forms lists what a ruling would look for" {
  with_server(() => {
    log_in("pat")
    expect send("pat", "forms TV, 4\n")
      == "forms tv, t-v, t v, tvs, t-vs, t vs, tv-s, tv s, 4, 4s, 4-s, 4 s\n"
    for spellings in ["?", "a,,b", "a,b,c,d,e,f,g,h,i"] {
      expect send("pat", "forms {spellings}\n").starts_with("error bad_spelling ")
    }
  })
}

test "an accent makes a spelling of its own, and only a comma divides spellings" {
  with_server(() => {
    subscribe("ann", "The café's colour")
    log_in("pat")
    expect send("pat", "rule cafe: A.\n") == "ruled 1 0\n"
    expect send("pat", "rule cafe, café: A.\n") == "ruled 2 1\n"
    expect send("pat", "rule color/colour: A.\n") == "ruled 3 0\n"
    expect send("pat", "rule color, colour: A.\n") == "ruled 4 1\n"
  })
}

test "initials make a spelling of their own" {
  with_server(() => {
    subscribe("ann", "Made in the U.S.A.")
    log_in("pat")
    expect send("pat", "rule USA: A.\nrule USA, U.S.A.: A.\n") == "ruled 1 0\nruled 2 1\n"
  })
}
