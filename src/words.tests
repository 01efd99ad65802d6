fn listed(text: Str) -> Text { terms(text).keys().join("|") }

expect listed("") == ""
expect listed(" -- ?! ") == ""
expect listed("- An E-mail.") == "an|e|an e|mail|e-mail"

test "any dash is a hyphen, even across a line break" {
  expect listed("web{each("-", "\u{2011}", "\u{2013}", "-\r\n")}site") == "web|site|web-site"
}

test "any other gap is a space" {
  expect listed("web{each(" ", "\n", "\u{a0}", "_ _", "* ")}site") == "web|site|web site"
}

test "what's attached to a word doesn't hide it" {
  text = each("\u{feff}email", "“Email”", "email’s", "email's", "email¹", "email™", "e\u{ad}mail")
  expect terms(text).has("email")
}

// U+FE0F is the mark that makes a symbol an emoji, and "=" with U+0338 is a way to type "≠".
test "a mark on a symbol doesn't hide the next word, or part a phrase" {
  expect listed("{each("\u{2714}\u{fe0f}", "=\u{338}", "\u{301}")}Email") == "email"
  expect listed("web\u{2122}\u{fe0f} site") == listed("web\u{2122} site")
}

fn characters_with(property: Str) -> List<Char> {
  ranges = unicode.property_ranges(property) else panic("{property} isn't a property")
  var found = List<Char>()
  for range in ranges.chunks(2) {
    for code in range[0]..=range[1] { found.push(Char.of(u32(code)) else panic("not a character")) }
  }

  found
}

// The only emoji that start in ASCII are the keycaps, which end with U+20E3.
test "no emoji hides a word that it touches" {
  for c in characters_with("Emoji") {
    emoji = if Int(c) < 128 { "{c}\u{fe0f}\u{20e3}" } else { "{c}\u{fe0f}" }
    expect listed("{emoji}Email{emoji}") == "email"
    expect listed("web {emoji} site").replace("-", " ") == "web|site|web site"
  }
}

test "no invisible character changes how a text is read" {
  for c in characters_with("Default_Ignorable_Code_Point") {
    expect listed("{c}E{c}mail{c} {c} 2{c}") == "email|2|email 2"
  }
}

test "case, ligatures and the way that an accent is typed don't matter, but accents do" {
  expect listed("CAFE\u{301}") == "café"
  expect listed("\u{fb01}ord") == "fiord"
  expect listed("Straße") == listed("STRASSE")
  expect listed("café") != listed("cafe")
}
