fn listed(text: Str) -> Text { terms(text).keys().join("|") }

expect listed("") == ""
expect listed(" -- ?! ") == ""
expect listed("- An E-mail.") == "an|e|an e|mail|e-mail"

test "any dash is a hyphen, even across a line break" {
  expect listed("web{each("-", "\u{2011}", "\u{2013}", "-\r\n")}site") == "web|site|web-site"
}

test "any other gap is a space" {
  expect listed("web{each(" ", "\n", "\u{a0}", "_ _", "* ")}site") == "web|site|web site"
}

test "what's attached to a word doesn't hide it" {
  text = each("\u{feff}email", "“Email”", "email’s", "email's", "email¹", "email™", "e\u{ad}mail")
  expect terms(text).has("email")
}

// U+FE0F is the mark that makes a symbol an emoji, and "=" with U+0338 is a way to type "≠".
test "a mark on a symbol doesn't hide the next word, or part a phrase" {
  expect listed("{each("\u{2714}\u{fe0f}", "=\u{338}", "\u{301}")}Email") == "email"
  expect listed("web\u{2122}\u{fe0f} site") == listed("web\u{2122} site")
}

// A keycap is made of a digit, and U+2139 is a letter.
test "an emoji that's made of a digit or a letter doesn't hide a word" {
  emoji = each("1\u{fe0f}\u{20e3}", "\u{2139}\u{fe0f}")
  expect listed("{emoji}Email") == "email"
}

test "an invisible mark that's left on a word doesn't hide it" {
  expect listed("Email\u{fe0f}") == "email"
}

test "case, ligatures and the way that an accent is typed don't matter, but accents do" {
  expect listed("CAFE\u{301}") == "café"
  expect listed("\u{fb01}ord") == "fiord"
  expect listed("Straße") == listed("STRASSE")
  expect listed("café") != listed("cafe")
}
