// Splits text into words. Chapters and rulings both go through here, so they agree on what a word
// is. A change to these rules makes every filter that editors already have out of date.
import unicode

// What stands between a word and the one before it.
pub table Joint | text: Str {
  closed        | ""
  hyphen        | "-"
  space         | " "
}

// A word has its case folded. The first word of a text has a closed joint, and no other does.
pub data Word { joint: Joint, text: Text }

fn is_mark(c: Char) -> Bool {
  unicode.category(c) is :nonspacing_mark | :spacing_mark | :enclosing_mark
}

fn is_invisible(c: Char) -> Bool {
  unicode.category(c) is :format or unicode.is_default_ignorable(c)
}

// Most emoji are symbols. But Unicode calls this one a letter, and a keycap is a digit with a mark.
const information_emoji = '\u{2139}'
const keycap_mark = '\u{20e3}'

fn starts_word(c: Char) -> Bool {
  (unicode.is_letter(c) or unicode.is_digit(c)) and c != information_emoji
}

// A gap with a dash in it counts as a hyphen, and any other gap as a space. So punctuation, an
// emoji or a line break can't hide a word or a phrase.
pub fn each_word(text: Str, visit: fn(take Word)) {
  var letters = "", joint = Joint.closed
  for c in text.chars {
    // This is only a shortcut. A catch-up reads every form of every ruling.
    if c is 'a'..='z' {
      letters.push_char(c)
      continue
    }

    // An invisible character, such as a soft hyphen, doesn't end a word.
    if is_invisible(c) { continue }

    // A mark belongs to what's before it, so one on an emoji is no part of the next word. A
    // keycap's mark shows that the last digit was an emoji too.
    if c == keycap_mark and letters.bytes.last() is some('0'..='9') {
      _ = letters.pop()
    } else if starts_word(c) or (is_mark(c) and not letters.is_empty()) {
      letters.push_char(c)
      continue
    }

    if not letters.is_empty() {
      visit(Word { joint, text: fold(letters) })
      letters.clear()
      joint = :space
    }

    if joint is :space and unicode.category(c) is :dash_punctuation { joint = :hyphen }
  }

  if not letters.is_empty() { visit(Word { joint, text: fold(letters) }) }
}

fn fold(word: Str) -> Text {
  if word.is_ascii() { return word.lower_ascii() }
  unicode.nfc(unicode.fold_full(unicode.nfd(word)))
}

// Returns what a filter records of a text: each word, and each pair of neighboring words. A longer
// phrase is known by its pairs.
pub fn terms(text: Str) -> Set<Text> {
  var found = Set<Text>(), previous = ""
  each_word(text, word => {
    found.add(word.text)
    if word.joint is not :closed { found.add("{previous}{word.joint.text}{word.text}") }
    previous = word.text
  })

  found
}
