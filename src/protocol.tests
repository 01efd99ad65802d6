// A spelling as a chapter might have it: words with punctuation between them.
table Piece | text: Str {
  zero      | "0"
  nine      | "9"
  letter    | "e"
  code      | "4x"
  arabic    | "٣"
}

table Gap | text: Str {
  comma   | ","
  colon   | ":"
  stop    | "."
  space   | " "
  hyphen  | "-"
}

type Phrase { first: Piece, rest: List<(Gap, Piece)> } where rest.size <= 4
type Phrases = List<Phrase> where 1 <= it.size <= 8

// Only a comma between two of 0 to 9 can be inside a spelling, so a stop stands in for any other.
fn Phrase.text(self) -> Text {
  var text: Text = @first.text
  for (gap, piece) in @rest {
    can_have_comma = is_in_number(text, piece.text)
    text += if gap is :comma and not can_have_comma { "." } else { gap.text }
    text += piece.text
  }

  text
}

fn is_in_number(before: Str, after: Str) -> Bool {
  before.bytes.last() is some('0'..='9') and after.bytes.first() is some('0'..='9')
}

test "the spellings that a publisher lists are each read whole, as a chapter's would be" (
  phrases: Phrases,
  is_spaced: Bool,
) {
  texts = phrases.map(phrase => phrase.text())
  var list = copy texts[0]
  for text in texts[1..] {
    list += if is_spaced or is_in_number(list, text) { ", {text}" } else { ",{text}" }
  }

  meant = forms.expand(texts.map(text => Spelling.parse(text) else panic("{text} has words")))
  ruling = "{list}: Not 2,5: nor a, b."
  :publisher(:rule(ruled, sent)) = parse("rule {ruling}") else panic("that's a ruling")
  :publisher(:forms(listed)) = parse("forms {list}") else panic("that asks for forms")
  expect forms.expand(ruled) == meant and sent == ruling
  expect forms.expand(listed) == meant
}

test "a comma that has no word on one side is refused" {
  expect parse("forms {each(",", ",1", "1,", "1,,2", "1, ,2")}") fails Refusal.bad_spelling
}

test "the limits count whole spellings" {
  numbers = List.filled(8, "1,000,000").join(", ")
  expect parse("forms {numbers}") is :publisher(:forms(spellings)) and spellings.size == 8
  expect parse("forms {numbers}, 9") fails Refusal.bad_spelling
  expect parse("forms {"1".repeat(50)},{"0".repeat(50)}") fails Refusal.bad_spelling
}
