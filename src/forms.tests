fn forms_of(spellings: [Str]) -> List<Text> {
  expand(spellings.map(text => Spelling.parse(text) else panic("{text} isn't a spelling")))
}

expect forms_of(["Pen"]).join(",")
  == "pen,p-en,p en,pe-n,pe n,pens,p-ens,p ens,pe-ns,pe ns,pen-s,pen s"

test "however a compound is written, it leads to every other way, and to their plurals" {
  forms = forms_of([each("website", "Web-site", "web  site")])
  expect forms.has(each("website", "web-site", "web site", "websites", "web-sites", "web sites"))
}

test "each joint of a short phrase varies by itself" {
  expect forms_of(["ice cream cone"])
    .has(each("ice-cream cone", "icecream cones", "ice cream-cone"))
}

test "the joints of a long phrase vary together" {
  forms = forms_of(["once-in-a-blue-moon event"])
  expect forms.has(each("once-in-a-blue-moon events", "once in a blue moon event"))
}

expect forms_of(["email address"]).has("e-mail addresses")
expect forms_of(["mother in law"]).has("mothers-in-law")
expect forms_of(["éclair"]).has("é-clair")
expect not forms_of(["x\u{301}y"]).has("x-\u{301}y")

// With so few words, two ways of making a form often give the same one.
type SampleWord = a | s | ox | key | foot
type Gap = hyphen | space
type LaterWords = List<(Gap, SampleWord)> where it.size <= 5

// The model follows README.md. A phrase is a list of its words with the gaps between them, as in
// ["web", "-", "site"].
fn model_forms(phrase: [Text]) -> Set<Text> {
  var found = model_variants(phrase)
  for at in [0, phrase.size - 1] {
    for text in plural.plurals(phrase[at]) {
      found.add_all(model_variants(phrase[..at] + [text] + phrase[at + 1..]))
    }
  }

  found
}

fn model_variants(phrase: [Text]) -> Set<Text> {
  var found = Set.of([phrase.join("")])
  gap_count = phrase.size / 2
  for mix in 0..Int(3).pow(gap_count) {
    choices = List.filled_by(gap_count, i => mix / Int(3).pow(i) % 3)
    if gap_count >= 4 and Set.of(choices).size > 1 { continue }
    var parts = copy phrase
    for i, choice in choices { parts[2 * i + 1] = ["", "-", " "][choice] }

    found.add(parts.join(""))
  }

  letters = phrase.join("").char_list().map(c => "{c}")
  for cut in 1..letters.size {
    if letters[cut - 1..cut + 1].any(c => c is "-" | " ") { continue }
    for gap in ["-", " "] {
      found.add(letters[..cut].join("") + gap + letters[cut..].join(""))
    }
  }

  found
}

fn check_forms(phrase: [Text]) {
  expect forms_of([phrase.join("")]).sorted() == model_forms(phrase).keys().sorted()
}

test "a spelling has all the forms that README.md gives, and no others" (
  first: SampleWord,
  rest: LaterWords,
) {
  var phrase: List<Text> = [first.name]
  for (gap, word) in rest {
    phrase.append([if gap is :hyphen { "-" } else { " " }, word.name])
  }

  check_forms(phrase)
}

test "that holds for each length of phrase, on both sides of the limit on mixing" {
  phrase: List<Text> = ["man", " ", "of", "-", "the", " ", "sea", "-", "bed", " ", "ivy"]
  check_forms(phrase[..2 * each(1..=6) - 1])
}

test "a ruling has the forms of all of its spellings" {
  expect Set.of(forms_of(["pen", "ox cart", "ink"]))
    == Set.of(forms_of(["pen"]) + forms_of(["ox cart"]) + forms_of(["ink"]))
}

test "a form that several spellings lead to is listed once" {
  expect forms_of(["email", "e-mail", "EMAIL"]).count(form => form == "e-mails") == 1
}

test "a spelling needs a word, and can't be over 100 bytes" {
  expect Spelling.parse(each("", " - ", "\u{ad}")) is none
  expect Spelling.parse("a".repeat(100)) is not none
  expect Spelling.parse("a".repeat(101)) is none
}

test "any spelling's first form has the same terms as the spelling itself" (text: Text) {
  spelling = Spelling.parse(text) else return
  expect words.terms(expand([spelling])[0]) == words.terms(text)
}
