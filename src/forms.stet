// Expands the spellings that a ruling names into the forms that a chapter might use.
import unicode
import ./plural
import ./words { Joint, Word }

const max_spelling_size = 100

// Mixing triples the forms with each word, so a longer phrase has all its joints changed together.
const max_mixed_words = 4

pub type Spelling { words: List<Word> } where words.size > 0

// Returns none if the text is too long, or has no word in it.
pub fn Spelling.parse(text: Str) -> Spelling? {
  if text.size > max_spelling_size { return none }
  var found = List<Word>()
  words.each_word(text, word => found.push(word))
  if found.is_empty() { none } else { Spelling { words: found } }
}

// Lists each form once.
pub fn expand(spellings: [Spelling]) -> List<Text> {
  var forms = Set<Text>()
  for spelling in spellings {
    for phrase in spelling.with_plurals() {
      forms.add(written(phrase))
      forms.extend(rejoined(phrase))
      forms.extend(opened(phrase))
    }
  }

  forms.keys()
}

// About the most memory that it takes to list the forms and look for them. A phrase has two forms
// for each letter, and each was measured at under 256 bytes a word, and 512 besides.
pub fn memory_needed(spellings: [Spelling]) -> Size {
  spellings
    .flat_map(spelling => spelling.with_plurals())
    .sum(phrase => 2 * written(phrase).size * (256 * phrase.size + 512))
}

// The plural may fall on the last word, as in "web sites", or the first, as in "mothers-in-law".
fn Spelling.with_plurals(self) -> List<List<Word>> {
  var phrases: List<List<Word>> = [@words]
  for at in Set.of([@words.size - 1, 0]) {
    for text in plural.plurals(@words[at].text) { phrases.push(with_word(@words, at, text)) }
  }

  phrases
}

// Joins the same words in each way: "web site" gives "website" and "web-site".
fn rejoined(phrase: [Word]) -> List<Text> {
  texts = phrase.map(word => word.text)
  if texts.size > max_mixed_words { return Joint.all.map(joint => texts.join(joint.text)) }
  var forms: List<Text> = [texts[0]]
  for text in texts[1..] {
    forms = forms.flat_map(start => Joint.all.map(joint => "{start}{joint.text}{text}"))
  }

  forms
}

// Splits one word in two: "email" gives "e-mail" and "e mail". Only a dictionary could say where a
// compound divides, so this tries every place.
fn opened(phrase: [Word]) -> List<Text> {
  var forms = List<Text>()
  for at, word in phrase {
    var cut = 0
    for letter in unicode.graphemes(word.text) {
      cut += letter.size
      if cut == word.text.size { break }
      for joint in [Joint.hyphen, Joint.space] {
        halves = "{word.text[..cut]}{joint.text}{word.text[cut..]}"
        forms.push(written(with_word(phrase, at, halves)))
      }
    }
  }

  forms
}

fn with_word(phrase: [Word], at: Int, text: Str) -> List<Word> {
  var changed = copy phrase
  changed[at].text = text
  changed
}

fn written(phrase: [Word]) -> Text { phrase.map(word => "{word.joint.text}{word.text}").join("") }
