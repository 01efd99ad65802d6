// English plurals, without a dictionary. At worst, a wrong plural sends an editor a ruling that
// they don't need, so where an ending has several plurals they are all given.

// Each ending of a singular, and what may replace it.
const irregular_endings: List<(Text, Text)> = [
  ("a", "ae"),    // formulae
  ("by", "bys"),  // standbys
  ("ch", "chs"),  // epochs
  ("child", "children"),
  ("eau", "eaux"),  // bureaux
  ("enon", "ena"),  // phenomena
  ("ex", "ices"),   // indices
  ("f", "ves"),     // bookshelves
  ("fe", "ves"),    // midwives
  ("foot", "feet"),
  ("goose", "geese"),
  ("is", "es"),    // theses
  ("ix", "ices"),  // appendices
  ("louse", "lice"),
  ("ma", "mata"),  // schemata
  ("man", "men"),
  ("mouse", "mice"),
  ("o", "oes"),  // mementoes
  ("ox", "oxen"),
  ("person", "people"),
  ("rion", "ria"),  // criteria
  ("tooth", "teeth"),
  ("um", "a"),    // addenda
  ("us", "i"),    // cacti
  ("z", "zzes"),  // quizzes
]

// The word has to be in lower case.
pub fn plurals(word: Str) -> List<Text> {
  var found: List<Text> = [regular_plural(word)]
  for (singular, plural) in irregular_endings {
    if word.strip_suffix(singular) is some(stem) { found.push("{stem}{plural}") }
  }

  found
}

fn regular_plural(word: Str) -> Text {
  if ends_with_any(word, ["s", "x", "z", "ch", "sh"]) { return "{word}es" }
  if ends_with_any(word, ["ay", "ey", "oy", "buy", "guy"]) { return "{word}s" }
  if word.strip_suffix("y") is some(stem) { "{stem}ies" } else { "{word}s" }
}

fn ends_with_any(word: Str, endings: [Str]) -> Bool {
  endings.any(ending => word.ends_with(ending))
}
