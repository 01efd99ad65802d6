// There's a case for each rule and each ending in README.md.
test plurals {
  "mail"        => ["mails"]
  "month"       => ["months"]
  "dress"       => ["dresses"]
  "tax"         => ["taxes"]
  "brush"       => ["brushes"]
  "story"       => ["stories"]
  "soliloquy"   => ["soliloquies"]
  "day"         => ["days"]
  "key"         => ["keys"]
  "toy"         => ["toys"]
  "buy"         => ["buys"]
  "guy"         => ["guys"]
  "formula"     => ["formulas", "formulae"]
  "standby"     => ["standbies", "standbys"]
  "epoch"       => ["epoches", "epochs"]
  "child"       => ["childs", "children"]
  "bureau"      => ["bureaus", "bureaux"]
  "phenomenon"  => ["phenomenons", "phenomena"]
  "index"       => ["indexes", "indices"]
  "shelf"       => ["shelfs", "shelves"]
  "wife"        => ["wifes", "wives"]
  "foot"        => ["foots", "feet"]
  "goose"       => ["gooses", "geese"]
  "thesis"      => ["thesises", "theses"]
  "appendix"    => ["appendixes", "appendices"]
  "woodlouse"   => ["woodlouses", "woodlice"]
  "schema"      => ["schemas", "schemae", "schemata"]
  "woman"       => ["womans", "women"]
  "mouse"       => ["mouses", "mice"]
  "hero"        => ["heros", "heroes"]
  "ox"          => ["oxes", "oxen"]
  "salesperson" => ["salespersons", "salespeople"]
  "criterion"   => ["criterions", "criteria"]
  "tooth"       => ["tooths", "teeth"]
  "addendum"    => ["addendums", "addenda"]
  "cactus"      => ["cactuses", "cacti"]
  "quiz"        => ["quizes", "quizzes"]
}

test "the dictionary's plural is among those given" {
  pairs = """
    dress/dresses box/boxes church/churches epoch/epochs brush/brushes quiz/quizzes story/stories
    soliloquy/soliloquies guy/guys standby/standbys photo/photos hero/heroes roof/roofs
    bookshelf/bookshelves midwife/midwives chairwoman/chairwomen human/humans
    grandchild/grandchildren dormouse/dormice thesis/theses appendix/appendices
    criterion/criteria addendum/addenda cactus/cacti formula/formulae bureau/bureaux
    """
  for pair in pairs.words() {
    (singular, some(plural)) = pair.cut('/') else panic("{pair} has no plural")
    expect plurals(singular).has(plural)
  }
}
