expect plurals("mail") == ["mails"]
expect plurals("key") == ["keys"]
expect plurals("index") == ["indexes", "indices"]

test "the dictionary's plural is among those given" {
  pairs = """
    dress/dresses box/boxes church/churches epoch/epochs brush/brushes quiz/quizzes story/stories
    soliloquy/soliloquies guy/guys standby/standbys photo/photos hero/heroes roof/roofs
    bookshelf/bookshelves midwife/midwives chairwoman/chairwomen human/humans
    grandchild/grandchildren dormouse/dormice thesis/theses appendix/appendices
    criterion/criteria addendum/addenda cactus/cacti formula/formulae bureau/bureaux
    """
  for pair in pairs.words() {
    (singular, some(plural)) = pair.cut('/') else panic("{pair} has no plural")
    expect plurals(singular).has(plural)
  }
}
