fn sketch_of_words(first: Int, count: Size) -> Sketch {
  Sketch.of(Filter.of_text(List.filled_by(count, i => "word{first + i}").join(" ")))
}

test "likeness follows how much vocabulary two chapters share, whether they're short or long" {
  count = each(40, 4000)
  chapter = sketch_of_words(0, count)
  expect chapter.likeness(chapter) == 256

  // These two share a third of all their words.
  expect 55 < chapter.likeness(sketch_of_words(count / 2, count)) < 120
  expect chapter.likeness(sketch_of_words(count, count)) < 30
}
