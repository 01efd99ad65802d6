test "a chain lists its items in order, and a copy doesn't see later ones" (
  first: List<Int>,
  later: List<Int>,
) {
  var chain = Chain<Int>()
  for item in first { chain.push(item) }

  before = copy chain
  for item in later { chain.push(item) }

  expect before.to_list() == first
  expect chain.to_list() == first + later
}
