type Step = push(Int) | pop

fn drained(take chain: Chain<Int>) -> List<Int> {
  var items = List<Int>()
  while chain.pop() is some(item) { items.push(item) }

  items
}

test "a chain gives its items in order, and a copy doesn't see later changes" (steps: List<Step>) {
  var chain = Chain<Int>(), model = List<Int>()
  for step in steps {
    (chain_before, model_before) = (copy chain, copy model)
    match step {
      :push(item) => {
        chain.push(item)
        model.push(item)
      }
      :pop => expect chain.pop() == if model.is_empty() { none } else { model.remove(0) }
    }

    expect chain.size == model.size
    expect drained(chain_before) == model_before
  }

  expect drained(chain) == model
}
