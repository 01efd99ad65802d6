import random

// With so few editors and bits, steps often overlap.
type FewIds = Int where 0 <= it < 12
type FewBits = Int where 0 <= it < 8
type Step = put(FewIds, List<FewBits>) | remove(FewIds)

// The model has each editor's bits in a list, and asks every editor.
type Model = Map<Int, List<Int>>

fn recipients(model: Model, forms: [Fingerprint]) -> List<Int> {
  model.keys().filter(id => forms.any(form => form.all(bit => model[id].has(bit)))).sorted()
}

// Returns the bits beneath a node, and checks each branch against them on the way.
fn checked_bits(top: Node, model: Model) -> Set<Int> {
  bits = match top {
    :leaf(id, _, _) => Set.of(model[id])
    :branch(left, right, _, _) => checked_bits(left, model).union(checked_bits(right, model))
  }

  expect top.filter().set_count == bits.size
  expect bits.all(bit => top.filter().has_bit(bit))
  bits
}

fn Tree.check(self, model: Model, forms: [Fingerprint]) {
  expect @search(forms).sorted() == recipients(model, forms)
  if @root is some(root) { _ = checked_bits(root, model) }
}

test "a small tree agrees with asking every editor" (
  steps: List<Step>,
  forms: List<List<FewBits>>,
) {
  var tree = Tree(), model: Model = Map()
  for step in steps {
    match step {
      :put(id, bits) => {
        tree.put(id, Filter.of(bits.map(bit => bloom.Position(bit))))
        model[id] = bits.map(bit => Int(bit))
      }
      :remove(id) => {
        tree.remove(id)
        model.swap_remove(id)
      }
    }

    tree.check(model, forms.map(form => form.map(bit => bloom.Position(bit))))
  }
}

fn random_bits(edit rng: random.Rng, count: Size, below: Int) -> Fingerprint {
  List.filled_by(count, _ => bloom.Position(rng.below(below)))
}

test "a tree agrees with asking every editor, as it grows deep and then empties" {
  var tree = Tree(), model: Model = Map(), rng = random.new(1)
  for _ in 0..300 {
    id = rng.below(150)
    bits = random_bits(edit rng, 8, 64)
    tree.put(id, Filter.of(bits))
    model[id] = bits.map(bit => Int(bit))
    tree.check(model, [random_bits(edit rng, 2, 64), random_bits(edit rng, 2, 64)])
  }

  for id in 0..150 {
    tree.remove(id)
    model.swap_remove(id)
    tree.check(model, [random_bits(edit rng, 1, 64)])
  }

  expect tree.root is none
}

// A chapter has some words that every book uses, some of its own book's, and some of its own.
fn chapter_of(book: Int, edit rng: random.Rng) -> Filter {
  of_book = random_bits(edit rng, 400, 600).map(word => scattered(1000 * (book + 1) + word))
  common = random_bits(edit rng, 400, 600).map(word => scattered(word))
  Filter.of([hero_of(book)] + of_book + common + random_bits(edit rng, 400, bloom.bit_count))
}

// A word that's in every chapter of one book.
fn hero_of(book: Int) -> bloom.Position { scattered(1000 * (book + 1) + 999) }

fn scattered(word: Int) -> bloom.Position { u32(word * 162_013 % bloom.bit_count) }

test "a new chapter's neighbor is from the same book" {
  var tree = Tree(), rng = random.new(2)
  for book in 0..16 { tree.put(book, chapter_of(book, edit rng)) }

  root = tree.root else panic("the tree is empty")
  for book in 0..16 {
    expect most_alike(root, Sketch.of(chapter_of(book, edit rng))).id == book
  }
}

// How many filters a search looks at.
fn search_cost(top: Node, form: Fingerprint) -> Int {
  :branch(left, right, union, _) = top else return 1
  if union.contains(form) { 1 + search_cost(left, form) + search_cost(right, form) } else { 1 }
}

// A book's 16 chapters cost 39 looks if they have a branch to themselves, and about 135 if they're
// scattered at random.
test "a book's chapters stay close together as editors come, go and change books" {
  var tree = Tree(), rng = random.new(3), ids = List.filled_by(256, i => i)
  for book_stride in [1, 16, 4] {
    rng.shuffle(edit ids)
    for id in ids { tree.put(id, chapter_of(id / book_stride % 16, edit rng)) }

    root = tree.root else panic("the tree is empty")
    costs = List.filled_by(16, book => search_cost(root, [hero_of(book)]))
    expect costs.sum() / 16 <= 50
  }
}

test "the tree stays shallow when every filter is the same" {
  var tree = Tree()
  for id in 0..500 { tree.put(id, Filter.of([1, 2, 3])) }

  expect tree.root is some(root) and root.height() <= 12
}
