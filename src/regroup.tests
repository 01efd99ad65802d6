import ./bloom { Filter, Fingerprint }
import ./sketch { Sketch }

// Editors 1 and 2 have similar filters, and so do 3 and 4.
fn leaf(id: Int) -> Node {
  shared_bits: Fingerprint = if id <= 2 { [10, 11, 12] } else { [20, 21, 22] }
  filter = Filter.of(shared_bits + [bloom.Position(id)])
  :leaf(id, filter, Sketch.of(filter))
}

fn pair(a: Int, b: Int) -> Node { merge(leaf(a), leaf(b)) }

fn shape(top: Node) -> Text {
  match top {
    :leaf(id, _, _) => "{id}"
    :branch(left, right, _, _) => "({[shape(left), shape(right)].sorted().join(" ")})"
  }
}

expect shape(regrouped(pair(1, 2), pair(3, 4))) == "((1 2) (3 4))"
expect shape(regrouped(pair(1, 3), pair(2, 4))) == "((1 2) (3 4))"
expect shape(regrouped(pair(1, 3), pair(4, 2))) == "((1 2) (3 4))"

expect shape(regrouped(pair(1, 2), leaf(3))) == "((1 2) 3)"
expect shape(regrouped(pair(1, 3), leaf(2))) == "((1 2) 3)"
expect shape(regrouped(leaf(2), pair(3, 1))) == "((1 2) 3)"

test "balance comes before likeness" {
  expect shape(regrouped(merge(pair(3, 4), leaf(5)), leaf(1))) == "((1 5) (3 4))"
}
