// The nodes of the tree of merged filters. They never change, so an edit builds a new path from the
// root and shares the rest.
import ./bloom { Filter, Fingerprint }
import ./sketch { Sketch }

pub type EditorId = Int

pub type Node =
  | leaf(id: EditorId, filter: Filter, sketch: Sketch)
  | branch(left: Frozen<Node>, right: Frozen<Node>, union: Filter, height: Size)

pub fn Node.filter(self) -> read Filter {
  match self {
    :leaf(_, filter, _) => filter
    :branch(_, _, union, _) => union
  }
}

pub fn Node.height(self) -> Size {
  match self {
    :leaf(_, _, _) => 0
    :branch(_, _, _, height) => height
  }
}

// Whether any editor's filter beneath this node has the bit.
pub spec fn Node.leaves_have_bit(self, position: Int) -> Bool {
  match self {
    :leaf(_, filter, _) => filter.has_bit(position)
    :branch(left, right, _, _) => left.leaves_have_bit(position) or right.leaves_have_bit(position)
  }
}

// Every branch equals the bitwise union of the filters beneath it.
pub spec fn Node.has_exact_unions(self) -> Bool {
  :branch(left, right, union, _) = self else return true
  left.has_exact_unions()
    and right.has_exact_unions()
    and every position: Int { union.has_bit(position) == @leaves_have_bit(position) }
}

pub spec fn Node.is_balanced(self) -> Bool {
  :branch(left, right, _, height) = self else return true
  left.is_balanced()
    and right.is_balanced()
    and height == max(left.height(), right.height()) + 1
    and (left.height() - right.height()).abs() <= 1
}

// How many of the leaves belong to this editor.
pub spec fn Node.leaf_count(self, editor: EditorId) -> Int {
  claim result >= 0

  match self {
    :leaf(id, _, _) => Int(id == editor)
    :branch(left, right, _, _) => left.leaf_count(editor) + right.leaf_count(editor)
  }
}

// How many times this editor would get a ruling if every leaf were asked, and no branch.
pub spec fn Node.deliveries(self, editor: EditorId, forms: [Fingerprint]) -> Int {
  claim 0 <= result <= @leaf_count(editor)

  match self {
    :leaf(id, filter, _) => Int(id == editor and filter.contains_any(forms))
    :branch(left, right, _, _) => left.deliveries(editor, forms) + right.deliveries(editor, forms)
  }
}

// This node has the editors of the two others, and they get the same rulings here as there.
pub spec fn Node.routes_as_both(self, a: Node, b: Node) -> Bool {
  every editor: EditorId {
    @leaf_count(editor) == a.leaf_count(editor) + b.leaf_count(editor)
      and every forms: List<Fingerprint> {
        @deliveries(editor, forms) == a.deliveries(editor, forms) + b.deliveries(editor, forms)
      }
  }
}

pub fn merge(left: Node, right: Node) -> Node {
  claim if left.has_exact_unions() and right.has_exact_unions() { result.has_exact_unions() }
  claim result.routes_as_both(left, right)

  height = max(left.height(), right.height()) + 1
  :branch(Frozen.of(left), Frozen.of(right), left.filter().union(right.filter()), height)
}

pub fn Node.has(self, editor: EditorId) -> Bool {
  claim result == (@leaf_count(editor) > 0)

  match self {
    :leaf(id, _, _) => id == editor
    :branch(left, right, _, _) => left.has(editor) or right.has(editor)
  }
}

// Returns the editors whose filters contain any of the forms.
pub fn Node.search(self, forms: [Fingerprint]) -> List<EditorId> {
  proved require @has_exact_unions()
  claim every editor: EditorId { result.count_of(editor) == @deliveries(editor, forms) }

  if not @filter().contains_any(forms) {
    proof skipping_misses_nobody(self, forms)
    return []
  }

  match self {
    :leaf(id, _, _) => [id]
    :branch(left, right, _, _) => left.search(forms) + right.search(forms)
  }
}

proof fn skipping_misses_nobody(node: Node, forms: [Fingerprint]) {
  require node.has_exact_unions(), not node.filter().contains_any(forms)
  claim every editor: EditorId { node.deliveries(editor, forms) == 0 }

  if node is :branch(left, right, _, _) {
    skipping_misses_nobody(left, forms)
    skipping_misses_nobody(right, forms)
  }
}
