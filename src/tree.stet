// The tree of merged filters, with a leaf for each editor.
import ./bloom { Filter, Fingerprint }
import ./node { EditorId, Node, merge }
import ./regroup { regrouped }
import ./sketch { Sketch }

pub type Tree { root: Node? = none }
  claim if @root is some(root) { root.has_exact_unions() and root.is_balanced() }
  claim if @root is some(root) {
    every editor: EditorId { root.leaf_count(editor) <= 1 }
  }

pub fn Tree.new() -> Tree { Tree {} }

// How many times this editor gets a ruling that has these forms.
pub spec fn Tree.deliveries(self, editor: EditorId, forms: [Fingerprint]) -> Int {
  if @root is some(root) { root.deliveries(editor, forms) } else { 0 }
}

pub fn Tree.search(self, forms: [Fingerprint]) -> List<EditorId> {
  claim every editor: EditorId { result.count_of(editor) == @deliveries(editor, forms) }

  if @root is some(root) { root.search(forms) } else { [] }
}

// Adds an editor's filter, or replaces the one that they have.
pub fn Tree.put(edit self, id: EditorId, filter: Filter) {
  claim every editor: EditorId {
    every forms: List<Fingerprint> {
      @deliveries(editor, forms)
        == if editor == id {
          Int(filter.contains_any(forms))
        } else {
          (old self).deliveries(editor, forms)
        }
    }
  }

  @remove(id)
  sample = Sketch.of(filter)
  leaf = Node.leaf(id, filter, sample)
  @root = if @root is some(root) {
    with_leaf(root, leaf, most_alike(root, sample).id)
  } else {
    leaf
  }
}

// Does nothing if the editor isn't there.
pub fn Tree.remove(edit self, id: EditorId) {
  claim if @root is some(root) { root.leaf_count(id) == 0 }
  claim every editor: EditorId {
    every forms: List<Fingerprint> {
      @deliveries(editor, forms)
        == if editor == id { 0 } else { (old self).deliveries(editor, forms) }
    }
  }

  if @root is some(root) and root.has(id) { @root = without(root, id) }
}

data Match { id: EditorId, likeness: Int }

// This looks at every leaf. The unions near the root have nearly all their bits set, so they can't
// say which way to go.
fn most_alike(top: Node, newcomer: Sketch) -> Match {
  match top {
    :leaf(id, _, sample) => Match { id, likeness: sample.likeness(newcomer) }
    :branch(left, right, _, _) => {
      (a, b) = (most_alike(left, newcomer), most_alike(right, newcomer))
      if a.likeness > b.likeness { a } else { b }
    }
  }
}

// Adds a leaf beside the neighbor's.
fn with_leaf(top: Node, leaf: Node, neighbor: EditorId) -> Node {
  proved require top.has_exact_unions() and leaf is :leaf(_, _, _)
  claim result.has_exact_unions()
  claim result.routes_as_both(top, leaf)
  claim if top.is_balanced() {
    result.is_balanced() and 0 <= result.height() - top.height() <= 1
  }

  :branch(left, right, _, _) = top else return merge(top, leaf)
  if left.has(neighbor) {
    regrouped(with_leaf(left, leaf, neighbor), right)
  } else {
    regrouped(with_leaf(right, leaf, neighbor), left)
  }
}

// Returns none if the editor's leaf was the only one.
fn without(top: Node, id: EditorId) -> Node? {
  proved require top.has_exact_unions() and top.leaf_count(id) == 1
  claim (result is none) == (top is :leaf(_, _, _))
  claim if result is some(rest) and top.is_balanced() {
    rest.is_balanced() and 0 <= top.height() - rest.height() <= 1
  }

  claim if result is some(rest) {
    rest.has_exact_unions()
      and (every editor: EditorId {
        rest.leaf_count(editor) == if editor == id { 0 } else { top.leaf_count(editor) }
      })
      and every editor: EditorId {
        every forms: List<Fingerprint> {
          rest.deliveries(editor, forms)
            == if editor == id { 0 } else { top.deliveries(editor, forms) }
        }
      }
  }

  :branch(left, right, _, _) = top else return none
  (holder, other) = if left.has(id) { (left, right) } else { (right, left) }
  if without(holder, id) is some(rest) { regrouped(rest, other) } else { other }
}
