// Regroups the filters under a branch whenever an editor comes or goes beneath it. Of the groupings
// that keep the tree balanced, it takes the one whose unions have the fewest bits set. That puts
// similar filters together, and lets a search skip more branches.
import ./node { Node, merge }

// Returns a branch with the leaves of both nodes.
pub fn regrouped(a: Node, b: Node) -> Node {
  claim is_regrouping(result, a, b)

  if a.height() > b.height() {
    rotated(a, b)
  } else if b.height() > a.height() {
    rotated(b, a)
  } else {
    exchanged(a, b)
  }
}

// Regrouping never changes who receives a ruling, and keeps each union exact and the tree balanced.
pub spec fn is_regrouping(top: Node, a: Node, b: Node) -> Bool {
  top.routes_as_both(a, b)
    and (if a.has_exact_unions() and b.has_exact_unions() { top.has_exact_unions() })
    and if a.is_balanced() and b.is_balanced() { restores_balance(top, a.height(), b.height()) }
}

// As in an AVL tree, one edit can leave two heights two apart.
pub spec fn restores_balance(top: Node, a: Int, b: Int) -> Bool {
  (if (a - b).abs() <= 2 {
    top.is_balanced() and max(a, b) <= top.height() <= max(a, b) + 1
  }) and if (a - b).abs() <= 1 { top.height() == max(a, b) + 1 }
}

// Pairs the short node with one of the tall node's children, if that's better or balance needs it.
fn rotated(tall: Node, short: Node) -> Node {
  proved require tall.height() > short.height()
  claim is_regrouping(result, tall, short)

  :branch(left, right, union, _) = tall else return merge(tall, short)
  (partner, lifted) = if is_better_partner(left, right, short) {
    (left, right)
  } else {
    (right, left)
  }

  if tall.height() - short.height() > 1 or merged_bits(partner, short) < union.set_count {
    merge(lifted, merge(partner, short))
  } else {
    merge(tall, short)
  }
}

// Height comes first, since moving the taller child down would unbalance the tree.
fn is_better_partner(child: Node, sibling: Node, short: Node) -> Bool {
  if child.height() != sibling.height() { return child.height() < sibling.height() }
  merged_bits(child, short) < merged_bits(sibling, short)
}

// Pairs up the four children of two nodes in the best of the three ways.
fn exchanged(left: Node, right: Node) -> Node {
  proved require left.height() == right.height()
  claim is_regrouping(result, left, right)

  :branch(a, b, left_union, _) = left else return merge(left, right)
  :branch(c, d, right_union, _) = right else return merge(left, right)
  a_with_b = left_union.set_count + right_union.set_count
  a_with_c = merged_bits(a, c) + merged_bits(b, d)
  a_with_d = merged_bits(a, d) + merged_bits(b, c)
  if a_with_b <= min(a_with_c, a_with_d) {
    merge(left, right)
  } else if a_with_c <= a_with_d {
    merge(merge(a, c), merge(b, d))
  } else {
    merge(merge(a, d), merge(b, c))
  }
}

fn merged_bits(a: Node, b: Node) -> Int { a.filter().union_count(b.filter()) }
