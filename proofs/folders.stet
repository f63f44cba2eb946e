part of folders

// The node that a path leads to, if the tree goes that far.
spec fn node_of(tree: Tree, root: Root, names: [Text]) -> Int? {
  claim if result is some(node) { 0 <= node < tree.size }

  name = names.last() else return tree.position(:top(root))
  parent = try node_of(tree, root, names[..names.size - 1])

  // No real name is this long, but a proof's can be, and then it doesn't fit in a Branch. This
  // project is proved without the test, but one that adds the package isn't (test/callers.sh).
  if name.size > Size.max_items() { return none }
  tree.position(:child(parent, name))
}

// The place in the list of the last folder that a path passes or ends at.
spec fn last_listed(tree: Tree, root: Root, names: [Text]) -> Size? {
  if node_of(tree, root, names) is some(node) and tree.value_at(node) is some(at) { return at }
  if names.size == 0 { none } else { last_listed(tree, root, names[..names.size - 1]) }
}

spec fn keeps_nodes(before: Tree, after: Tree) -> Bool {
  before.size <= after.size
    and every node in 0..before.size { after.key_at(node) == before.key_at(node) }
}

// Whether the only change is new nodes, at which no listed folder ends.
spec fn has_grown(before: Tree, after: Tree) -> Bool {
  keeps_nodes(before, after) and every node in 0..after.size {
    after.value_at(node) == if node < before.size { before.value_at(node) } else { none }
  }
}

proof fn nodes_stay(before: Tree, after: Tree, root: Root, names: [Text]) {
  require keeps_nodes(before, after), node_of(before, root, names) is not none
  claim node_of(after, root, names) == node_of(before, root, names)

  if names.size > 0 { nodes_stay(before, after, root, names[..names.size - 1]) }
}

proof fn one_path_to_a_node(
  tree: Tree,
  root: Root,
  names: [Text],
  other_root: Root,
  others: [Text],
) {
  require node_of(tree, root, names) is not none
  require node_of(tree, root, names) == node_of(tree, other_root, others)
  claim root == other_root and names == others

  if names.size > 0 and others.size > 0 {
    one_path_to_a_node(tree, root, names[..names.size - 1], other_root, others[..others.size - 1])
  }
}

// Once a path has left the tree, its other names make no difference.
proof fn dead_end(tree: Tree, root: Root, names: [Text], depth: Int) {
  require 0 <= depth <= names.size
  claim if node_of(tree, root, names[..depth]) is none {
    node_of(tree, root, names) is none
      and last_listed(tree, root, names) == last_listed(tree, root, names[..depth])
  }

  if depth < names.size { dead_end(tree, root, names[..names.size - 1], depth) }
}

proof fn last_listed_is_deepest(folders: Folders, root: Root, names: [Text]) {
  spec list = folders.list
  spec found = last_listed(folders.tree, root, names)
  claim if found is some(at) {
    at < list.size and list[at].root == root and list[at].steps.is_prefix_of(names)
  }

  claim every other, folder in list {
    if folder.root == root and folder.steps.is_prefix_of(names) {
      found is some(at) and (other == at or folder.steps.size < list[at].steps.size)
    }
  }

  if node_of(folders.tree, root, names) is some(node) and folders.tree.value_at(node) is some(at) {
    one_path_to_a_node(folders.tree, root, names, list[at].root, list[at].steps)
  } else if names.size > 0 {
    last_listed_is_deepest(folders, root, names[..names.size - 1])
  }
}
