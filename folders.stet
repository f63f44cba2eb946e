// The folders that a map has in one style.
part proofs/folders

import ./clean_path { CleanPath }
import ./roots { Root }

// A list of different folders. They're also kept as a tree, so that looking a path up takes one
// step for each of its names, however many folders there are.
pub type Folders { pub readonly list: List<CleanPath> = [], tree: Tree = Map() }
  // Each listed folder leads to a node that has its place, and no other node has one.
  claim every at, folder in @list {
    node_of(@tree, folder.root, folder.steps) is some(node) and @tree.value_at(node) == at
  }

  claim every node in 0..@tree.size {
    if @tree.value_at(node) is some(at) {
      at < @list.size and node_of(@tree, @list[at].root, @list[at].steps) == node
    }
  }

// Each entry is a node, which is known by its position. If a listed folder ends there, the value is
// that folder's place in the list.
type Tree = Map<Branch, Size?>

// What leads to a node: a root, or a name beneath another node.
type Branch = top(Root) | child(Int, Text)

pub fn Folders.new() -> Folders { Folders {} }

// Adds a folder to the end of the list. Returns false if it's already there.
pub fn Folders.add(edit self, take folder: CleanPath) -> Bool {
  claim result == not (old @list).has(old folder)
  claim @list == if result { old @list + [old folder] } else { old @list }

  node = grow_to(edit @tree, folder)
  if @tree.value_at(node) is some(at) {
    proof one_path_to_a_node(@tree, folder.root, folder.steps, @list[at].root, @list[at].steps)
    return false
  }

  spec grown = @tree
  @tree.value_at(node) = @list.size
  proof nodes_stay(grown, @tree, folder.root, folder.steps)
  @list.push(folder)
  true
}

// Returns a folder's node, adding any that are missing on the way to it.
fn grow_to(edit tree: Tree, folder: CleanPath) -> Int {
  claim node_of(tree, folder.root, folder.steps) == result
  claim has_grown(old tree, tree)

  var node = tree.position_or_insert(:top(folder.root), none)
  for depth, name in folder.steps {
    invariant node_of(tree, folder.root, folder.steps[..depth]) == node

    spec before = tree
    node = tree.position_or_insert(:child(node, name), none)
    proof nodes_stay(before, tree, folder.root, folder.steps[..depth])
  }

  node
}

// Returns the place in the list of the deepest folder that is this path or lies above it.
pub fn Folders.deepest_covering(self, path: CleanPath) -> Size? {
  claim if result is some(at) { at < @list.size and @list[at].covers(path) }
  claim every other, folder in @list {
    if folder.covers(path) {
      result is some(at) and (other == at or folder.steps.size < @list[at].steps.size)
    }
  }

  proof last_listed_is_deepest(self, path.root, path.steps)
  proof dead_end(@tree, path.root, path.steps, 0)
  var node = try @tree.position(:top(path.root))
  var deepest = @tree.value_at(node)
  for depth, name in path.steps {
    invariant node_of(@tree, path.root, path.steps[..depth]) == node
    invariant deepest == last_listed(@tree, path.root, path.steps[..depth])

    proof dead_end(@tree, path.root, path.steps, depth + 1)
    node = @tree.position(:child(node, name)) else break
    deepest = @tree.value_at(node) else deepest
  }

  deepest
}
