// The folders that a map has in one style.
import ./clean_path { CleanPath }
import ./roots { Root }

// A list of different folders. They're also kept as a tree, so that looking a path up takes one
// step for each of its names, however many folders there are.
pub type Folders {
  pub readonly list: List<CleanPath> = [],

  // Each entry is a node, which is known by its position. If a listed folder ends there, the value
  // is that folder's place in the list.
  tree: Map<Branch, Size?> = Map(),
}

// What leads to a node: a root, or a name beneath another node.
type Branch = top(Root) | child(Int, Text)

pub fn Folders.new() -> Folders { Folders {} }

// Adds a folder to the end of the list. Returns false if it's already there.
pub fn Folders.add(edit self, take folder: CleanPath) -> Bool {
  var node = @tree.position_or_insert(:top(folder.root), none)
  for name in folder.steps { node = @tree.position_or_insert(:child(node, name), none) }

  if @tree.value_at(node) is not none { return false }
  @tree.value_at(node) = @list.size
  @list.push(folder)
  true
}

// Returns the place in the list of the deepest folder that is this path or lies above it.
pub fn Folders.deepest_covering(self, path: CleanPath) -> Size? {
  var node = try @tree.position(:top(path.root))
  var deepest = @tree.value_at(node)
  for name in path.steps {
    node = @tree.position(:child(node, name)) else break
    deepest = @tree.value_at(node) else deepest
  }

  deepest
}
