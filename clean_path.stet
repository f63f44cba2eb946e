// A path that has been taken apart and simplified.
import ./roots { Root, Style, split_root }

// Each step is a name or "..". Any ".." comes before the names, and an anchored path has none.
pub data CleanPath { root: Root, steps: List<Text> }

pub fn CleanPath.parse(text: Str, style: Style) -> CleanPath {
  uniform: Text = if style == :windows { text.replace("/", `\`) } else { text }
  (root, rest) = split_root(uniform, style)
  var path = CleanPath { root, steps: [] }
  for part in rest.split(style.separator) { path.take_step(part) }
  path
}

// Follows one of the parts between a path's separators.
fn CleanPath.take_step(edit self, part: Str) {
  if part == "" or part == "." { return }
  if part != ".." {
    @steps.push(part)
  } else if @steps.last() is some(last) and last != ".." {
    _ = @steps.pop()
  } else if not @root.is_anchored {  // The top folder is its own parent.
    @steps.push(part)
  }
}

// Returns where `path` leads, if this is the current folder.
pub fn CleanPath.joined(take self, path: CleanPath) -> CleanPath {
  if path.root.volume != :unnamed and path.root.volume != @root.volume { return path }
  if path.root.is_anchored {
    return CleanPath { root: Root { volume: @root.volume, is_anchored: true }, steps: path.steps }
  }

  for step in path.steps { @take_step(step) }
  self
}

pub fn CleanPath.written(self, style: Style) -> Text {
  @root.written_before(@steps.join("{Char(style.separator)}"), style)
}
