// A path that has been taken apart and simplified.
part proofs/clean_path

import ./meaning { Reading, is_name, is_ordinary, reading, walked, with_backslashes }
import ./plain_line { as_plain_line }
import ./roots { Root, Style, current_folder, has_own_separators, split_root }
import ./unsafe_names { is_unsafe_name }
import ./walks { are_simplified, follow, simplify }

pub type CleanPath { pub readonly root: Root, pub readonly steps: List<Text> }
  claim are_simplified(@steps, @root.is_anchored)

// Why no relative path leads from a base to a target.
pub type NoRoute = different_roots | unknown_folder

pub NoRoute is Shown {
  fn text(self) -> Text {
    match self {
      :different_roots => "the paths have different roots"
      :unknown_folder => "the route would go through a folder that neither path names"
    }
  }
}

// Why a path can't be confined beneath a root.
pub type Escape = above_root | own_root | unsafe_name(Text)

pub Escape is Shown {
  fn text(self) -> Text {
    match self {
      :above_root => "the path climbs above its root"
      :own_root => "the path has a root or a drive of its own"
      :unsafe_name(name) => "the name \"{as_plain_line(name)}\" could lead outside the root"
    }
  }
}

pub fn CleanPath.new(take root: Root, take steps: List<Text>) -> CleanPath {
  proved require are_simplified(steps, root.is_anchored)

  CleanPath { root, steps }
}

pub fn CleanPath.parse(text: Str, style: Style) -> CleanPath {
  claim if style == :posix { succeeds }
  claim if succeeds { result.suits(style) }
  claim succeeds == (reading(text, style) succeeds)
  claim if fails problem { reading(text, style) fails problem }
  claim if succeeds { result.simplifies(reading(text, style)) }

  uniform = with_own_separators(text, style)
  prove if style == :windows {
    with_backslashes(text) == uniform and with_backslashes(uniform) == uniform
  }

  (root, rest) = split_root(uniform, style)
  proof parts_become_steps(rest, style, root.is_anchored)
  CleanPath { root, steps: simplify(rest, style.separator, root.is_anchored) }
}

pub fn with_own_separators(text: Str, style: Style) -> Text {
  claim has_own_separators(result, style)
  claim if has_own_separators(text, style) { result == text }
  claim result.size == text.size
  claim every i in 0..text.size {
    result[i] == if text[i] == '/' { style.separator } else { text[i] }
  }

  if style == :windows { text.replace("/", `\`) } else { text }
}

// Returns where `path` leads, if this is the current folder.
pub fn CleanPath.joined(take self, path: CleanPath) -> CleanPath {
  spec stays_on_volume = path.root.volume == :unnamed or path.root.volume == (old @root).volume
  claim result.root.volume == if stays_on_volume { (old @root).volume } else { path.root.volume }
  claim if stays_on_volume and not path.root.is_anchored {
    result.root == old @root
      and result.steps == walked(old @steps, path.steps, (old @root).is_anchored)
  } else {
    result.root.is_anchored == path.root.is_anchored and result.steps == path.steps
  }

  if path.root.volume != :unnamed and path.root.volume != @root.volume { return path }
  if path.root.is_anchored {
    return CleanPath { root: Root { volume: @root.volume, is_anchored: true }, steps: path.steps }
  }

  CleanPath { root: @root, steps: follow(@steps, path.steps, @root.is_anchored) }
}

// Joins a path that stays beneath this one.
pub fn CleanPath.confined(take self, path: CleanPath, style: Style) -> CleanPath fails Escape {
  claim if succeeds {
    result.root == old @root and result.steps == old @steps + path.steps
  }

  claim if succeeds { result == (old self).joined(path) }
  claim succeeds
    == (path.root == current_folder
      and every step in path.steps { is_name(step) and is_ordinary(step, style) })
  claim if path.root != current_folder { fails :own_root }
  claim if path.root == current_folder and path.steps.has("..") { fails :above_root }
  claim if fails :unsafe_name(name) { path.steps.has(name) and not is_ordinary(name, style) }

  spec first_unsafe = path.steps.find_where(step => not is_ordinary(step, style))
  claim if path.root == current_folder and not path.steps.has("..") and first_unsafe is some(at) {
    fails :unsafe_name(name) and name == path.steps[at]
  }

  if path.root != current_folder { fail :own_root }

  // Nothing cancels a "..", so a path that ever climbs above its start still begins with one.
  if path.steps.size > 0 and path.steps[0] == ".." { fail :above_root }

  for name in path.steps {
    if is_unsafe_name(name, style) { fail :unsafe_name(name) }
  }

  // Only names are left, so joining just appends them.
  proof walks.walk_down(@steps, path.steps, @root.is_anchored)
  @joined(path)
}

// Returns the relative path that leads from here to `target`.
pub fn CleanPath.route_to(self, target: CleanPath) -> CleanPath fails NoRoute {
  claim if succeeds {
    result.root == current_folder
      and walked(@steps, result.steps, @root.is_anchored) == target.steps
  }

  claim if succeeds {
    every step in result.steps { step == ".." or target.steps.has(step) }
  }

  // It only climbs as far as it has to.
  claim if succeeds {
    every shared in 0..=min(@steps.size, target.steps.size) {
      if @steps[..shared] == target.steps[..shared] {
        result.steps.size <= @steps.size + target.steps.size - 2 * shared
      }
    }
  }

  if @root != target.root { fail :different_roots }
  common = @steps.common_prefix(target.steps).size

  // Undoing a ".." would take the name of the folder that it left.
  if common < @steps.size and @steps[common] == ".." { fail :unknown_folder }

  var steps = List<Text>.filled(@steps.size - common, "..")
  proof walks.walk_route(@steps, target.steps, common, steps, @root.is_anchored)
  steps.extend(target.steps[common..])
  CleanPath { root: current_folder, steps }
}

pub fn CleanPath.written(self, style: Style) -> Text {
  @root.written_before(@steps.join("{Char(style.separator)}"), style)
}

// Whether this has a path's root, and the steps that are left of its parts.
pub spec fn CleanPath.simplifies(self, path: Reading) -> Bool {
  @root.volume.spelling() == path.volume
    and @root.is_anchored == path.is_anchored
    and @steps == walked([], path.parts, path.is_anchored)
}

// Whether this folder is that path or lies above it.
pub spec fn CleanPath.covers(self, path: CleanPath) -> Bool {
  @root == path.root and @steps.is_prefix_of(path.steps)
}

// Whether this path can be written in this style.
pub spec fn CleanPath.suits(self, style: Style) -> Bool {
  @root.suits(style) and have_no_separators(@steps, style)
}

spec fn have_no_separators(steps: [[u8]], style: Style) -> Bool {
  every step in steps { not step.has('/') and not step.has(style.separator) }
}
