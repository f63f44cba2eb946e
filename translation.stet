// Translates paths between the two styles, by a map of the folders that are the same place.
part proofs/translation

import ./clean_path { CleanPath }
import ./folders { Folders }
import ./meaning {
  Place, are_good_pairs, carried, carried_steps, first_irreversible, first_unportable, folder_of,
  pair_problem,
}
import ./plain_line { as_plain_line }
import ./portable_names { is_portable_name }
import ./roots { BadRoot, Root, Style, current_folder }
import ./stand_ins { has_stand_in, swapped_steps }
import ./walks { are_simplified }

// A pair's two folders have the same place in their lists.
pub type PathMap { windows: Folders, posix: Folders }
  claim @windows.list.size == @posix.list.size
  claim are_absolute(@windows.list, :windows) and are_absolute(@posix.list, :posix)

// Why a map can't be made. The position counts from 1.
pub data BadPair { position: Int, reason: PairProblem }

pub type PairProblem = malformed(BadRoot) | not_absolute | repeated_folder

pub BadPair is Shown {
  fn text(self) -> Text { "pair {@position}: {@reason}" }
}

pub PairProblem is Shown {
  fn text(self) -> Text {
    match self {
      :malformed(problem) => "{problem}"
      :not_absolute => "a folder isn't absolute"
      :repeated_folder => "a folder is the same as an earlier pair's"
    }
  }
}

// Why a path that's well formed can't be translated.
pub type NoTranslation = needs_current_folder | no_pair | unportable_name(Text) | hidden

pub NoTranslation is Shown {
  fn text(self) -> Text {
    match self {
      :needs_current_folder => "the path depends on the current drive or a drive's current folder"
      :no_pair => "no pair of folders covers the path"
      :unportable_name(name) => "the name \"{as_plain_line(name)}\" isn't portable"
      :hidden => "the translation is hidden by another pair's folder, so it may name another place"
    }
  }
}

pub fn map_of(pairs: [(Text, Text)]) -> PathMap fails BadPair {
  claim succeeds == are_good_pairs(pairs)
  claim if succeeds { result.is_made_of(pairs) }
  claim if fails bad {
    1 <= bad.position <= pairs.size
      and are_good_pairs(pairs[..bad.position - 1])
      and pair_problem(pairs[..bad.position - 1], pairs[bad.position - 1]) == bad.reason
  }

  var windows = Folders.new(), posix = Folders.new()
  for index, pair in pairs {
    invariant are_good_pairs(pairs[..index])
    invariant are_absolute(windows.list, :windows) and are_absolute(posix.list, :posix)
    invariant are_folders_of(windows.list, pairs[..index], :windows)
    invariant are_folders_of(posix.list, pairs[..index], :posix)

    position = index + 1
    (windows_folder, posix_folder) = {
      (CleanPath.parse(pair.0, :windows), CleanPath.parse(pair.1, :posix))
    } catch problem {
      fail BadPair { position, reason: :malformed(problem) }
    }

    if not windows_folder.root.is_absolute(:windows) or not posix_folder.root.is_absolute(:posix) {
      fail BadPair { position, reason: :not_absolute }
    }

    proof repeats_match(windows.list, pairs[..index], windows_folder, :windows)
    proof repeats_match(posix.list, pairs[..index], posix_folder, :posix)
    if not windows.add(windows_folder) or not posix.add(posix_folder) {
      fail BadPair { position, reason: :repeated_folder }
    }
  }

  PathMap { windows, posix }
}

// Returns the same place in the other style. The refusals are tried in the order that's promised.
internal fn PathMap.translated(self, path: CleanPath, style: Style) -> CleanPath
    fails NoTranslation {
  pair = @pair_for(path, style)

  // The steps beneath the pair's folder are carried over, or all of them if there's no pair.
  depth = if pair is some(at) { @folders(style).list[at].steps.size } else { 0 }
  rest = path.steps[depth..]

  // A relative answer can't be hidden, so it isn't built until nothing can refuse it.
  check_portable(rest, style)
  absolute = if pair is some(at) { some(@carried_by_pair(at, rest, style)) } else { none }
  check_reversible(rest, style)
  absolute else carried_onto(current_folder, [], rest, style)
}

// Returns the position of the deepest pair that covers a path, or none for a relative path, which
// needs no pair.
fn PathMap.pair_for(self, path: CleanPath, style: Style) -> Size? fails NoTranslation {
  if path.root == current_folder { return none }
  if not path.root.is_absolute(style) { fail :needs_current_folder }
  @folders(style).deepest_covering(path) else fail :no_pair
}

// Carries some names from `style` onto a pair's other folder, unless the answer would be hidden.
fn PathMap.carried_by_pair(self, pair: Size, names: [Text], style: Style) -> CleanPath
    fails NoTranslation {
  proved require pair < @folders(style).list.size, are_simplified(names, true)

  folders = @folders(style.other())
  answer = carried_onto(folders.list[pair].root, folders.list[pair].steps, names, style)

  // The pair's folder covers the answer, so any that's found instead is deeper.
  if folders.deepest_covering(answer) != pair { fail :hidden }
  answer
}

// Returns the path that has `root` and `start` as they are, and then `rest` carried from `style`.
fn carried_onto(root: Root, start: [Text], rest: [Text], style: Style) -> CleanPath {
  proved require are_simplified(start + rest, root.is_anchored)
  claim result.root == root and result.steps == start + carried_steps(rest, style)

  // No name becomes a "." or a "..", so the path stays clean.
  proof stand_ins.swap_keeps_kinds_of_step(rest, style)
  swapped = swapped_steps(rest, style)

  // Adding the steps to an empty list would copy them again.
  CleanPath.new(root, if start.is_empty() { swapped } else { start + swapped })
}

fn PathMap.folders(self, style: Style) -> read Folders {
  if style == :windows { @windows } else { @posix }
}

fn check_portable(steps: [Text], style: Style) fails NoTranslation {
  claim succeeds == (first_unportable(steps, style) is none)
  claim if first_unportable(steps, style) is some(at) {
    fails :unportable_name(name) and name == steps[at]
  }

  for step in steps {
    if step != ".." and not is_portable_name(step, style) { fail :unportable_name(step) }
  }
}

// A stand-in that's already in a POSIX name would come back from Windows as its character, and so
// name another file. This is checked last, so that it never takes the place of another refusal.
fn check_reversible(steps: [Text], style: Style) fails NoTranslation {
  claim succeeds == (first_irreversible(steps, style) is none)
  claim if first_irreversible(steps, style) is some(at) {
    fails :unportable_name(name) and name == steps[at]
  }

  if style == :windows { return }
  for step in steps {
    if has_stand_in(step) { fail :unportable_name(step) }
  }
}

spec fn are_absolute(folders: [CleanPath], style: Style) -> Bool {
  every folder in folders { folder.root.is_absolute(style) and folder.suits(style) }
}

spec fn PathMap.is_made_of(self, pairs: [(Text, Text)]) -> Bool {
  are_folders_of(@windows.list, pairs, :windows) and are_folders_of(@posix.list, pairs, :posix)
}

spec fn are_folders_of(folders: [CleanPath], pairs: [(Text, Text)], style: Style) -> Bool {
  folders.size == pairs.size
    and every at, folder in folders { place_of(folder) == folder_of(pairs[at], style) }
}

pub spec fn place_of(path: CleanPath) -> Place {
  Place { volume: path.root.volume.spelling(), names: path.steps }
}
