// Cleans and translates file paths by their text alone. It never looks at a file system, so it
// knows nothing of symbolic links.

pub module

must not panic

import ./clean_path { CleanPath }
import ./roots
import ./translation

// How a path is written. A :posix path has slashes. A :windows path has either kind of slash, and
// may begin with a drive or a network share.
pub type Style = roots.Style

// Why the start of a Windows path can't be read: :incomplete_share or :device_path.
pub type BadRoot = roots.BadRoot

// Why there's no route. It's :different_roots if the paths are on different drives or shares, if
// only one names a drive, or if only one is absolute. It's :unknown_folder if the base begins with
// more ".." steps than the target, since the way back down would take a name that neither gives.
pub type NoRoute = clean_path.NoRoute

// Why a confined join was refused. It's :above_root if the path climbs above the root, even to come
// back, and :own_root if it's absolute or names a drive. It's :unsafe_name(name) if the system
// could read a name as something outside the root: one with a NUL byte, or in the Windows style, a
// device such as "nul.txt", one with ':' or '?', or one that's only dots and spaces.
pub type Escape = clean_path.Escape

// Says which Windows and POSIX folders are the same place. `path_map` makes one.
pub type PathMap = translation.PathMap

// Why a map can't be made: the `position` of its first bad pair, counting from 1, and the `reason`.
pub type BadPair = translation.BadPair

// What's wrong with a pair. It's :malformed(problem) if the Windows folder can't be read,
// :not_absolute if either folder isn't, as `\a` and `C:a` aren't, and :repeated_folder if either is
// the same as an earlier pair's in that style, once they're cleaned.
pub type PairProblem = translation.PairProblem

// Why a path can't be translated. The first of these that applies is given:
// - :needs_current_folder if it depends on Windows' current drive or a drive's current folder, as
//   `\a` and `C:a` do.
// - :no_pair if it's absolute, and no pair covers it.
// - :unportable_name(name) for the first name to be carried over that has a character below the
//   space or a backslash, ends in a dot or a space, or is a Windows device. Nor can it have a
//   character from U+10FE80 to U+10FEFF, which stands for a byte that isn't UTF-8. A Windows name
//   can't have any of `" * : < > ? |` either. The name is given as it was written.
// - :hidden if a deeper pair's folder covers the answer, which may then name another place.
// - :unportable_name(name) for the first POSIX name to be carried over that already has a stand-in,
//   since it would come back as another name.
pub type NoTranslation = translation.NoTranslation

// Returns the path without doubled or trailing separators, "." steps, or any ".." that can be
// resolved. A path with nothing left is ".". A Windows path gets backslashes, its drive in upper
// case, and its server and share in lower case.
pub fn clean(path: Str, style: Style) -> Text fails BadRoot {
  claim terminates

  CleanPath.parse(path, style).written(style)
}

// Returns the clean path that `path` leads to from the folder `base`. An absolute path replaces the
// base, as does one on another drive, and `\a` keeps only the base's drive or share.
pub fn join(base: Str, path: Str, style: Style) -> Text fails BadRoot {
  claim terminates

  CleanPath.parse(base, style).joined(CleanPath.parse(path, style)).written(style)
}

// Returns the route from the folder `base` to `target`, which is a clean relative path. Joining
// `base` to it gives exactly `clean(target)`, so names match only if their case does, even in the
// Windows style.
pub fn relative(base: Str, target: Str, style: Style) -> Text fails BadRoot | NoRoute {
  claim terminates

  CleanPath.parse(base, style).route_to(CleanPath.parse(target, style)).written(style)
}

// Joins `path` to `root`, unless it would leave it. The result is the clean root itself or a path
// beneath it. Use this, and not `join`, for a path that you don't trust.
pub fn confine(root: Str, path: Str, style: Style) -> Text fails BadRoot | Escape {
  claim terminates

  CleanPath.parse(root, style).confined(CleanPath.parse(path, style), style).written(style)
}

// Makes a map from pairs, each a Windows folder and then the POSIX folder that is the same place.
// Their order never changes a translation. The folders are cleaned, and their names are trusted.
pub fn path_map(pairs: [(Text, Text)]) -> PathMap fails BadPair {
  claim terminates

  translation.map_of(pairs)
}

// Returns the clean path, in the other style, of a path that's written in `style`. A relative path
// keeps its steps. An absolute one uses the deepest pair whose folder is that path or lies above
// it. In the names that are carried over, each of `" * : < > ? |` becomes its stand-in on Windows,
// which is at U+F000 plus its code, and each stand-in becomes its character on POSIX. Translating
// the answer back gives exactly `clean(path)`.
pub fn translate(map: PathMap, path: Str, style: Style) -> Text fails BadRoot | NoTranslation {
  claim terminates

  map.translated(CleanPath.parse(path, style), style).written(style.other())
}
