// Cleans file paths by their text alone. It never looks at a file system, so it knows nothing of
// symbolic links.

pub module

must not panic

import ./clean_path { CleanPath }
import ./roots

// How a path is written. A :posix path has slashes. A :windows path has either kind of slash, and
// may begin with a drive or a network share.
pub type Style = roots.Style

// Why the start of a Windows path can't be read: :incomplete_share or :device_path.
pub type BadRoot = roots.BadRoot

// Returns the path without doubled or trailing separators, "." steps, or any ".." that can be
// resolved. A path with nothing left is ".". A Windows path gets backslashes, its drive in upper
// case, and its server and share in lower case.
pub fn clean(path: Str, style: Style) -> Text fails BadRoot {
  CleanPath.parse(path, style).written(style)
}

// Returns the clean path that `path` leads to from the folder `base`. An absolute path replaces the
// base, as does one on another drive, and `\a` keeps only the base's drive or share.
pub fn join(base: Str, path: Str, style: Style) -> Text fails BadRoot {
  CleanPath.parse(base, style).joined(CleanPath.parse(path, style)).written(style)
}
