// Cleans file paths by their text alone. It never looks at a file system, so it knows nothing of
// symbolic links.

pub module

must not panic

import ./clean_path { CleanPath }
import ./roots

pub type Style = roots.Style

// Returns the path without doubled or trailing separators, "." steps, or any ".." that can be
// resolved. A path with nothing left is ".".
pub fn clean(path: Str, style: Style) -> Text { CleanPath.parse(path, style).written(style) }
