// Reads and writes the start of a path, which says where its steps begin.

// How a path is written.
pub table Style | separator: Ascii {
  posix         | '/'
}

// A path that's anchored starts at the top, and any other starts in the current folder.
pub data Root { is_anchored: Bool }

// Returns a path's root, and the text that follows it.
pub fn split_root(text: Str, style: Style) -> (Root, Str) {
  (Root { is_anchored: text.get(0) == style.separator }, text)
}

pub fn Root.written(self, style: Style) -> Text {
  if @is_anchored { "{Char(style.separator)}" } else { "" }
}
