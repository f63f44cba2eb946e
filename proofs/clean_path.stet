part of clean_path

proof fn parts_become_steps(text: [u8], style: Style, is_anchored: Bool) {
  require has_own_separators(text, style)

  spec parts = text.parts(style.separator)
  claim have_no_separators(walked([], parts, is_anchored), style)

  walks.walk_adds_no_byte([], parts, is_anchored, '/')
  walks.walk_adds_no_byte([], parts, is_anchored, style.separator)
}

// Writing a path loses nothing, so the laws of CleanPaths are also laws of their text.
pub proof fn reads_back(path: CleanPath, style: Style) {
  require path.suits(style)
  claim CleanPath.parse(path.written(style), style) == path

  separator = style.separator
  is_anchored = path.root.is_anchored
  joined = path.steps.join("{Char(separator)}")
  roots.separator_is_one_byte(style)
  if style == :windows { walks.joined_lacks(path.steps, separator, '/') }
  walks.steps_read_back(path.steps, separator, is_anchored)
  roots.root_reads_back(path.root, joined, style)
  walks.padding_is_skipped("", separator, joined, is_anchored)
  walks.padding_is_skipped(".", separator, joined, is_anchored)
  walks.padding_is_skipped("", separator, ['.', separator] + joined, is_anchored)
}
