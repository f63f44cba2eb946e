part of translation

// The other style can write the answer, and the same pair takes it back.
pub proof fn translation_is_undone(map: PathMap, path: CleanPath, style: Style) {
  require path.suits(style), map.translated(path, style) succeeds

  spec answer = map.translated(path, style)
  claim answer.suits(style.other())
  claim map.translated(answer, style.other()) == path

  if map.folders(style).deepest_covering(path) is some(pair) {
    depth = map.folders(style).list[pair].steps.size
    other = map.folders(style.other()).list[pair]
    prove answer.steps[other.steps.size..] == path.steps[depth..]
    prove answer.moved(other.steps.size, map.folders(style).list[pair]) == path
  }
}

// A folder is in the list just when an earlier pair names its place.
proof fn repeats_match(
  folders: [CleanPath],
  pairs: [(Text, Text)],
  folder: CleanPath,
  style: Style,
) {
  require are_absolute(folders, style), are_folders_of(folders, pairs, style)
  require folder.root.is_absolute(style), folder.suits(style)
  claim folders.has(folder) == any pair in pairs { folder_of(pair, style) == place_of(folder) }

  prove every listed in folders {
    (place_of(listed) == place_of(folder)) == (listed == folder)
  } by {
    roots.spelling_tells_volumes_apart(listed.root, folder.root, style)
  }
}
