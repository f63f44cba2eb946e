part of translation

// The other style can write the answer, and the same pair takes it back.
pub proof fn translation_is_undone(map: PathMap, path: CleanPath, style: Style) {
  require path.suits(style), map.translated(path, style) succeeds

  spec answer = map.translated(path, style)
  claim answer.suits(style.other())
  claim map.translated(answer, style.other()) == path

  if map.folders(style).deepest_covering(path) is some(pair) {
    other = map.folders(style.other()).list[pair]
    prove answer.moved(other.steps.size, map.folders(style).list[pair], style.other()) == path
  }
}

// A folder is in the list just when an earlier pair names its place.
proof fn repeats_match(
  folders: [CleanPath],
  pairs: [(Text, Text)],
  folder: CleanPath,
  style: Style,
) {
  require are_absolute(folders, style), are_folders_of(folders, pairs, style)
  require folder.root.is_absolute(style), folder.suits(style)
  claim folders.has(folder) == any pair in pairs { folder_of(pair, style) == place_of(folder) }
}

// What the tree finds, in terms of the pairs that it was made from.
pub proof fn lookup_matches_pairs(
  map: PathMap,
  pairs: [(Text, Text)],
  path: CleanPath,
  style: Style,
) {
  require map.is_made_of(pairs), path.root.is_absolute(style), path.suits(style)

  spec folders = map.folders(style).list
  claim every at, pair in pairs {
    folder_of(pair, style).covers(place_of(path)) == folders[at].covers(path)
  }

  prove every folder in folders {
    place_of(folder).covers(place_of(path)) == folder.covers(path)
  }
}

// The deepest pair that covers a path settles its translation.
pub proof fn absolute_path_uses_pair(
  map: PathMap,
  pairs: [(Text, Text)],
  path: CleanPath,
  style: Style,
  at: Int,
) {
  require map.is_made_of(pairs), path.root.is_absolute(style), path.suits(style)
  require 0 <= at < pairs.size

  spec from = folder_of(pairs[at], style)
  spec to = folder_of(pairs[at], style.other())

  require from.covers(place_of(path))
  require not meaning.is_covered_below(pairs, place_of(path), from.names.size, style)

  spec names = path.steps[from.names.size..]
  spec place = Place { volume: to.volume, names: to.names + names }
  spec is_hidden = meaning.is_covered_below(pairs, place, to.names.size, style.other())

  claim if first_unportable(names) is some(bad) {
    map.translated(path, style) fails :unportable_name(name) and name == names[bad]
  }

  claim if first_unportable(names) is none and is_hidden {
    map.translated(path, style) fails :hidden
  }

  claim if first_unportable(names) is none and not is_hidden {
    place_of(map.translated(path, style)) == place and map.translated(path, style).root.is_anchored
  }

  lookup_matches_pairs(map, pairs, path, style)
  prove map.folders(style).deepest_covering(path) == at
  folder = map.folders(style.other()).list[at]
  if first_unportable(names) is none and path.moved(from.names.size, folder, style) returns answer {
    prove place_of(answer) == place
    lookup_matches_pairs(map, pairs, answer, style.other())
    prove (map.folders(style.other()).deepest_covering(answer) == at) == not is_hidden
  }
}
