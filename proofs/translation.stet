part of translation

// The other style can write the answer, and the same pair takes it back.
pub proof fn translation_is_undone(map: PathMap, path: CleanPath, style: Style) {
  require path.suits(style), map.translated(path, style) succeeds

  spec answer = map.translated(path, style)
  claim answer.suits(style.other())
  claim map.translated(answer, style.other()) == path

  if path.root == current_folder {
    steps_come_back(path.steps, answer.steps, style)
    swap_adds_no_separator(path.steps, style)
  } else if map.folders(style).deepest_covering(path) is some(pair) {
    own = map.folders(style).list[pair]
    other = map.folders(style.other()).list[pair]
    steps_come_back(path.steps[own.steps.size..], answer.steps[other.steps.size..], style)
  }
}

proof fn steps_come_back(steps: [Text], answer: [Text], style: Style) {
  require first_unportable(steps, style) is none, first_irreversible(steps, style) is none
  require answer == carried_steps(steps, style)
  claim first_unportable(answer, style.other()) is none
  claim first_irreversible(answer, style.other()) is none
  claim carried_steps(answer, style.other()) == steps

  stand_ins.swap_keeps_kinds_of_step(steps, style)
  prove every at, step in steps {
    (answer[at] == ".." or meaning.is_portable(answer[at], style.other()))
      and (style == :posix or not meaning.holds_stand_in(answer[at]))
      and carried(answer[at], style.other()) == step
  } by {
    stand_ins.swap_is_undone(step, style)
    if step != ".." { portable_names.swap_keeps_name_portable(step, style) }
  }
}

proof fn swap_adds_no_separator(steps: [Text], style: Style) {
  require first_unportable(steps, style) is none, every step in steps { not step.has('/') }
  claim every step in carried_steps(steps, style) { not step.has('/') and not step.has('\\') }

  prove every step in steps {
    not carried(step, style).has('/') and not carried(step, style).has('\\')
  } by {
    stand_ins.swap_keeps_other_bytes(step, style)
  }
}

// A folder is in the list just when an earlier pair names its place.
proof fn repeats_match(
  folders: [CleanPath],
  pairs: [(Text, Text)],
  folder: CleanPath,
  style: Style,
) {
  require are_absolute(folders, style), are_folders_of(folders, pairs, style)
  require folder.root.is_absolute(style), folder.suits(style)
  claim folders.has(folder) == any pair in pairs { folder_of(pair, style) == place_of(folder) }
}

// What the tree finds, in terms of the pairs that it was made from.
pub proof fn lookup_matches_pairs(
  map: PathMap,
  pairs: [(Text, Text)],
  path: CleanPath,
  style: Style,
) {
  require map.is_made_of(pairs), path.root.is_absolute(style), path.suits(style)

  spec folders = map.folders(style).list
  claim every at, pair in pairs {
    folder_of(pair, style).covers(place_of(path)) == folders[at].covers(path)
  }

  prove every folder in folders {
    place_of(folder).covers(place_of(path)) == folder.covers(path)
  }
}

// The deepest pair that covers a path settles its translation.
pub proof fn absolute_path_uses_pair(
  map: PathMap,
  pairs: [(Text, Text)],
  path: CleanPath,
  style: Style,
  at: Int,
) {
  require map.is_made_of(pairs), path.root.is_absolute(style), path.suits(style)
  require 0 <= at < pairs.size

  spec from = folder_of(pairs[at], style)
  spec to = folder_of(pairs[at], style.other())

  require from.covers(place_of(path))
  require not meaning.is_covered_below(pairs, place_of(path), from.names.size, style)

  spec names = path.steps[from.names.size..]
  spec place = Place { volume: to.volume, names: to.names + carried_steps(names, style) }
  spec is_hidden = meaning.is_covered_below(pairs, place, to.names.size, style.other())

  claim if first_unportable(names, style) is some(bad) {
    map.translated(path, style) fails :unportable_name(name) and name == names[bad]
  }

  claim if first_unportable(names, style) is none and is_hidden {
    map.translated(path, style) fails :hidden
  }

  claim if first_unportable(names, style) is none and not is_hidden {
    if first_irreversible(names, style) is some(bad) {
      map.translated(path, style) fails :unportable_name(name) and name == names[bad]
    } else {
      place_of(map.translated(path, style)) == place
        and map.translated(path, style).root.is_anchored
    }
  }

  lookup_matches_pairs(map, pairs, path, style)
  prove map.folders(style).deepest_covering(path) == at
  folder = map.folders(style.other()).list[at]
  rest = path.steps[from.names.size..]
  if first_unportable(names, style) is none
      and carried_onto(folder.root, folder.steps, rest, style) returns answer {
    prove place_of(answer) == place
    swap_adds_no_separator(rest, style)
    lookup_matches_pairs(map, pairs, answer, style.other())
    prove (map.folders(style.other()).deepest_covering(answer) == at) == not is_hidden
  }
}

pub proof fn answer_comes_from_a_pair(
  map: PathMap,
  pairs: [(Text, Text)],
  path: CleanPath,
  style: Style,
) {
  require map.is_made_of(pairs), path.suits(style), path.root != current_folder
  require map.translated(path, style) succeeds

  spec answer = place_of(map.translated(path, style))
  claim any pair in pairs { is_carried_by(pairs, pair, place_of(path), answer, style) }

  lookup_matches_pairs(map, pairs, path, style)
}

pub spec fn is_carried_by(
  pairs: [(Text, Text)],
  pair: (Text, Text),
  given: Place,
  answer: Place,
  style: Style,
) -> Bool {
  from = folder_of(pair, style)
  to = folder_of(pair, style.other())
  if not from.covers(given) { return false }
  if meaning.is_covered_below(pairs, given, from.names.size, style) { return false }
  names = given.names[from.names.size..]
  first_unportable(names, style) is none
    and answer == Place { volume: to.volume, names: to.names + carried_steps(names, style) }
}
