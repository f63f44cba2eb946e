part of proved

proof fn share_is_first_two_names(path: Str) {
  require CleanPath.parse(path, :windows) succeeds

  spec volume = CleanPath.parse(path, :windows).root.volume
  claim is_network_path(path) == (volume is :share(_, _))
  claim if volume is :share(server, share) { server_and_share(path) == (server.bytes, share.bytes) }

  if is_network_path(path) {
    text = meaning.with_backslashes(path)
    parts = text[2..].parts('\\')
    rest = meaning.without_empty_start(parts[1..])
    prove text.parts('\\') == ["", ""] + parts
    empty_start_has_no_name(parts[1..])
    prove parts == [parts[0]] + parts[1..]
    prove rest == [rest[0]] + rest[1..]
    prove text.parts('\\').filter(part => part != "")
      == [parts[0], rest[0]] + rest[1..].filter(part => part != "")
    if volume is :share(server, share) {
      roots.share_reads_back(volume.spelling(), server, share)
      roots.share_reads_back(volume.spelling(), parts[0].lower_ascii(), rest[0].lower_ascii())
    }
  }
}

proof fn empty_start_has_no_name(parts: [[u8]]) {
  claim meaning.without_empty_start(parts).filter(part => part != "")
    == parts.filter(part => part != "")

  if parts.size > 0 { empty_start_has_no_name(parts[1..]) }
}

spec fn as_reading(path: CleanPath) -> Reading {
  Reading {
    volume: path.root.volume.spelling(),
    is_anchored: path.root.is_anchored,
    parts: path.steps,
  }
}

proof fn same_destination(simplified: CleanPath, path: Reading, shell: Shell) {
  require simplified.simplifies(path)
  claim shell.destination(as_reading(simplified)) == shell.destination(path)

  volume = shell.destination(path).volume
  start = if path.is_anchored { [] } else { shell.folder_on(volume) }
  walk_leads_to_same_folder(start, [], path.parts, path.is_anchored)
}

// Simplifying some parts onto the end of `steps` doesn't change where they lead.
proof fn walk_leads_to_same_folder(start: [[u8]], steps: [[u8]], parts: [[u8]], is_anchored: Bool) {
  require are_simplified(steps, is_anchored), not is_anchored or start == []
  claim followed(start, walked(steps, parts, is_anchored))
    == followed(followed(start, steps), parts)

  if parts.size > 0 {
    before = parts[..parts.size - 1]
    walk_leads_to_same_folder(start, steps, before, is_anchored)
    walk_stays_simplified(steps, before, is_anchored)
  }
}

proof fn follow_in_two(start: [[u8]], first: [[u8]], second: [[u8]]) {
  claim followed(start, first + second) == followed(followed(start, first), second)

  if second.size > 0 { follow_in_two(start, first, second[..second.size - 1]) }
}

proof fn follow_names(start: [[u8]], names: [[u8]]) {
  require every name in names { is_name(name) }
  claim followed(start, names) == start + names

  if names.size > 0 { follow_names(start, names[..names.size - 1]) }
}

// Simplifying two paths before they're joined makes no difference.
proof fn joining_simplifies(
  base: CleanPath,
  path: CleanPath,
  first: Reading,
  second: Reading,
  style: Style,
) {
  require base.simplifies(first), base.suits(style), path.simplifies(second), path.suits(style)
  claim base.joined(path).simplifies(combined(first, second))
  claim base.joined(path).suits(style)

  is_anchored = first.is_anchored
  walks.walk_in_two([], first.parts, second.parts, is_anchored)
  walks.walk_simplified(base.steps, second.parts, is_anchored)
  walks.walk_adds_no_byte(base.steps, path.steps, is_anchored, '/')
  walks.walk_adds_no_byte(base.steps, path.steps, is_anchored, style.separator)
}

proof fn answer_reads_back(map: PathMap, path: Str, style: Style) {
  require translate(map, path, style) succeeds

  spec parsed = CleanPath.parse(path, style)
  spec answer = map.translated(parsed, style)
  claim CleanPath.parse(translate(map, path, style), opposite(style)) == answer
  claim map.translated(answer, opposite(style)) == parsed

  translation_is_undone(map, parsed, style)
  reads_back(answer, opposite(style))
}

proof fn portable_name_is_ordinary(name: [u8], style: Style) {
  claim if is_name(name) and meaning.is_portable(name, style) { is_ordinary(name, style) }
}

proof fn portable_steps_are_only_swapped(steps: [Text], style: Style) {
  require first_unportable(steps, style) is none
  claim are_only_swapped(steps, carried_steps(steps, style), style)

  prove every step in steps { is_only_swapped(step, meaning.carried(step, style), style) } by {
    stand_ins.swap_is_one_for_one(step, style)
    stand_ins.swap_keeps_other_bytes(step, style)
  }
}

proof fn portable_steps_have_no_raw_bytes(steps: [Text], style: Style) {
  require first_unportable(steps, style) is none
  claim have_no_raw_bytes(steps) and have_no_raw_bytes(carried_steps(steps, style))

  prove every step in steps {
    not meaning.holds_raw_byte(step) and not meaning.holds_raw_byte(meaning.carried(step, style))
  } by {
    stand_ins.swap_is_one_for_one(step, style)
  }
}

proof fn escape_has_a_plain_message(failure: Escape) {
  claim is_one_plain_line("{failure}")

  if failure is :unsafe_name(name) {
    plain_parts_make_a_plain_line(
      `the name "`,
      as_plain_line(name),
      `" could lead outside the root`,
    )
  } else {
    printable_ascii_is_plain("{failure}")
  }
}
