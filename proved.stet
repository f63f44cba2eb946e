// The laws of the package's public calls, in a section for each. This file is only here for its
// proofs. meaning.stet defines the laws' terms, and proofs/proved.stet has their lemmas.
//
// A law that keeps one of NOTES.md's rules has that rule's number at the start of its comment, so
// search for it, as in "Rule 5". The other laws say what a call returns and when it fails. Rule 13
// is about a caller's release, so it has no law, and test/callers.sh tests it.
part proofs/proved

import ./clean_path { CleanPath, reads_back, with_own_separators }
import ./meaning {
  Place, Reading, Shell, are_good_pairs, are_only_swapped, carried_steps, clean_text, climbs,
  combined, first_irreversible, first_unportable, folder_of, followed, have_no_raw_bytes,
  is_covered_below, is_name, is_network_path, is_one_plain_line, is_only_swapped, is_ordinary,
  opposite, pair_problem, reading, server_and_share, walked, with_backslashes,
}
import ./pathclean {
  BadPair, BadRoot, Escape, NoRoute, NoTranslation, PairProblem, PathMap, Style, clean, confine,
  join, path_map, relative, translate,
}
import ./plain_line { as_plain_line, plain_parts_make_a_plain_line, printable_ascii_is_plain }
import ./roots { current_folder }
import ./stand_ins
import ./translation { absolute_path_uses_pair, lookup_matches_pairs, translation_is_undone }
import ./walks { are_simplified, climb_stays_visible, walk_stays_simplified }

// --- Malformed paths -----------------------------------------------------------------------------

pub proof fn only_network_and_device_paths_can_be_malformed(path: Str, style: Style) {
  spec text = with_own_separators(path, style)
  claim if style == :posix or not (text.starts_with(`\\`) or text.starts_with(`\??\`)) {
    clean(path, style) succeeds
  }
}

pub proof fn when_a_path_is_malformed(path: Str, style: Style) {
  claim if reading(path, style) succeeds { clean(path, style) succeeds }
  claim if reading(path, style) fails problem { clean(path, style) fails problem }
}

// A call that takes two paths reports the first malformed one, before any other failure.
pub proof fn malformed_path_is_reported(first: Str, second: Str, style: Style) {
  claim if reading(first, style) fails problem {
    (relative(first, second, style) fails BadRoot(from_relative) and from_relative == problem)
      and (confine(first, second, style) fails BadRoot(from_confine) and from_confine == problem)
  }

  claim if reading(first, style) succeeds and reading(second, style) fails problem {
    (relative(first, second, style) fails BadRoot(from_relative) and from_relative == problem)
      and (confine(first, second, style) fails BadRoot(from_confine) and from_confine == problem)
  }
}

// --- clean and join (rules 1 and 2) --------------------------------------------------------------

pub proof fn what_clean_returns(path: Str, style: Style) {
  claim if reading(path, style) returns given { clean(path, style) == clean_text(given, style) }

  roots.separator_is_one_byte(style)
}

pub proof fn what_join_returns(base: Str, path: Str, style: Style) {
  claim if reading(base, style) returns first and reading(path, style) returns second {
    join(base, path, style) == clean_text(combined(first, second), style)
  }

  claim if join(base, path, style) returns joined { clean(joined, style) == joined }

  claim if reading(base, style) fails problem { join(base, path, style) fails problem }
  claim if reading(base, style) succeeds and reading(path, style) fails problem {
    join(base, path, style) fails problem
  }

  roots.separator_is_one_byte(style)

  if CleanPath.parse(base, style) returns from and CleanPath.parse(path, style) returns to {
    joining_simplifies(from, to, reading(base, style), reading(path, style), style)
    reads_back(from.joined(to), style)
  }
}

// Rule 1, for `clean`. This holds wherever the shell starts, and doesn't depend on the rules for
// simplifying.
pub proof fn cleaned_path_leads_to_same_place(path: Str, style: Style, shell: Shell) {
  require clean(path, style) succeeds

  spec given = reading(path, style)
  spec cleaned = reading(clean(path, style), style)

  claim cleaned.volume == given.volume and cleaned.is_anchored == given.is_anchored
  claim shell.destination(cleaned) == shell.destination(given)

  parsed = CleanPath.parse(path, style)
  reads_back(parsed, style)
  same_destination(parsed, cleaned, shell)
}

// Rule 1, for `join`. A join leads where a shell gets to by following one path and then the other.
pub proof fn join_leads_to_same_place(base: Str, path: Str, style: Style, shell: Shell) {
  require join(base, path, style) succeeds

  spec first = reading(base, style)
  spec second = reading(path, style)

  // Joining `C:b` to `a` gives `C:b`, since no text says whether `a` is on that drive.
  spec is_drive_unknown = first.volume == ""
    and second.volume == shell.volume
    and second.volume != ""
    and not second.is_anchored

  claim if not is_drive_unknown {
    shell.destination(reading(join(base, path, style), style))
      == shell.after(first).destination(second)
  }

  from = CleanPath.parse(base, style)
  to = CleanPath.parse(path, style)
  joining_simplifies(from, to, first, second, style)
  reads_back(from.joined(to), style)
  same_destination(from.joined(to), combined(first, second), shell)
  same_destination(from.joined(to), reading(join(base, path, style), style), shell)
  follow_in_two(
    if first.is_anchored { [] } else { shell.folder_on(shell.destination(first).volume) },
    first.parts,
    second.parts,
  )
}

// Rule 2.
pub proof fn cleaning_twice_changes_nothing(path: Str, style: Style) {
  claim if clean(path, style) returns cleaned { clean(cleaned, style) == cleaned }

  if CleanPath.parse(path, style) returns parsed { reads_back(parsed, style) }
}

// --- relative (rules 3 and 4) --------------------------------------------------------------------

pub proof fn when_there_is_a_route(base: Str, target: Str, style: Style) {
  require CleanPath.parse(base, style) succeeds, CleanPath.parse(target, style) succeeds

  spec from = CleanPath.parse(base, style)
  spec to = CleanPath.parse(target, style)

  claim if from.root != to.root { relative(base, target, style) fails NoRoute.different_roots }

  // The target has to begin with every ".." that the base does.
  claim if from.root == to.root {
    (relative(base, target, style) succeeds)
      == every i, step in from.steps { step != ".." or (i < to.steps.size and to.steps[i] == "..") }
  }

  claim if from.root == to.root and relative(base, target, style) fails _ {
    relative(base, target, style) fails NoRoute.unknown_folder
  }
}

// No other relative path with fewer steps leads to the target.
pub proof fn route_is_shortest(base: Str, target: Str, other: Str, style: Style) {
  require relative(base, target, style) succeeds
  require join(base, other, style) == clean(target, style)
  require CleanPath.parse(other, style).root == current_folder

  spec route = CleanPath.parse(relative(base, target, style), style)
  claim route.steps.size <= CleanPath.parse(other, style).steps.size

  from = CleanPath.parse(base, style)
  to = CleanPath.parse(target, style)
  way = CleanPath.parse(other, style)
  joining_simplifies(from, way, reading(base, style), reading(other, style), style)
  reads_back(from.joined(way), style)
  reads_back(to, style)
  reads_back(from.route_to(to), style)
  walks.walk_is_long_enough(from.steps, way.steps, from.root.is_anchored)
}

// Rule 3.
pub proof fn route_leads_to_target(base: Str, target: Str, style: Style) {
  claim if relative(base, target, style) returns route {
    join(base, route, style) == clean(target, style)
  }

  // Returning an absolute target as it is would meet the claim above.
  claim if relative(base, target, style) returns route {
    CleanPath.parse(route, style).root == current_folder and clean(route, style) == route
  }

  if CleanPath.parse(base, style) returns from and CleanPath.parse(target, style) returns to {
    if from.route_to(to) returns route { reads_back(route, style) }
  }
}

// Rule 4, for drives. This is stated on the text, so that it doesn't depend on how roots are read.
pub proof fn different_drives_have_no_route(base: Str, target: Str) {
  require base.size >= 2 and base[0].is_letter() and base[1] == ':'
  require target.size >= 2 and target[0].is_letter() and target[1] == ':'
  require base[0].lower_ascii() != target[0].lower_ascii()
  claim relative(base, target, :windows) fails NoRoute.different_roots
}

// Rule 4, for shares. This is stated on the text too.
pub proof fn different_shares_have_no_route(base: Str, target: Str) {
  require clean(base, :windows) succeeds, clean(target, :windows) succeeds
  require is_network_path(base) or is_network_path(target)

  spec is_one_share = is_network_path(base)
    and is_network_path(target)
    and server_and_share(base) == server_and_share(target)
  claim if not is_one_share {
    relative(base, target, :windows) fails NoRoute.different_roots
  }

  claim if is_one_share { relative(base, target, :windows) succeeds }

  share_is_first_two_names(base)
  share_is_first_two_names(target)
}

// --- confine (rules 5 and 6) ---------------------------------------------------------------------

// Rule 5, for the answer's text. When it's read again, it's the root followed by nothing but
// ordinary names.
pub proof fn confined_path_is_beneath_root(root: Str, path: Str, style: Style) {
  require confine(root, path, style) succeeds

  spec outer = CleanPath.parse(root, style)
  spec inner = CleanPath.parse(confine(root, path, style), style)

  claim confine(root, path, style) == join(root, path, style)
  claim inner.root == outer.root and outer.steps.is_prefix_of(inner.steps)
  claim every name in inner.steps[outer.steps.size..] { is_name(name) and is_ordinary(name, style) }

  reads_back(outer.confined(CleanPath.parse(path, style), style), style)
}

// Rule 5, for where the answer leads. A shell that follows the result ends in the root's folder or
// beneath it, wherever it starts.
pub proof fn confined_path_leads_beneath_root(root: Str, path: Str, style: Style, shell: Shell) {
  require confine(root, path, style) succeeds

  spec outer = shell.destination(reading(root, style))
  spec inner = shell.destination(reading(confine(root, path, style), style))

  claim inner.volume == outer.volume and outer.names.is_prefix_of(inner.names)
  claim every name in inner.names[outer.names.size..] { is_ordinary(name, style) }

  from = CleanPath.parse(root, style)
  to = CleanPath.parse(path, style)
  confined = from.confined(to, style)
  reads_back(confined, style)
  same_destination(from, reading(root, style), shell)
  same_destination(confined, reading(confine(root, path, style), style), shell)
  start = if from.root.is_anchored { [] } else { shell.folder_on(outer.volume) }
  follow_in_two(start, from.steps, to.steps)
  follow_names(outer.names, to.steps)
}

// Rule 5, for a path that climbs. This also gives the order of the refusals.
pub proof fn when_a_confined_join_is_refused(root: Str, path: Str, style: Style) {
  require CleanPath.parse(root, style) succeeds, CleanPath.parse(path, style) succeeds

  spec parsed = CleanPath.parse(path, style)
  spec parts = with_own_separators(path, style).parts(style.separator)
  spec is_relative = parsed.root == current_folder

  claim if not is_relative { confine(root, path, style) fails Escape.own_root }
  claim if is_relative and climbs(parts) { confine(root, path, style) fails Escape.above_root }
  claim if is_relative and not climbs(parts) {
    (confine(root, path, style) succeeds) == every name in parsed.steps { is_ordinary(name, style) }
  }

  spec first_unsafe = parsed.steps.find_where(name => not is_ordinary(name, style))
  claim if is_relative and not climbs(parts) and first_unsafe is some(at) {
    confine(root, path, style) fails Escape.unsafe_name(name) and name == parsed.steps[at]
  }

  climb_stays_visible(parts)
}

// Rule 5, for a path with a root of its own. This is stated on the text, so that it doesn't depend
// on how roots are read.
pub proof fn rooted_path_is_never_confined(root: Str, path: Str, style: Style) {
  spec has_separator = path.size >= 1 and (path[0] == '/' or path[0] == style.separator)
  spec has_drive = style == :windows and path.size >= 2 and path[0].is_letter() and path[1] == ':'
  claim if has_separator or has_drive { confine(root, path, style) fails _ }

  // Any other path is taken to be relative.
  claim if not has_separator and not has_drive {
    CleanPath.parse(path, style).root == current_folder
  }
}

// Rule 6. This is stated on the text, so that it doesn't depend on how the path is read or
// simplified.
pub proof fn ordinary_path_is_never_refused(root: Str, path: Str, style: Style) {
  spec parts = if style == :windows { with_backslashes(path).parts('\\') } else { path.parts('/') }

  require clean(root, style) succeeds
  require path == "" or parts[0] != ""
  require every part in parts { not is_name(part) or is_ordinary(part, style) }
  require not climbs(parts)

  claim confine(root, path, style) succeeds

  rooted_path_is_never_confined(root, path, style)
  climb_stays_visible(parts)
  walks.walk_adds_no_name(parts, false)
}

// --- path_map and translate: their exact answers and refusals ------------------------------------

pub proof fn when_a_map_can_be_made(pairs: [(Text, Text)]) {
  claim (path_map(pairs) succeeds) == are_good_pairs(pairs)

  // The first bad pair is the one that's reported.
  claim if path_map(pairs) fails bad {
    1 <= bad.position <= pairs.size
      and are_good_pairs(pairs[..bad.position - 1])
      and pair_problem(pairs[..bad.position - 1], pairs[bad.position - 1]) == bad.reason
  }
}

pub proof fn what_translate_returns_without_a_pair(map: PathMap, path: Str, style: Style) {
  claim if reading(path, style) fails problem {
    translate(map, path, style) fails BadRoot(given) and given == problem
  }

  claim if reading(path, style) returns given
      and not given.is_relative()
      and not given.is_absolute(style) {
    translate(map, path, style) fails NoTranslation.needs_current_folder
  }

  claim if reading(path, style) returns given and given.is_relative() {
    steps = walked([], given.parts, false)
    if first_unportable(steps, style) is some(at) {
      translate(map, path, style) fails NoTranslation.unportable_name(name) and name == steps[at]
    } else if first_irreversible(steps, style) is some(at) {
      translate(map, path, style) fails NoTranslation.unportable_name(name) and name == steps[at]
    } else {
      translate(map, path, style)
        == clean_text(Reading { ..given, parts: carried_steps(steps, style) }, opposite(style))
    }
  }

  if CleanPath.parse(path, style) returns parsed and parsed.root == current_folder {
    if map.translated(parsed, style) returns answer { walks.walk_down([], answer.steps, false) }
  }
}

pub proof fn uncovered_path_is_refused(pairs: [(Text, Text)], path: Str, style: Style) {
  require path_map(pairs) succeeds, reading(path, style) succeeds
  require reading(path, style).is_absolute(style)
  require every pair in pairs {
    not folder_of(pair, style).covers(reading(path, style).place())
  }

  claim translate(path_map(pairs), path, style) fails NoTranslation.no_pair

  lookup_matches_pairs(path_map(pairs), pairs, CleanPath.parse(path, style), style)
}

// This only asks which pairs are in the list, so their order can't change the answer.
pub proof fn what_translate_returns_by_a_pair(
  pairs: [(Text, Text)],
  pair: (Text, Text),
  path: Str,
  style: Style,
) {
  require path_map(pairs) succeeds, reading(path, style) succeeds
  require reading(path, style).is_absolute(style)

  spec map = path_map(pairs)
  spec other = opposite(style)
  spec given = reading(path, style).place()
  spec from = folder_of(pair, style)
  spec to = folder_of(pair, other)

  // The pair is the deepest that covers the path.
  require pairs.has(pair), from.covers(given)
  require not is_covered_below(pairs, given, from.names.size, style)

  spec names = given.names[from.names.size..]
  spec answer = Place { volume: to.volume, names: to.names + carried_steps(names, style) }

  claim if first_unportable(names, style) is some(at) {
    translate(map, path, style) fails NoTranslation.unportable_name(name) and name == names[at]
  } else if is_covered_below(pairs, answer, to.names.size, other) {
    translate(map, path, style) fails NoTranslation.hidden
  } else if first_irreversible(names, style) is some(at) {
    translate(map, path, style) fails NoTranslation.unportable_name(name) and name == names[at]
  } else {
    translate(map, path, style) == clean_text(
      Reading { volume: answer.volume, is_anchored: true, parts: answer.names },
      other,
    )
  }

  parsed = CleanPath.parse(path, style)
  if pairs.find(pair) is some(at) { absolute_path_uses_pair(map, pairs, parsed, style, at) }
  if map.translated(parsed, style) returns moved { walks.walk_down([], moved.steps, true) }
  roots.separator_is_one_byte(other)
}

// --- translate: what every answer keeps (rules 7 to 11) ------------------------------------------

// Rule 7.
pub proof fn translating_back_gives_the_original(map: PathMap, path: Str, style: Style) {
  claim if translate(map, path, style) returns answer {
    translate(map, answer, opposite(style)) == clean(path, style)
  }

  if translate(map, path, style) succeeds { answer_reads_back(map, path, style) }
}

// Rule 8.
pub proof fn translated_path_is_clean(map: PathMap, path: Str, style: Style) {
  require translate(map, path, style) succeeds

  spec answer = translate(map, path, style)
  spec other = opposite(style)
  spec given = reading(path, style)

  claim clean(answer, other) == answer
  claim reading(answer, other).is_absolute(other) == given.is_absolute(style)

  // Neither is ever something in between, like `\a` or `C:a`.
  claim given.is_absolute(style) or (given.is_relative() and reading(answer, other).is_relative())

  answer_reads_back(map, path, style)
}

// Rule 9.
pub proof fn translation_keeps_a_path_confined(
  map: PathMap,
  path: Str,
  style: Style,
  root: Str,
  other_root: Str,
) {
  spec other = opposite(style)

  require translate(map, path, style) succeeds, reading(path, style).is_relative()
  require clean(root, style) succeeds, clean(other_root, other) succeeds

  claim (confine(other_root, translate(map, path, style), other) succeeds)
    == (confine(root, path, style) succeeds)

  answer_reads_back(map, path, style)
  steps = CleanPath.parse(path, style).steps
  answer = CleanPath.parse(translate(map, path, style), other).steps
  stand_ins.swap_keeps_kinds_of_step(steps, style)
  prove every at, step in steps { is_name(answer[at]) == is_name(step) }
  prove every step in steps { not is_name(step) or is_ordinary(step, style) } by {
    portable_name_is_ordinary(step, style)
  }

  prove every step in answer { not is_name(step) or is_ordinary(step, other) }
}

// Rule 10, for a relative path.
pub proof fn relative_path_is_only_swapped(map: PathMap, path: Str, style: Style) {
  require translate(map, path, style) succeeds, reading(path, style).is_relative()

  spec given = reading(path, style)
  spec answer = reading(translate(map, path, style), opposite(style))
  claim are_only_swapped(walked([], given.parts, false), walked([], answer.parts, false), style)

  answer_reads_back(map, path, style)
  portable_steps_are_only_swapped(CleanPath.parse(path, style).steps, style)
}

// Rule 10, for an absolute path. The answer is the deepest covering pair's other folder as it is,
// and then the names that followed.
pub proof fn absolute_path_is_only_swapped(pairs: [(Text, Text)], path: Str, style: Style) {
  require path_map(pairs) succeeds, translate(path_map(pairs), path, style) succeeds
  require not reading(path, style).is_relative()

  spec map = path_map(pairs)
  spec other = opposite(style)
  spec given = reading(path, style).place()
  spec answer = reading(translate(map, path, style), other).place()

  claim any pair in pairs {
    from = folder_of(pair, style)
    to = folder_of(pair, other)
    from.covers(given)
      and not is_covered_below(pairs, given, from.names.size, style)
      and to.covers(answer)
      and are_only_swapped(given.names[from.names.size..], answer.names[to.names.size..], style)
  }

  answer_reads_back(map, path, style)
  parsed = CleanPath.parse(path, style)
  translation.answer_comes_from_a_pair(map, pairs, parsed, style)
  prove given == translation.place_of(parsed)
  prove answer == translation.place_of(map.translated(parsed, style))
  if pairs.find_where(pair => translation.is_carried_by(pairs, pair, given, answer, style))
      is some(at) {
    portable_steps_are_only_swapped(parsed.steps[folder_of(pairs[at], style).names.size..], style)
  }
}

// Rule 11, for a relative path. A byte that isn't UTF-8 can't cross at all, since no text says what
// the other side calls it.
pub proof fn relative_path_carries_no_raw_byte(map: PathMap, path: Str, style: Style) {
  require translate(map, path, style) succeeds, reading(path, style).is_relative()

  spec given = reading(path, style)
  spec answer = reading(translate(map, path, style), opposite(style))
  claim have_no_raw_bytes(walked([], given.parts, false))
  claim have_no_raw_bytes(walked([], answer.parts, false))

  answer_reads_back(map, path, style)
  portable_steps_have_no_raw_bytes(CleanPath.parse(path, style).steps, style)
}

// Rule 11, for an absolute path. Only the pair's own folders may have such a byte.
pub proof fn absolute_path_carries_no_raw_byte(
  pairs: [(Text, Text)],
  pair: (Text, Text),
  path: Str,
  style: Style,
) {
  require path_map(pairs) succeeds, translate(path_map(pairs), path, style) succeeds
  require not reading(path, style).is_relative()

  spec map = path_map(pairs)
  spec other = opposite(style)
  spec given = reading(path, style).place()
  spec answer = reading(translate(map, path, style), other).place()
  spec from = folder_of(pair, style)
  spec to = folder_of(pair, other)

  // The pair is the deepest that covers the path.
  require pairs.has(pair), from.covers(given)
  require not is_covered_below(pairs, given, from.names.size, style)

  claim have_no_raw_bytes(given.names[from.names.size..])
  claim to.covers(answer) and have_no_raw_bytes(answer.names[to.names.size..])

  answer_reads_back(map, path, style)
  parsed = CleanPath.parse(path, style)
  prove given == translation.place_of(parsed)
  prove answer == translation.place_of(map.translated(parsed, style))
  if pairs.find(pair) is some(at) { absolute_path_uses_pair(map, pairs, parsed, style, at) }
  portable_steps_have_no_raw_bytes(parsed.steps[from.names.size..], style)
}

// --- The failures' messages (rule 12) ------------------------------------------------------------

// Rule 12. This covers every value of each failure's type, even one that no call gives.
pub proof fn no_message_can_forge_a_line() {
  claim every failure: BadRoot { is_one_plain_line("{failure}") } by {
    printable_ascii_is_plain("{failure}")
  }

  claim every failure: NoRoute { is_one_plain_line("{failure}") }
  claim every failure: Escape { is_one_plain_line("{failure}") } by {
    escape_has_a_plain_message(failure)
  }

  claim every failure: NoTranslation { is_one_plain_line("{failure}") }
  claim every failure: BadPair { is_one_plain_line("{failure}") }
  claim every problem: PairProblem { is_one_plain_line("{problem}") }
}
