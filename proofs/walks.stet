part of walks

pub proof fn walk_stays_simplified(start: [[u8]], parts: [[u8]], is_anchored: Bool) {
  require are_simplified(start, is_anchored)
  claim are_simplified(walked(start, parts, is_anchored), is_anchored)

  if parts.size > 0 {
    walk_stays_simplified(start, parts[..parts.size - 1], is_anchored)
  }
}

pub proof fn walk_adds_no_byte(start: [[u8]], parts: [[u8]], is_anchored: Bool, byte: u8) {
  require every step in start { not step.has(byte) }
  require every part in parts { not part.has(byte) }
  claim every step in walked(start, parts, is_anchored) { not step.has(byte) }

  if parts.size > 0 {
    walk_adds_no_byte(start, parts[..parts.size - 1], is_anchored, byte)
  }
}

pub proof fn walk_adds_no_name(parts: [[u8]], is_anchored: Bool) {
  claim every step in walked([], parts, is_anchored) { parts.has(step) }

  if parts.size > 0 { walk_adds_no_name(parts[..parts.size - 1], is_anchored) }
}

pub proof fn walk_in_two(start: [[u8]], first: [[u8]], second: [[u8]], is_anchored: Bool) {
  claim walked(start, first + second, is_anchored)
    == walked(walked(start, first, is_anchored), second, is_anchored)

  if second.size > 0 {
    walk_in_two(start, first, second[..second.size - 1], is_anchored)
  }
}

// Following what's left of a relative path is the same as following all of it.
pub proof fn walk_simplified(start: [[u8]], parts: [[u8]], is_anchored: Bool) {
  require are_simplified(start, is_anchored)
  claim walked(start, walked([], parts, false), is_anchored) == walked(start, parts, is_anchored)

  if parts.size > 0 {
    before = parts[..parts.size - 1]
    walk_simplified(start, before, is_anchored)
    walk_stays_simplified([], before, false)
  }
}

// Steps that are already simplified are added as they are.
pub proof fn walk_down(start: [[u8]], parts: [[u8]], is_anchored: Bool) {
  require are_simplified(start + parts, is_anchored)
  claim walked(start, parts, is_anchored) == start + parts

  if parts.size > 0 { walk_down(start, parts[..parts.size - 1], is_anchored) }
}

// Each ".." removes one name.
proof fn walk_up(start: [[u8]], parts: [[u8]], is_anchored: Bool) {
  require parts.size <= start.size, every part in parts { part == ".." }
  require every i in start.size - parts.size..start.size { start[i] != ".." }
  claim walked(start, parts, is_anchored) == start[..start.size - parts.size]

  if parts.size > 0 { walk_up(start, parts[..parts.size - 1], is_anchored) }
}

// Climbing to a folder that two paths have in common, and then descending, leads to the target.
pub proof fn walk_route(base: [[u8]], target: [[u8]], common: Int, ups: [[u8]], is_anchored: Bool) {
  require are_simplified(base, is_anchored), are_simplified(target, is_anchored)
  require 0 <= common <= min(base.size, target.size), base[..common] == target[..common]
  require common == base.size or base[common] != ".."
  require ups.size == base.size - common, every step in ups { step == ".." }
  claim walked(base, ups + target[common..], is_anchored) == target
  claim are_simplified(ups + target[common..], false)

  walk_in_two(base, ups, target[common..], is_anchored)
  walk_up(base, ups, is_anchored)
  walk_down(base[..common], target[common..], is_anchored)
}

// How many steps of `start` stay in place all the way through a walk.
spec fn untouched(start: [[u8]], parts: [[u8]], is_anchored: Bool) -> Int {
  if parts.size == 0 { return start.size }
  min(
    untouched(start, parts[..parts.size - 1], is_anchored),
    walked(start, parts, is_anchored).size,
  )
}

// It takes one part to remove each step, and one to add each.
pub proof fn walk_is_long_enough(start: [[u8]], parts: [[u8]], is_anchored: Bool) {
  spec end = walked(start, parts, is_anchored)
  spec kept = untouched(start, parts, is_anchored)
  claim 0 <= kept <= min(start.size, end.size) and start[..kept] == end[..kept]
  claim parts.size >= start.size + end.size - 2 * kept

  if parts.size > 0 {
    walk_is_long_enough(start, parts[..parts.size - 1], is_anchored)
  }
}

pub proof fn joined_lacks(steps: [[u8]], separator: u8, byte: u8) {
  require byte != separator, every step in steps { not step.has(byte) }
  claim not steps.join([separator]).has(byte)

  if steps.size > 1 { joined_lacks(steps[..steps.size - 1], separator, byte) }
}

pub proof fn steps_read_back(steps: [[u8]], separator: u8, is_anchored: Bool) {
  require are_simplified(steps, is_anchored), every step in steps { not step.has(separator) }

  spec text = steps.join([separator])
  claim walked([], text.parts(separator), is_anchored) == steps
  claim text.size == 0 or text[0] != separator

  if steps.size > 0 { walk_down([], steps, is_anchored) }
}

// An empty part or a "." at the start of a text makes no difference.
pub proof fn padding_is_skipped(padding: [u8], separator: u8, text: [u8], is_anchored: Bool) {
  require padding == "" or padding == ".", separator != '.'
  claim walked([], padding.parts(separator), is_anchored) == []
  claim walked([], (padding + [separator] + text).parts(separator), is_anchored)
    == walked([], text.parts(separator), is_anchored)

  walk_in_two([], [padding], text.parts(separator), is_anchored)
}

// Simplifying hides no climb, and makes none up.
pub proof fn climb_stays_visible(parts: [[u8]]) {
  spec steps = walked([], parts, false)
  claim climbs(parts) == (steps.size > 0 and steps[0] == "..")
  claim if not climbs(parts) { steps.size == depth(parts) }

  if parts.size > 0 {
    before = parts[..parts.size - 1]
    climb_stays_visible(before)
    walk_stays_simplified([], before, false)
  }
}
