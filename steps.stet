// Simplifies the steps that follow a path's root.
part proofs/steps

// Returns the steps that are left of a text that has no root.
pub fn simplify(text: Str, separator: Ascii, is_anchored: Bool) -> List<Text> {
  claim result == walked([], text.parts(separator), is_anchored)
  claim are_simplified(result, is_anchored)

  spec parts = text.parts(separator)
  spec var done = 0
  var steps = List<Text>()
  for part in text.split(separator) {
    invariant 0 <= done <= parts.size and _rest.remaining() == parts[done..]

    // The steps so far are what's left of the parts so far.
    invariant steps == walked([], parts[..done], is_anchored)

    take_step(edit steps, part, is_anchored)
    spec done += 1
  }

  steps
}

// Returns the steps that are left after following `more` from the end of `start`.
pub fn follow(take start: List<Text>, more: [Text], is_anchored: Bool) -> List<Text> {
  claim result == walked(old start, more, is_anchored)

  for step in more { take_step(edit start, step, is_anchored) }

  start
}

fn take_step(edit steps: List<Text>, part: Str, is_anchored: Bool) {
  claim steps == stepped(old steps, part, is_anchored)

  if part == "" or part == "." { return }
  if part != ".." {
    steps.push(part)
  } else if steps.last() is some(last) and last != ".." {
    _ = steps.pop()
  } else if not is_anchored {  // The top folder is its own parent.
    steps.push(part)
  }
}

// The claims are written in terms of these definitions, which are never compiled.

pub spec fn is_name(part: [u8]) -> Bool { part != "" and part != "." and part != ".." }

// Each step is a name or "..". Any ".." comes before the names, and an anchored path has none.
pub spec fn are_simplified(steps: [[u8]], is_anchored: Bool) -> Bool {
  every i in 0..steps.size {
    is_name(steps[i])
      or (steps[i] == ".." and not is_anchored and every j in 0..i { steps[j] == ".." })
  }
}

pub spec fn stepped(steps: [[u8]], part: [u8], is_anchored: Bool) -> [[u8]] {
  if is_name(part) { return steps + [part] }
  if part != ".." { return steps }
  if steps.size > 0 and steps[steps.size - 1] != ".." { return steps[..steps.size - 1] }
  if is_anchored { steps } else { steps + [part] }
}

// The steps that are left after following each of `parts` from `start`.
pub spec fn walked(start: [[u8]], parts: [[u8]], is_anchored: Bool) -> [[u8]] {
  last = parts.last() else return start
  stepped(walked(start, parts[..parts.size - 1], is_anchored), last, is_anchored)
}

// How far below its start a path ends.
pub spec fn depth(parts: [[u8]]) -> Int {
  parts.count(part => is_name(part)) - parts.count(part => part == "..")
}

// Whether a path is above its start at any point along the way.
pub spec fn climbs(parts: [[u8]]) -> Bool {
  any done in 0..=parts.size { depth(parts[..done]) < 0 }
}
