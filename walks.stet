// Simplifies the steps that follow a path's root, by walking them one at a time.
part proofs/walks

import ./meaning { climbs, depth, is_name, stepped, walked }

// Returns the steps that are left of a text that has no root.
pub fn simplify(text: Str, separator: Ascii, is_anchored: Bool) -> List<Text> {
  claim result == walked([], text.parts(separator), is_anchored)
  claim are_simplified(result, is_anchored)

  spec parts = text.parts(separator)
  spec var done = 0
  var steps = List<Text>()
  for part in text.split(separator) {
    invariant 0 <= done <= parts.size and _rest.remaining() == parts[done..]

    // The steps so far are what's left of the parts so far.
    invariant steps == walked([], parts[..done], is_anchored)

    take_step(edit steps, part, is_anchored)
    spec done += 1
  }

  steps
}

// Returns the steps that are left after following `more` from the end of `start`.
pub fn follow(take start: List<Text>, more: [Text], is_anchored: Bool) -> List<Text> {
  claim result == walked(old start, more, is_anchored)

  for step in more { take_step(edit start, step, is_anchored) }

  start
}

fn take_step(edit steps: List<Text>, part: Str, is_anchored: Bool) {
  claim steps == stepped(old steps, part, is_anchored)

  if part == "" or part == "." { return }
  if part != ".." {
    steps.push(part)
  } else if steps.last() is some(last) and last != ".." {
    _ = steps.pop()
  } else if not is_anchored {  // The top folder is its own parent.
    steps.push(part)
  }
}

// Each step is a name or "..". Any ".." comes before the names, and an anchored path has none.
pub spec fn are_simplified(steps: [[u8]], is_anchored: Bool) -> Bool {
  every i in 0..steps.size {
    is_name(steps[i])
      or (steps[i] == ".." and not is_anchored and every j in 0..i { steps[j] == ".." })
  }
}
