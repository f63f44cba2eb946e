part of steps

pub proof fn walk_stays_simplified(start: [[u8]], parts: [[u8]], is_anchored: Bool) {
  require are_simplified(start, is_anchored)
  claim are_simplified(walked(start, parts, is_anchored), is_anchored)

  if parts.size > 0 {
    walk_stays_simplified(start, parts[..parts.size - 1], is_anchored)
  }
}
