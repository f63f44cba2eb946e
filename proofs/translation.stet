part of translation

// The other style can write the answer, and the same pair takes it back.
pub proof fn translation_is_undone(map: PathMap, path: CleanPath, style: Style) {
  require path.suits(style), map.translated(path, style) succeeds

  spec answer = map.translated(path, style)
  claim answer.suits(style.other())
  claim map.translated(answer, style.other()) == path

  if map.folders(style).deepest_covering(path) is some(pair) {
    depth = map.folders(style).list[pair].steps.size
    other = map.folders(style.other()).list[pair]
    prove answer.steps[other.steps.size..] == path.steps[depth..]
    prove answer.moved(other.steps.size, map.folders(style).list[pair]) == path
  }
}
