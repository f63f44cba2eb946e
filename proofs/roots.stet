part of roots

// Whether `rest` is `steps`, perhaps after a separator or a "." that leads nowhere.
spec fn is_padded(rest: [u8], steps: [u8], separator: u8) -> Bool {
  rest == steps
    or rest == [separator] + steps
    or rest == ['.', separator] + steps
    or rest == [separator, '.', separator] + steps
    or (rest == "." and steps == "")
}

// No steps can be mistaken for part of the root that they're written after.
pub proof fn root_reads_back(root: Root, steps: Str, style: Style) {
  require root.suits(style), has_own_separators(steps, style)
  require steps.size == 0 or steps[0] != style.separator

  spec text = root.written_before(steps, style)
  claim has_own_separators(text, style)
  claim split_root(text, style).0 == root
  claim is_padded(split_root(text, style).1, steps, style.separator)

  // With a step for each kind of root, this doesn't need the prover's longer search.
  match root.volume {
    :share(server, share) => {
      prove text[2..] == server + `\` + (share + `\` + steps)
      prove text[2..].cut('\\') == (server.bytes, some(share + `\` + steps))
      prove (share + `\` + steps).trim_start_chars(`\`) == share + `\` + steps
      prove (share + `\` + steps).cut('\\') == (share.bytes, some(steps.bytes))
      prove split_root(text, style).1 == steps
    }
    :drive(_) => { prove split_root(text, style).1 == text[2..] }
    :unnamed => { prove split_root(text, style).1 == text }
  }
}

// Trimming separators from a text drops the empty parts at its start.
proof fn share_follows_separators(text: [u8]) {
  spec trimmed = text.trim_start_chars(`\`)
  claim meaning.without_empty_start(text.parts('\\'))
    == if trimmed == "" { [] } else { trimmed.parts('\\') }

  if text.starts_with(`\`) { share_follows_separators(text[1..]) }
}

// A share's spelling shows where its server ends.
pub proof fn share_reads_back(volume: [u8], server: [u8], share: [u8]) {
  require volume == `\\` + server + `\` + share, not server.has('\\')
  claim volume[2..].cut('\\') == (server, some(share))
}

// The code joins steps with the separator as a text, and meaning.stet joins them with its byte. The
// prover doesn't see by itself that those are the same, so a proof about a written path needs this.
pub proof fn separator_is_one_byte(style: Style) {
  claim "{Char(style.separator)}".bytes == [style.separator]
}
