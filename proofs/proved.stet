part of proved

proof fn share_is_first_two_names(path: Str) {
  require CleanPath.parse(path, :windows) succeeds

  spec volume = CleanPath.parse(path, :windows).root.volume
  claim is_network_path(path) == (volume is :share(_, _))
  claim if volume is :share(server, share) { server_and_share(path) == (server.bytes, share.bytes) }

  if is_network_path(path) {
    text = meaning.with_backslashes(path)
    parts = text[2..].parts('\\')
    rest = meaning.without_empty_start(parts[1..])
    prove text.parts('\\') == ["", ""] + parts
    empty_start_has_no_name(parts[1..])
    prove parts == [parts[0]] + parts[1..]
    prove rest == [rest[0]] + rest[1..]
    prove text.parts('\\').filter(part => part != "")
      == [parts[0], rest[0]] + rest[1..].filter(part => part != "")
    if volume is :share(server, share) {
      roots.share_reads_back(volume.spelling(), server, share)
      roots.share_reads_back(volume.spelling(), parts[0].lower_ascii(), rest[0].lower_ascii())
    }
  }
}

proof fn empty_start_has_no_name(parts: [[u8]]) {
  claim meaning.without_empty_start(parts).filter(part => part != "")
    == parts.filter(part => part != "")

  if parts.size > 0 {
    empty_start_has_no_name(parts[1..])
    prove parts == [parts[0]] + parts[1..]
  }
}
