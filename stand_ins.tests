const characters = `"*:<>?|`
const stand_ins = "\u{f022}\u{f02a}\u{f03a}\u{f03c}\u{f03e}\u{f03f}\u{f07c}"

test "each style's seven characters become the other's" {
  expect swapped(characters, :posix) == stand_ins
  expect swapped(stand_ins, :windows) == characters
  expect swapped("é::日本?🙂", :posix) == "é\u{f03a}\u{f03a}日本\u{f03f}🙂"
}

test "no other character is swapped" {
  set_time_limit(120s)
  for code in 0..=0x10_ffff {
    char = Char.of(u32(code)) else continue
    name = "{char}"
    if not characters.contains(name) { expect swapped(name, :posix) == name }
    if not stand_ins.contains(name) { expect swapped(name, :windows) == name }
  }
}
