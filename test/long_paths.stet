// Runs each call on paths of millions of steps or bytes, where work that grew faster than the
// path's length would never finish. It does the same for a map of many pairs.
import pathclean { Escape, Style, clean, confine, join, path_map, relative, translate }

const depth = 2_000_000

fn check(is_right: Bool, what: Str) {
  if not is_right { panic("wrong answer for {what}") }
}

fn check_many_steps() {
  down = "a//./".repeat(depth)
  up = "../".repeat(depth)
  for (style, root, separator) in [(Style.posix, "/", "/"), (Style.windows, `C:\`, `\`)] {
    deep = root + "a{separator}".repeat(depth)
    check(clean(root + down + "b", style) == deep + "b", "clean")
    check(join(deep, up + "b", style) == root + "b", "join")
    check(relative(deep, root + "b", style) == "..{separator}".repeat(depth) + "b", "relative")
    check(join(up, up, style) + separator == "..{separator}".repeat(2 * depth), "a long climb")
    check(relative(deep + "a", deep + "b", style) == "..{separator}b", "a long common start")
    check(confine(root, down + "b", style) == deep + "b", "confine")

    escaped = confine(root, down + up + "..", style) catch Escape.above_root { continue }
    panic("the path escaped to {escaped}")
  }
}

fn check_long_names() {
  name = "com1" + " ".repeat(depth) + "é".repeat(depth) + ".".repeat(depth)
  check(confine("/", name, :posix) == "/" + name, "a long name")
  check(confine(`C:\`, name, :windows) == `C:\` + name, "a long name that starts like a device")

  share = "//" + "H".repeat(depth) + "/".repeat(depth) + "S".repeat(depth)
  cleaned = `\\` + "h".repeat(depth) + `\` + "s".repeat(depth) + `\`
  check(clean(share, :windows) == cleaned, "a long share")
  check(relative(share + "/" + name, cleaned, :windows) == "..", "a route on a long share")
}

fn check_long_translations() {
  windows = `C:\` + `w\`.repeat(depth)
  posix = "/" + "p/".repeat(depth)
  map = path_map([(windows, posix), (`D:\`, "/")])
  check(
    translate(map, windows + `a\`.repeat(depth) + "b", :windows)
      == posix + "a/".repeat(depth) + "b",
    "a deep pair",
  )
  check(
    translate(map, posix + "../b", :posix) == `D:\` + `p\`.repeat(depth - 1) + "b",
    "a path that just misses a deep pair",
  )
  check(
    translate(map, "../".repeat(depth) + "b", :posix) == `..\`.repeat(depth) + "b",
    "translating a long climb",
  )

  name = "com1" + " ".repeat(depth) + "é".repeat(depth)
  check(translate(map, `D:\` + name, :windows) == "/" + name, "translating a long name")
}

fn check_long_swaps() {
  map = path_map([(`C:\`, "/")])
  for (posix, windows) in [
    ("/" + "é:?".repeat(depth), `C:\` + "é\u{f03a}\u{f03f}".repeat(depth)),
    ("/" + "a:/".repeat(depth) + "b", `C:\` + "a\u{f03a}\\".repeat(depth) + "b"),
    ("*/".repeat(depth) + "b", "\u{f02a}\\".repeat(depth) + "b"),
  ] {
    check(translate(map, posix, :posix) == windows, "many reserved characters")
    check(translate(map, windows, :windows) == posix, "many stand-ins")
  }
}

fn check_long_message() {
  allowed = confine("/", "\0é\u{2028}".repeat(depth), :posix) catch refusal {
    shown = `\u{0}é\u{2028}`.repeat(depth)
    check("{refusal}" == "the name \"{shown}\" could lead outside the root", "a long message")
    return
  }

  panic("a name with a NUL was allowed, in a path of {allowed.size} bytes")
}

fn check_many_pairs() {
  pairs = List.filled_by(500_000, n => ("C:/jobs/{n}", "/work/{n}/out"))
  map = path_map(pairs)
  for n, (windows, posix) in pairs {
    check(translate(map, windows + "/a", :windows) == posix + "/a", "one of many pairs")
    check(translate(map, posix, :posix) == "C:\\jobs\\{n}", "one of many pairs, from POSIX")
  }
}

fn main() {
  check_many_steps()
  check_long_names()
  check_long_translations()
  check_long_swaps()
  check_long_message()
  check_many_pairs()
}
