// Runs each call on paths of millions of steps or bytes, where work that grew faster than the
// path's length would never finish.
import pathclean { Escape, Style, clean, confine, join, relative }

const depth = 2_000_000

fn check(is_right: Bool, what: Str) {
  if not is_right { panic("wrong answer for {what}") }
}

fn check_long_names() {
  name = "com1" + " ".repeat(depth) + "é".repeat(depth) + ".".repeat(depth)
  check(confine("/", name, :posix) == "/" + name, "a long name")
  check(confine(`C:\`, name, :windows) == `C:\` + name, "a long name that starts like a device")

  share = "//" + "H".repeat(depth) + "/".repeat(depth) + "S".repeat(depth)
  cleaned = `\\` + "h".repeat(depth) + `\` + "s".repeat(depth) + `\`
  check(clean(share, :windows) == cleaned, "a long share")
  check(relative(share + "/" + name, cleaned, :windows) == "..", "a route on a long share")
}

fn main() {
  check_long_names()

  down = "a//./".repeat(depth)
  up = "../".repeat(depth)
  for (style, root, separator) in [(Style.posix, "/", "/"), (Style.windows, `C:\`, `\`)] {
    deep = root + "a{separator}".repeat(depth)
    check(clean(root + down + "b", style) == deep + "b", "clean")
    check(join(deep, up + "b", style) == root + "b", "join")
    check(relative(deep, root + "b", style) == "..{separator}".repeat(depth) + "b", "relative")
    check(join(up, up, style) + separator == "..{separator}".repeat(2 * depth), "a long climb")
    check(relative(deep + "a", deep + "b", style) == "..{separator}b", "a long common start")
    check(confine(root, down + "b", style) == deep + "b", "confine")

    escaped = confine(root, down + up + "..", style) catch Escape.above_root { continue }
    panic("the path escaped to {escaped}")
  }
}
