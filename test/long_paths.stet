// Runs each call on paths of millions of steps, where work that grew faster than the path's length
// would never finish.
import pathclean { Escape, Style, clean, confine, join, relative }

const depth = 2_000_000

fn check(is_right: Bool, what: Str) {
  if not is_right { panic("wrong answer for {what}") }
}

fn main() {
  down = "a//./".repeat(depth)
  up = "../".repeat(depth)
  for (style, root, separator) in [(Style.posix, "/", "/"), (Style.windows, `C:\`, `\`)] {
    deep = root + "a{separator}".repeat(depth)
    check(clean(root + down + "b", style) == deep + "b", "clean")
    check(join(deep, up + "b", style) == root + "b", "join")
    check(relative(deep, root + "b", style) == "..{separator}".repeat(depth) + "b", "relative")
    check(confine(root, down + "b", style) == deep + "b", "confine")

    escaped = confine(root, down + up + "..", style) catch Escape.above_root { continue }
    panic("the path escaped to {escaped}")
  }
}
