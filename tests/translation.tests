// How `translate` picks a pair and judges a name. See also swapping.tests, raw_bytes.tests and
// refusal_order.tests.
import pathclean { Style, confine, join, path_map, relative, translate }
import ./maps { build_map, cache_map }

test "an absolute path gets its pair's other folder" {
  map = build_map()
  expect translate(map, "c:/proj//src/./old/../Main.c", :windows) == "/work/src/Main.c"
  expect translate(map, `C:\proj\`, :windows) == "/work"
  expect translate(map, "//BUILD/tools/bin/cc", :windows) == "/opt/tools/bin/cc"
  expect translate(map, `e:\`, :windows) == "/mnt/e"
  expect translate(map, "/opt/tools", :posix) == `\\build\tools\`
  expect translate(map, "/mnt/e", :posix) == `E:\`
}

test "the deepest pair wins, by whole names" {
  map = build_map()
  expect translate(map, "/work/cache/a.o", :posix) == `D:\cache\a.o`
  expect translate(map, "/work/cached/a.o", :posix) == `C:\proj\cached\a.o`
  expect translate(map, "/work/cache/../a.c", :posix) == `C:\proj\a.c`
}

test "a path that turns off on the way to a deeper pair uses the one above" {
  map = path_map([(`D:\`, "/a/b/c"), (`C:\`, "/a")])
  expect translate(map, "/a/b", :posix) == `C:\b`
  expect translate(map, "/a/b/x/c", :posix) == `C:\b\x\c`
  expect translate(map, "/a/x/b/c", :posix) == `C:\x\b\c`
}

test "a relative path needs no pair" {
  map = path_map([])
  expect translate(map, `..\lib/x\..\é 1.h`, :windows) == "../lib/é 1.h"
  expect translate(map, "a//b/", :posix) == `a\b`
  expect translate(map, "", each(Style.all)) == "."
}

test "a relative path is never hidden" {
  expect translate(cache_map(), `cache\a.o`, :windows) == "cache/a.o"
}

test "a pair's share matches in either case only for A to Z" {
  map = path_map([(`\\Büro\É`, "/a"), (`\\büro\é`, "/b")])
  expect translate(map, "//BüRO/É/x", :windows) == "/a/x"
  expect translate(map, `\\büro\é\x`, :windows) == "/b/x"
  expect translate(map, `\\BÜRO\é\x`, :windows) fails :no_pair
  expect translate(map, "/a/x", :posix) == `\\büro\É\x`
}

test "names that differ only in case are both carried over as they are" {
  expect translate(cache_map(), "/work/Makefile", :posix) == `C:\proj\Makefile`
  expect translate(cache_map(), "/work/makefile", :posix) == `C:\proj\makefile`
}

test "a confined path can cross to Windows, and come back as a route" {
  map = cache_map()
  log = confine("/work", "out/../logs/12:30.log", :posix)
  expect log == "/work/logs/12:30.log"

  windows_log = translate(map, log, :posix)
  expect windows_log == "C:\\proj\\logs\\12\u{f03a}30.log"

  windows_route = relative(`C:\proj\src`, windows_log, :windows)
  expect windows_route == "..\\logs\\12\u{f03a}30.log"

  route = translate(map, windows_route, :windows)
  expect route == "../logs/12:30.log"
  expect join("/work/src", route, :posix) == log
}

test "an absolute path that no pair covers is refused" {
  map = build_map()
  expect translate(map, each("/workshop/a", "/work/../etc", "/", "/opt"), :posix) fails :no_pair
  expect translate(map, each(`C:\Proj\a`, `\\build\tool`), :windows) fails :no_pair
}

test "a path that depends on a current drive or folder is refused" {
  path = each(`\proj\a`, "C:a", "C:proj", "E:", "/work")
  expect translate(build_map(), path, :windows) fails :needs_current_folder
}

test "a malformed path is refused" {
  map = build_map()
  expect translate(map, `\\build`, :windows) fails :incomplete_share
  expect translate(map, `\\?\C:\proj`, :windows) fails :device_path
}

test "a name isn't portable if it ends in a dot or a space, or is a device" {
  name = each("a.", "a ", "...", ".. ", " ", "NUL", "prn .tar.gz", "conin$", "com1", "LPT³.txt")
  expect translate(path_map([]), "../a/{name}/b", each(Style.all)) fails :unportable_name(refused)
    and refused == name
}

test "the names that only resemble those are portable" {
  name = each(".a", "..a", " a", "a. b", "null", "com0", "a.nul", "日本語", "a\u{ff3c}b", "a\u{a0}")
  expect translate(path_map([]), name, each(Style.all)) == name
}

test "each ASCII character in a name is kept, swapped or refused" {
  map = path_map([])
  for byte in 0..128 {
    char = Char(u8(byte))
    name = "my{char}file.c"
    for style in Style.all {
      if char == '/' or (char == '\\' and style == :windows) { continue }
      is_reserved = `<>:"|?*`.has(u8(byte))
      if byte < 32 or char == '\\' or (is_reserved and style == :windows) {
        expect translate(map, name, style) fails :unportable_name(refused) and refused == name
      } else if is_reserved {
        expect translate(map, name, style) == "my{Char(u32(0xf000 + byte))}file.c"
      } else {
        expect translate(map, name, style) == name
      }
    }
  }
}

test "an answer that a deeper pair hides is refused" {
  map = build_map()
  expect translate(map, each(`C:\proj\cache`, `C:\proj\cache\a.o`), :windows) fails :hidden
  expect translate(map, `C:\proj\Cache\a.o`, :windows) == "/work/Cache/a.o"
  expect translate(path_map([(`C:\`, "/c"), (`C:\a`, "/a")]), "/c/a/b", :posix) fails :hidden
}

test "pairs that lie in one another in the same way hide nothing" {
  map = path_map([(`C:\a`, "/x"), (`C:\a\b`, "/x/b")])
  expect translate(map, `C:\a\b\c`, :windows) == "/x/b/c"
  expect translate(map, "/x/b/c", :posix) == `C:\a\b\c`
}

test "a pair's folders may be roots" {
  map = path_map([(`C:\`, "/")])
  expect translate(map, "/../usr/lib", :posix) == `C:\usr\lib`
  expect translate(map, `C:\`, :windows) == "/"
}

test "the names in a pair's own folders aren't judged" {
  map = path_map([(`C:\logs`, "/var/12:30"), (`C:\aux.`, `/a\b`)])
  expect translate(map, "/var/12:30/a", :posix) == `C:\logs\a`
  expect translate(map, `C:\logs\a`, :windows) == "/var/12:30/a"
  expect translate(map, `/a\b/c`, :posix) == `C:\aux.\c`
  expect translate(map, `C:\aux.\c`, :windows) == `/a\b/c`
}
