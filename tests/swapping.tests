// How `translate` swaps the seven characters that Windows can't have with their stand-ins.
import pathclean { PathMap, clean, confine, path_map, translate }

fn logs_map() -> PathMap { path_map([(`C:\proj`, "/work"), (`D:\logs`, "/work/12:30")]) }

test "from POSIX, a reserved character becomes its stand-in" {
  map = logs_map()
  expect translate(map, "/work/out/test-12:30.log", :posix)
    == "C:\\proj\\out\\test-12\u{f03a}30.log"
  expect translate(map, "/work/man/File::Spec.3", :posix)
    == "C:\\proj\\man\\File\u{f03a}\u{f03a}Spec.3"
}

test "from Windows, a stand-in becomes its character" {
  map = logs_map()
  expect translate(map, "c:/proj/why\u{f03f}/é\u{f02a}.txt", :windows) == "/work/why?/é*.txt"
  expect translate(map, "..\\a\u{f03a}b", :windows) == "../a:b"
}

test "a relative path is swapped too, and never turns into a drive or a device" {
  map = path_map([])
  expect translate(map, `"*:<>?|`, :posix)
    == "\u{f022}\u{f02a}\u{f03a}\u{f03c}\u{f03e}\u{f03f}\u{f07c}"
  expect translate(map, "C:/a", :posix) == "C\u{f03a}\\a"
  expect translate(map, "C\u{f03a}\\a", :windows) == "C:/a"
  expect translate(map, "aux:", :posix) == "aux\u{f03a}"
}

test "the whole text is read as one path, even with a line number, a pattern or a URL's scheme" {
  map = logs_map()
  expect translate(map, "/work/a.c:12:3", :posix) == "C:\\proj\\a.c\u{f03a}12\u{f03a}3"
  expect translate(map, "/work/src/*.c", :posix) == "C:\\proj\\src\\\u{f02a}.c"
  expect translate(map, "file:///work/a.c", :posix) == "file\u{f03a}\\work\\a.c"
  expect translate(map, "C:/proj/a.c", :posix) == "C\u{f03a}\\proj\\a.c"
}

test "the characters near the stand-ins are carried over as they are" {
  map = logs_map()
  expect translate(map, "a\u{f02f}b\\\u{f05c}\u{f041}", :windows) == "a\u{f02f}b/\u{f05c}\u{f041}"
  expect translate(map, "a\u{f02f}b/\u{f05c}\u{f041}", :posix) == "a\u{f02f}b\\\u{f05c}\u{f041}"
}

test "an unportable name is reported as it was written" {
  map = logs_map()
  expect translate(map, `C:\proj\a.txt:s`, :windows) fails :unportable_name("a.txt:s")
  expect translate(map, "a\u{f03a}b.", :windows) fails :unportable_name("a\u{f03a}b.")
  expect translate(map, `/work/a:b/c:\d`, :posix) fails :unportable_name(`c:\d`)
  expect translate(map, "nul.a:b", :posix) fails :unportable_name("nul.a:b")
}

test "nothing is swapped in a pair's own folders" {
  map = logs_map()
  expect translate(map, "/work/12:30/at 12:31", :posix) == "D:\\logs\\at 12\u{f03a}31"
  expect translate(map, `D:\logs\a`, :windows) == "/work/12:30/a"

  odd = path_map([("C:\\a\u{f03a}?", "/b\u{f03a}?")])
  expect translate(odd, "/b\u{f03a}?/?", :posix) == "C:\\a\u{f03a}?\\\u{f03f}"
  expect translate(odd, "C:\\a\u{f03a}?\\\u{f03f}", :windows) == "/b\u{f03a}?/?"
  expect translate(odd, "/b:?", :posix) fails :no_pair
  expect translate(odd, "C:\\a\u{f03a}\u{f03f}", :windows) fails :no_pair
}

test "whether an answer is hidden is judged after the swap" {
  expect translate(logs_map(), "C:\\proj\\12\u{f03a}30\\a", :windows) fails :hidden

  map = path_map([(`C:\`, "/c"), ("C:\\a\u{f03a}", "/a"), (`C:\b:`, "/b")])
  expect translate(map, "/c/a:/x", :posix) fails :hidden
  expect translate(map, "/c/b:/x", :posix) == "C:\\b\u{f03a}\\x"
}

test "cleaning and confining swap nothing" {
  expect clean("a:b", :posix) == "a:b"
  expect clean("a\u{f03a}b", :windows) == "a\u{f03a}b"
  expect confine(`C:\proj`, "ab:c", :windows) fails :unsafe_name("ab:c")
}

test "a POSIX name that already has a stand-in is refused, since it wouldn't come back" {
  stand_in =
    each("\u{f022}", "\u{f02a}", "\u{f03a}", "\u{f03c}", "\u{f03e}", "\u{f03f}", "\u{f07c}")
  path = "{each("", "../", "/work/")}a:/b:{stand_in}/c{stand_in}"
  expect translate(logs_map(), path, :posix) fails :unportable_name(name) and name == "b:{stand_in}"
  expect translate(logs_map(), "{stand_in}/../a", :posix) == "a"
}
