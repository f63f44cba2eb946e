// A byte that isn't UTF-8 reaches the package as a character from U+10FE80 to U+10FEFF.
import pathclean { Style, clean, confine, join, path_map, relative, translate }
import system
import ./maps { work_map }

test "a name that isn't UTF-8 is unportable, in either direction" {
  map = work_map()
  expect translate(map, "/work/caf\u{10fee9}.c", :posix) fails :unportable_name("caf\u{10fee9}.c")
  expect translate(map, "..\\a\u{10fe80}", :windows) fails :unportable_name("a\u{10fe80}")
  expect translate(map, "C:\\proj\\\u{10feff}\\b", :windows) fails :unportable_name("\u{10feff}")
}

test "the characters on either side of the raw bytes are carried over" {
  expect translate(work_map(), "a\u{10fe7f}\u{10ff00}", each(Style.all)) == "a\u{10fe7f}\u{10ff00}"
}

test "a name that isn't carried over needn't be UTF-8" {
  map = path_map([(`D:\old`, "/caf\u{10fee9}")])
  expect translate(map, "/caf\u{10fee9}/a", :posix) == `D:\old\a`
  expect translate(map, `D:\old\a`, :windows) == "/caf\u{10fee9}/a"
  expect translate(map, "\u{10fee9}/../a", each(Style.all)) == "a"
}

test "the other calls allow a name that isn't UTF-8" {
  name = "caf\u{10fee9}.c"
  expect clean("./{name}", each(Style.all)) == name
  expect join("/srv", name, :posix) == "/srv/{name}"
  expect relative("/srv", "/srv/{name}", :posix) == name
  expect confine("/srv", "./{name}", :posix) == "/srv/{name}"
  expect confine(`C:\out`, name, :windows) == "C:\\out\\{name}"
}

// This asks Stet how it reads a file's name, so it doesn't depend on which characters it uses.
fn expect_translated_only_if_utf8(bytes: [u8], style: Style) {
  name = system.decode_file_name(bytes)
  if bytes.utf8() is none {
    expect translate(work_map(), name, style) fails :unportable_name(refused) and refused == name
  } else {
    expect translate(work_map(), name, style).bytes == bytes
  }
}

test "a name of any two bytes outside ASCII is translated just when they're UTF-8" {
  style = each(Style.all)
  for first in 128..256 {
    for second in 128..256 {
      expect_translated_only_if_utf8([u8(first), u8(second)], style)
    }
  }
}
