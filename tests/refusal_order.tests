// Which refusal `translate` gives when several apply. They rank in this order, as these tests do:
// 1. A malformed root.
// 2. :needs_current_folder.
// 3. :no_pair.
// 4. :unportable_name, for the first name that isn't portable. One that isn't UTF-8 counts here.
// 5. :hidden.
// 6. :unportable_name, for the first POSIX name that already has a stand-in.
import pathclean { PathMap, path_map, translate }
import ./maps { build_map }

// These two hide /work/x and /c/a.
fn hiding_work_map() -> PathMap { path_map([(`C:\proj`, "/work"), (`C:\proj\x`, "/x")]) }
fn hiding_drive_map() -> PathMap { path_map([(`C:\`, "/c"), (`C:\a`, "/a")]) }

test "a malformed root comes before every other refusal" {
  expect translate(build_map(), `\??\nul`, :windows) fails :device_path
  expect translate(build_map(), `\\other\..\nul`, :windows) fails :incomplete_share
}

test "needing a current folder comes before a missing pair or an unportable name" {
  expect translate(build_map(), `\nul`, :windows) fails :needs_current_folder
}

test "a missing pair comes before any name's refusal" {
  expect translate(build_map(), `F:\nul`, :windows) fails :no_pair
  expect translate(hiding_work_map(), "/other/\u{10fee9}", :posix) fails :no_pair
  expect translate(hiding_drive_map(), "/b/\u{f03a}", :posix) fails :no_pair
}

test "the first name that isn't portable is reported" {
  map = build_map()
  expect translate(map, `a/..\..\x`, :posix) fails :unportable_name(`..\..\x`)
  expect translate(map, "/work/Aux.c/b*", :posix) fails :unportable_name("Aux.c")
  expect translate(map, `C:\proj\Aux.c\b*`, :windows) fails :unportable_name("Aux.c")
  expect translate(map, "/work/notes.", :posix) fails :unportable_name("notes.")
  expect translate(map, `C:\proj\a.txt:s`, :windows) fails :unportable_name("a.txt:s")
  expect translate(map, `.\C:\a`, :windows) fails :unportable_name("C:")
  expect translate(map, `nul\..\.git`, :windows) == ".git"
}

test "a name that isn't UTF-8 ranks with the other unportable names" {
  map = hiding_work_map()
  expect translate(map, "/work/aux/\u{10fee9}", :posix) fails :unportable_name("aux")
  expect translate(map, "/work/a\u{f03a}/\u{10fee9}/aux", :posix) fails :unportable_name(
    "\u{10fee9}"
  )
}

test "an unportable name comes before a hidden answer" {
  expect translate(build_map(), `C:\proj\cache\a?`, :windows) fails :unportable_name("a?")

  map = hiding_work_map()
  expect translate(map, "/work/x/\u{10fee9}", :posix) fails :unportable_name("\u{10fee9}")
}

test "a POSIX name that already has a stand-in comes after an unportable name or a hidden answer" {
  map = hiding_drive_map()
  expect translate(map, each("\u{f03a}/b.", "/c/\u{f03a}/b."), :posix) fails :unportable_name("b.")
  expect translate(map, "/c/a/\u{f03a}", :posix) fails :hidden
}
