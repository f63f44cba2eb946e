// Which lists of pairs make a map, and how a bad pair is reported.
import pathclean { BadPair, PairProblem, path_map }

fn expect_bad_second_pair(windows: Str, posix: Str, reason: PairProblem) {
  // The third pair is bad too, but only the first that's bad is reported.
  expect path_map([(`C:\a`, "/a"), (windows, posix), (`\\?\`, "")]) fails bad
    and bad == BadPair { position: 2, reason }
}

test "a map can be empty, and its folders can lie in one another" {
  expect path_map([]) succeeds
  expect path_map([(`C:\a\b`, "/"), (`C:\`, "/a/b"), (`C:\a`, "/a"), (`D:\a`, "/b")]) succeeds
}

test "a map can't repeat a folder" {
  expect_bad_second_pair("c:/a/", "/b", :repeated_folder)
  expect_bad_second_pair(`C:\b`, "/b/../a", :repeated_folder)
  expect_bad_second_pair(`C:\a`, "/a", :repeated_folder)
  expect path_map([(`\\host\share`, "/a"), (`C:\`, "/b"), ("//HOST/Share/", "/c")]) fails BadPair {
    position: 3,
    reason: :repeated_folder,
  }
}

test "folders whose names differ in case aren't the same" {
  expect path_map([(`C:\a`, "/a"), (`C:\A`, "/A")]) succeeds
}

test "a map's folders have to be absolute" {
  expect_bad_second_pair(each("C:", "C:a", `\a`, "/b", "b", "", `1:\b`), "/b", :not_absolute)
  expect_bad_second_pair(each(`C:\a`, `C:\b`), each("b", "", "..", `\b`, "C:/b"), :not_absolute)
  expect_bad_second_pair("C:", "/a", :not_absolute)
}

test "a map's Windows folders have to be well formed" {
  posix = each("b", "/a", "/b")
  expect_bad_second_pair(`\\host`, posix, :malformed(:incomplete_share))
  expect_bad_second_pair(`\\?\C:\b`, posix, :malformed(:device_path))
}
