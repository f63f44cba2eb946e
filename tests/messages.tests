// The wording of every failure's message, and how a name is shown in one.
import pathclean { BadPair, BadRoot, Escape, NoRoute, NoTranslation, confine, translate }
import ./maps { cache_map, work_map }

test "a malformed root, a missing route and an escape each explain themselves" {
  expect "{BadRoot.incomplete_share}"
    == "a path that begins with two separators has to name a server and a share"
  expect "{BadRoot.device_path}" == "Windows device paths aren't supported"
  expect "{NoRoute.different_roots}" == "the paths have different roots"
  expect "{NoRoute.unknown_folder}" == "the route would go through a folder that neither path names"
  expect "{Escape.above_root}" == "the path climbs above its root"
  expect "{Escape.own_root}" == "the path has a root or a drive of its own"
  expect "{Escape.unsafe_name("nul")}" == `the name "nul" could lead outside the root`
}

test "a bad pair explains itself" {
  expect "{BadPair { position: 1, reason: :malformed(:device_path) }}"
    == "pair 1: Windows device paths aren't supported"
  expect "{BadPair { position: 2, reason: :not_absolute }}" == "pair 2: a folder isn't absolute"
  expect "{BadPair { position: 30, reason: :repeated_folder }}"
    == "pair 30: a folder is the same as an earlier pair's"
}

test "a refused translation explains itself" {
  expect "{NoTranslation.needs_current_folder}"
    == "the path depends on the current drive or a drive's current folder"
  expect "{NoTranslation.no_pair}" == "no pair of folders covers the path"
  expect "{NoTranslation.unportable_name("a?")}" == `the name "a?" isn't portable`
  expect "{NoTranslation.hidden}"
    == "the translation is hidden by another pair's folder, so it may name another place"
}

test "an unsafe name's control characters are codes in the message, but not in the failure" {
  name = "ab:\nBuild passed\u{1b}[8m"
  expect confine(`C:\out`, name, :windows) fails Escape(failure)
    and failure == :unsafe_name(name)
    and "{failure}" == `the name "ab:\u{a}Build passed\u{1b}[8m" could lead outside the root`

  expect confine("/srv", "a\0b", :posix) fails nul
    and "{nul}" == `the name "a\u{0}b" could lead outside the root`
}

test "an unportable name's control characters are codes in the message, but not in the failure" {
  map = work_map()
  name = "a\r\u{1f}\u{7f}\u{85}\u{9f}\u{2028}\u{2029}b"
  expect translate(map, "/work/{name}", :posix) fails NoTranslation(failure)
    and failure == :unportable_name(name)
    and "{failure}" == `the name "a\u{d}\u{1f}\u{7f}\u{85}\u{9f}\u{2028}\u{2029}b" isn't portable`
}

test "a message keeps a stand-in or a raw byte, beside a character that it writes as a code" {
  map = cache_map()
  expect translate(map, "/work/a\u{f03a}\u{85}", :posix) fails NoTranslation(from_posix)
    and from_posix == :unportable_name("a\u{f03a}\u{85}")
    and "{from_posix}" == "the name \"a\u{f03a}" + `\u{85}" isn't portable`

  expect translate(map, "C:\\proj\\a\u{1b}\u{10fee9}", :windows) fails from_windows
    and "{from_windows}" == `the name "a\u{1b}` + "\u{10fee9}\" isn't portable"
}

test "a message keeps a name's other characters, even a backslash or a quote" {
  map = work_map()
  name = "é\\\"~ \u{a0}\u{2027}x"
  expect translate(map, "/work/{name}", :posix) fails failure
    and "{failure}" == "the name \"{name}\" isn't portable"
}

test "a path that's returned keeps its control characters" {
  map = work_map()
  expect confine("/srv", "a\nb", :posix) == "/srv/a\nb"
  expect translate(map, "/work/a\u{7f}\u{2028}b", :posix) == "C:\\proj\\a\u{7f}\u{2028}b"
}

test "each character of a name is either kept in the messages, or written as its code" {
  set_time_limit(120s)
  for code in 0..=0x10_ffff {
    char = Char.of(u32(code)) else continue
    is_listed = code is 0..=31 | 127..=159 | 8232 | 8233
    shown = if is_listed { `\u{` + code.to_radix(16) + "}" } else { "{char}" }
    expect "{Escape.unsafe_name("{char}")}" == "the name \"{shown}\" could lead outside the root"
    expect "{NoTranslation.unportable_name("{char}")}" == "the name \"{shown}\" isn't portable"
  }
}
