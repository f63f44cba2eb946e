test clean {
  "", :posix                => "."
  ".", :posix               => "."
  "./", :posix              => "."
  "/", :posix               => "/"
  "//a", :posix             => "/a"
  "a//b/./c/", :posix       => "a/b/c"
  "a/b/../../c", :posix     => "c"
  "a/..", :posix            => "."
  "a/../../b/../..", :posix => "../.."
  "/../a/../..", :posix     => "/"
  ".../..a/a../.b", :posix  => ".../..a/a../.b"
  "é/日本/../ü", :posix     => "é/ü"
  `C:\a\..\b`, :posix       => `C:\a\..\b`
}

test clean {
  "", :windows                 => "."
  `a/b\\c/.\`, :windows        => `a\b\c`
  `..\a\..\..`, :windows       => `..\..`
  `/a\..\..`, :windows         => `\`
  "c:", :windows               => "C:"
  `c:a\..`, :windows           => "C:"
  `C:a\..\..\B`, :windows      => `C:..\B`
  "c://a/../../Src/", :windows => `C:\Src`
  `1:\..\a`, :windows          => "a"
}

test "a share is part of the root" {
  expect clean("//Server/Share", :windows) == `\\server\share\`
  expect clean(`\\server\\share\\a\..\..\..\B\`, :windows) == `\\server\share\B`
}

test "cleaning never turns a name into a root" {
  expect clean(`a\..\c:\b`, :windows) == `.\c:\b`
  expect clean("./c:b", :windows) == `.\c:b`
  expect clean(`\a\..\??\C:\b`, :windows) == `\.\??\C:\b`
  expect clean(`\.\\server\share`, :windows) == `\server\share`
}

test "a network path needs a server and a share" {
  path = each(`\\`, "//server", `\\server\\`, `\\\server\share`, `\\server\..\a`, `\\..\a`, "//a/.")
  expect clean(path, :windows) fails :incomplete_share
}

test "a device path is refused" {
  path = each(`\\?\C:\a`, `\\?\UNC\server\share`, "//./COM1", `\\.`, `\??\C:\a`)
  expect clean(path, :windows) fails :device_path
}

test "cleaning any text twice is the same as cleaning it once" (text: Text, style: Style) {
  once = clean(text, style) catch _ { return }
  expect clean(once, style) == once
}

test join {
  "", "", :posix                        => "."
  "a/", "./b", :posix                   => "a/b"
  "/a/b", "../c", :posix                => "/a/c"
  "/a", "../../c", :posix               => "/c"
  "../a", "../../c", :posix             => "../../c"
  "/a", "/b//c", :posix                 => "/b/c"
  `C:\a`, "b/c", :windows               => `C:\a\b\c`
  `C:\a`, `\b`, :windows                => `C:\b`
  `C:\a`, `c:\b`, :windows              => `C:\b`
  `C:\a`, "c:b", :windows               => `C:\a\b`
  `C:\a`, "D:b", :windows               => "D:b"
  "C:", "a", :windows                   => "C:a"
  "C:a", `\b`, :windows                 => `C:\b`
  "a", "C:b", :windows                  => "C:b"
  `\a`, "C:b", :windows                 => "C:b"
  `C:\a`, "//host/share", :windows      => `\\host\share\`
  `\\host\share\a`, `\b`, :windows      => `\\host\share\b`
  `\\host\share\a`, `..\..\b`, :windows => `\\host\share\b`
}

test "a path in a drive's current folder replaces a base on a share" {
  expect join(`\\host\share\a`, "c:b", :windows) == "C:b"
}

test "two paths never run together into a new root" {
  expect join(`\`, `\host\share`, :windows) == `\host\share`
  expect join(`\`, `??\C:\a`, :windows) == `\.\??\C:\a`
  expect join("a", `..\C:\b`, :windows) == `.\C:\b`
  expect join(`\\host`, "share", :windows) fails :incomplete_share
}

test relative {
  "/a/b", "/a//b/", :posix                   => "."
  "/a", "/a/b/c", :posix                     => "b/c"
  "/a/b/c", "/", :posix                      => "../../.."
  "/a/b", "/a/bc", :posix                    => "../bc"
  "a", "", :posix                            => ".."
  "../a", "../../b", :posix                  => "../../b"
  `c:\a\b`, "C:/a/c", :windows               => `..\c`
  "C:a", "C:b", :windows                     => `..\b`
  `C:\Src`, `C:\src\a`, :windows             => `..\src\a`
  `C:\a`, `C:\a\D:\b`, :windows              => `.\D:\b`
  `\\HOST\Share\a`, "//host/share", :windows => ".."
}

test "a join or a route can climb further above a drive's current folder" {
  expect join("C:..", `..\a`, :windows) == `C:..\..\a`
  expect relative(`C:..\a`, "c:../../b", :windows) == `..\..\b`
}

test "paths with different roots have no route" {
  roots = ["", `\`, "C:", `C:\`, "D:", `D:\`, `\\host\a\`, `\\host\b\`, `\\other\a\`]
  base = each(0..9)
  target = each(0..9)
  if base == target { return }
  expect relative("{roots[base]}x", "{roots[target]}x", :windows) fails :different_roots
}

test "shares match only if both their names do, apart from the case of ASCII letters" {
  expect relative(`\\Büro-1\My Files\a`, "//büro-1//MY FILES/b", :windows) == `..\b`

  other = each(`\\ab\cé2`, `\\ab\c`, `\\a\bcé`, `\\cé\ab`, `\\ab\cÉ`, `\\ab.\cé`, `\ab\cé`)
  expect relative(`\\ab\cé`, other, :windows) fails :different_roots
  expect relative(other, `\\ab\cé`, :windows) fails :different_roots
}

test "there's no route back into a folder whose name isn't known" {
  expect relative("..", "a", :posix) fails :unknown_folder
  expect relative("../../a", "../a", :posix) fails :unknown_folder
  expect relative("C:..", "C:", :windows) fails :unknown_folder
}

test confine {
  "/srv//www/", "a/./b", :posix => "/srv/www/a/b"
  "/srv/www", "a/../b", :posix  => "/srv/www/b"
  "/srv/www", "a/..", :posix    => "/srv/www"
  "/srv/www", "", :posix        => "/srv/www"
  "/srv/www", `..\a`, :posix    => `/srv/www/..\a`
  "../out", "..a", :posix       => "../out/..a"
  "", "a", :posix               => "a"
  "c:/out", "a/b", :windows     => `C:\out\a\b`
  "C:", "a", :windows           => "C:a"
  `\\host\share`, "a", :windows => `\\host\share\a`
}

test "a confined join can't climb above its root, even to come back" {
  root = each("/srv/www", "/", "", "..")
  path = each("..", "a/../..", "../www/a", "../www-private", ".//../a/b/c")
  expect confine(root, path, each(Style.all)) fails :above_root
  expect confine(root, `a\../..\b`, :windows) fails :above_root
}

test "a confined join can't bring a root of its own" {
  expect confine("/srv", each("/etc", "/srv/a"), :posix) fails :own_root
  path = each(`\a`, "/a", "C:a", `C:\out\a`, "D:", `\\host\share`)
  expect confine(`C:\out`, path, :windows) fails :own_root
  expect confine(`C:\out`, `\\?\C:\a`, :windows) fails :device_path
}

test "a confined join refuses a name that a system call would cut short" {
  expect confine("/srv", "..\0/a", each(Style.all)) fails :unsafe_name("..\0")
}

test "a confined join refuses the names that Windows reads as something else" {
  name = each(
    "NUL",
    "con",
    "Aux.c",
    "prn .tar.gz",
    "conin$",
    "CONOUT$",
    "com1",
    "LPT9.txt",
    "com²",
    "nul ",
    "D:",
    "nul:",
    "a:stream",
    "??",
    ".. ",
    "...",
    " ",
  )
  expect confine(`C:\out`, "a/{name}/b", :windows) fails :unsafe_name(refused) and refused == name
  expect confine("/out", name, :posix) == "/out/{name}"
}

test "a confined join allows the names that only resemble those" {
  name = each("null", "console.c", "com", "com0", "com10", "a.nul", ".con", "..a", "a b", "é")
  expect confine(`C:\out`, name, :windows) == "C:\\out\\{name}"
}

test "a confined join allows Windows' other spellings of a name beneath its root" {
  path = each(`.git.\config`, "a.exe ", `.GIT\config`, "SECRET~1")
  expect confine(`C:\out`, path, :windows) == "C:\\out\\{path}"
}

test "a confined join refuses every Windows device, however it's spelled" {
  ports =
    "1 2 3 4 5 6 7 8 9 ¹ ² ³".words().list().flat_map(number => ["com{number}", "lpt{number}"])
  for device in ports + ["con", "prn", "aux", "nul", "conin$", "conout$"] {
    for spelling in [device, device.upper_ascii(), device[..1].upper_ascii() + device[1..]] {
      for ending in ["", " ", ".", ".txt", "  .tar.gz", ". a"] {
        name = spelling + ending
        expect confine(`C:\out`, name, :windows) fails :unsafe_name(refused) and refused == name
      }

      for name in ["{spelling}x", "{spelling} x.c", "{spelling}-1", " {spelling}", "x.{spelling}"] {
        expect confine(`C:\out`, name, :windows) == "C:\\out\\{name}"
      }
    }
  }
}

test "a name may have any byte but NUL, or in the Windows style, a colon or a question mark" {
  for byte in 1..128 {
    char = Char(u8(byte))
    if char == '/' { continue }
    name = "my{char}file.c"
    expect confine("/out", name, :posix) == "/out/{name}"
    if char is ':' | '?' {
      expect confine(`C:\out`, name, :windows) fails :unsafe_name(_)
    } else {
      expect confine(`C:\out`, name, :windows) == "C:\\out\\{name}"
    }
  }
}

test "a confined join allows a name of any length" {
  name = each("a", "é", "日本 ").repeat(each(41, 256, 40_000))
  expect confine("/out", name, :posix) == "/out/{name}"
  expect confine(`C:\out`, name, :windows) == "C:\\out\\{name}"
}

test "a confined join only judges the names that it adds" {
  expect confine(`C:\out`, `nul\..\a`, :windows) == `C:\out\a`
  expect confine(`C:\aux`, "a", :windows) == `C:\aux\a`
}

test "a confined join allows the names that are only unsafe once something rewrites them" {
  expect confine(`C:\out`, "-rf/*/a¥b", :windows) == `C:\out\-rf\*\a¥b`
}

test "a confined join trusts a root that ends in a space" {
  expect confine(`C:\out `, "a", :windows) == `C:\out \a`
}

test "only A to Z are drives" {
  expect clean(`.\1:\b`, :windows) == `1:\b`
  expect clean(`1:\`, :windows) == "1:"
  expect clean("é:/a/..", :windows) == "é:"
  expect join(`C:\a`, `1:\b`, :windows) == `C:\a\1:\b`
  expect confine(`C:\a`, `1:\b`, :windows) fails :unsafe_name("1:")
}

test "each call that takes two paths reports the first malformed one" {
  other = each("a", "..", "nul", `C:\a`, `\\host\share`)
  share = `\\host`
  device = `\\?\C:\a`

  for (first, second) in [(share, other), (other, share), (share, device)] {
    expect join(first, second, :windows) fails :incomplete_share
    expect relative(first, second, :windows) fails :incomplete_share
    expect confine(first, second, :windows) fails :incomplete_share
  }

  for (first, second) in [(device, other), (other, device), (device, share)] {
    expect join(first, second, :windows) fails :device_path
    expect relative(first, second, :windows) fails :device_path
    expect confine(first, second, :windows) fails :device_path
  }
}
