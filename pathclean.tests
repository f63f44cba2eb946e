test clean {
  "", :posix                => "."
  ".", :posix               => "."
  "./", :posix              => "."
  "/", :posix               => "/"
  "//a", :posix             => "/a"
  "a//b/./c/", :posix       => "a/b/c"
  "a/b/../../c", :posix     => "c"
  "a/..", :posix            => "."
  "a/../../b/../..", :posix => "../.."
  "/../a/../..", :posix     => "/"
  ".../..a/a../.b", :posix  => ".../..a/a../.b"
  "é/日本/../ü", :posix     => "é/ü"
  `C:\a\..\b`, :posix       => `C:\a\..\b`
}

test "cleaning any text twice is the same as cleaning it once" (text: Text, style: Style) {
  once = clean(text, style)
  expect clean(once, style) == once
}
