// The paths that both models are tried on.

// Returns every text that's made of at most `count` of these pieces.
pub fn texts_of(pieces: [Text], count: Int) -> List<Text> {
  if count == 0 { return [""] }
  var texts: List<Text> = [""]
  for rest in texts_of(pieces, count - 1) { texts.extend(pieces.map(piece => piece + rest)) }
  texts
}

pub fn short_paths(count: Int) -> List<Text> {
  texts_of(["/", `\`, ".", "..", "a", "A", "c:", "??"], count)
}

// Returns paths with every kind of root, and up to three steps.
pub fn rooted_paths() -> List<Text> {
  roots = ["", "/", "c:", "C:/", "D:", `D:\`, "//host/a/", `\\HOST\A\`, `\\host\b\`]
  steps = texts_of(["a/", "A/", "../", "c:/"], 3)
  roots.flat_map(root => steps.map(rest => root + rest))
}

// Names as people write them, and some that only look like a separator, a dot or a drive.
pub const names: List<Text> = [
  "My Documents",
  "my-file.c",
  " a",
  "a ",
  "a.",
  ".git",
  "~",
  "%2e%2e",
  "a\tb",
  "a\nb",
  "É",
  "é",
  "e\u{301}",
  "日本語",
  "🙂",
  "é:",
  "．．",
  "a\u{ff0f}b",
  "a\u{ff3c}b",
  ". ",
  ".. ",
  "Com5.log",
  "<a*b>",
  "a\u{f03a}b",
  "caf\u{10fee9}.c",
  "a\0b",
  "a-very-long-name-".repeat(20),
]

pub const starts: List<Text> = [
  "",
  "/",
  "../",
  "c:",
  `D:\`,
  "//Büro 1/My Files/",
  `\\büro 1\\my files\`,
]

// Random text seldom has the shape of a path, so it's mixed with pieces that do.
type Piece = up | here | empty | listed(u8) | other(Text)
pub data Sample { start: u8, pieces: List<(Piece, Bool)> }

pub fn Sample.text(self) -> Text {
  var text = starts[Int(@start) % starts.size]
  for index, (piece, has_backslash) in @pieces {
    if index > 0 {
      text.add(if has_backslash { `\` } else { "/" })
    }

    text.add(match piece {
      :up => ".."
      :here => "."
      :empty => ""
      :listed(at) => names[Int(at) % names.size]
      :other(other) => other
    })
  }

  text
}
