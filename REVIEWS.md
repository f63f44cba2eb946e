# Reviews

## 2027-01-06, at 9b5d754: no bug found

### What was tried
The calls were made from a new program that added the package with `stet add`. Nothing ran on
Windows, so what's said below about how Windows reads a path wasn't observed.
- The ticket's cases, README.md's examples and the demo all give the answers that they should.
- 1.8 million calls agree with a model in Python, in their answers and their refusals. They cover
  every text of up to six of `a / \ . : ?` and the space, and 20,000 random lists of pairs, with
  nested and repeated folders, shares, devices, stand-ins, NUL and other scripts.
- Every route among them joins back to its target, and every translation comes back.
- Paths of 2 million steps or characters, a pair that deep, and a map of 200,000 shares each take
  under a second. Ten times the input takes about ten times as long.

### Gaps for the owner to decide
Each follows README.md or NOTES.md, so none is counted as a bug, but each could hurt a user. The
likeliest come first.

1. **A change of case gets around `hidden`.** Pair `C:\proj` with `/work`, and `C:\proj\secret` with
   `/secret`. Then `/work/secret/key` is refused as hidden, but `/work/Secret/key` gives
   `C:\proj\Secret\key`, which on Windows is the second pair's file. Likewise `/work/Makefile` and
   `/work/makefile` become one file with no warning, a map may pair `C:\proj` and `C:\Proj` with
   different folders, and with only `C:\proj` paired, `C:\Proj\a` is refused as `no_pair`.
2. **A relative path is translated without the pairs.** Pair `C:\proj` with `/work`, and `D:\cache`
   with `/work/cache`. Then `cache/a` gives `cache\a`. From `/work` the original is the file on `D:`,
   but from `C:\proj` the answer is `C:\proj\cache\a`, which is refused as hidden when it's written
   in full.
3. **`confine` can drop the `./` that made a name harmless.** Under the root `.`, `./-rf` gives
   `-rf` and `./~/.ssh` gives `~/.ssh`, which a command or a shell reads differently. It also allows
   `..＼a` under `C:\out`, which leaves the root if something later turns `＼` into `\`.
4. **Roots and pairs are trusted.** An empty root, as from a setting that's missing, is the current
   folder, so `etc/passwd` is allowed under it. A map may pair `C:\nul`, or both `C:\proj` and
   `C:\proj.`, which Windows takes for one folder.
5. **A POSIX name that already has a stand-in is refused.** `/work/a{F03A}b` is `unportable_name`,
   where the ticket would carry it over. This is NOTES.md's open question. Refusing is the safer
   choice, since the name would come back as `a:b`.
6. **A share's case is ignored only for A to Z.** A pair for `\\host\données` doesn't cover
   `\\HOST\DONNÉES\a`, and there's no route between the two.
7. **A join can drop its base.** Joining `a` to `C:b` gives `C:b`, though on drive `C:`, following
   one and then the other leads to `C:a\b`.
8. **Only A to Z are drives.** `.\1:\b` is cleaned to `1:\b`, which Windows reads as absolute, and
   there's a route from `1:\a` to `2:\b`, which is `..\..\2:\b`.

## 2027-01-06, at 41508bc: one bug

### Bug: a program that adds the package and makes a map can't be released
**Input.** In a new project, run `stet add DIR you/pathclean`, make this src/main.stet, and run
`stet release`.

```stet
import you/pathclean { path_map, translate }

fn main() {
  map = path_map([(`C:\proj`, "/work")])
  Console.print(translate(map, "/work/a.c", :posix))
}
```

**The right answer** is a release in out/main that prints `C:\proj\a.c`. SPEC.md asks for "a package
that other programs import", this is how README.md says to use it, and a release is how a Stet
program ships.

**What it did.** It built nothing, and exited with 1 after this line, which is wrapped here:

```
release: FAILED: 4 claims aren't proved (deps/you.pathclean/clean_path.stet:153,
deps/you.pathclean/folders.stet:11, deps/you.pathclean/proofs/folders.stet:32 and 1 more).
```

The fourth is at proofs/folders.stet:46. This was seen with stet 20270105-b000e3838, in four new
projects, one of which had an empty cache.
- The caller's `stet prove` fails too, with or without `--thorough`. So does the release of a
  program that only calls `path_map`, and of the demo once it's moved to a project of its own.
- A program that only calls `clean`, `join`, `relative` and `confine` is released, and runs.
- These pass, so they won't show whether it's mended: the caller's `stet check`, `stet build` and
  `stet prove deps`, and in this repository, `stet release` and `stet release demo/main.stet`.

### What else was tried
No call gave a wrong answer. Again, nothing ran on Windows.
- Other libraries: 300,000 calls agree with Python's `posixpath` and `ntpath`, and 100,000 routes
  with Node's. Of 295 cases from Go's `filepath` tests, 34 differ, each by a rule in README.md or
  NOTES.md.
- A real tree of folders: for 15,370 paths, joins and routes reach the folder that the system does,
  and `confine` refuses just those that leave the root.
- Every Unicode character but the separators, in a name and a share, and special characters at each
  position in names of up to 131 characters.
- 300,000 translations built from known answers, on threads that share one map, and 50,000 calls
  from each of a caller's JavaScript and Wasm builds.
- A map that's copied, replaced, or outlives its list, and a caller's reading of a `BadPair`.
- Maps of 200,000 anagrams or near-identical names, and of 3,000 nested folders. Time and memory
  grow in proportion. A 10 MB path of one-letter names takes a caller up to 550 MB, and memory stays
  flat over 3 million rounds of answers and refusals.

### More gaps for the owner to decide
Each follows the ticket, README.md or NOTES.md, so none is counted as a bug. The likeliest come
first.

1. **POSIX text that isn't just a path is translated with no warning,** now that the seven
   characters are swapped. With `C:\proj` paired with `/work`, a compiler's `/work/a.c:12:3` gives
   `C:\proj\a.c{F03A}12{F03A}3`, and the pattern `/work/src/*.c` gives `C:\proj\src\{F02A}.c`. A URL
   such as `file:///work/a.c`, or `C:/proj/a.c` passed in the wrong style, becomes a relative path.
2. **A refusal's message has the untrusted name with nothing escaped.** If the name has a line
   break, `Build passed` and a terminal's escape code, so does the message of `unsafe_name` or
   `unportable_name`. A caller that prints it with `Console.print`, as the demo does, prints a
   forged line. `Log.line` escapes it.
3. **`clean` and `translate` drop a leading `./` and a trailing slash.** `./configure` gives
   `configure`, which a shell looks for on its PATH, and `/work/src/` loses the slash that tools
   such as rsync give a meaning to.
4. **Windows has more spellings of a name than its case.** With `C:\proj\secret-keys` paired
   elsewhere, `/work/secret-keys/key` is hidden, but its likely short name `/work/SECRET~1/key` is
   translated. `confine` allows `.git.\config` and `a.exe` followed by a space. They stay beneath
   the root, but would get past a caller's own test for `.git` or `.exe`.
5. **A POSIX name that isn't UTF-8 is translated.** An argument with the byte E9 reaches the package
   as Stet's escape U+10FEE9, which is carried into the Windows path. That's unlikely to be the
   file's name there.
