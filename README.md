# pathclean

A Stet package that cleans, joins and relativizes file paths in the POSIX and Windows styles,
translates them from one style to the other, and refuses a join that would leave its root. It only
reads their text. It never looks at a file system, so **a symbolic link beneath a root can still
lead out of it.** So can a confined path that's later rewritten, as by a shell that expands `~`, or
by a conversion that turns `＼` into `\`.

Add it with `stet add DIR you/pathclean`, where DIR is this folder.

```stet
import you/pathclean { Escape, NoRoute, clean, confine, join, relative }

expect clean("a//b/./../c/", :posix) == "a/c"
expect clean("c:/work//old/../app", :windows) == `C:\work\app`
expect join("/work/app", "../lib", :posix) == "/work/lib"

expect relative("/work/app/src", "/work/lib", :posix) == "../../lib"
expect relative(`C:\work`, `D:\work`, :windows) fails NoRoute.different_roots

// Use confine, and not join, for a path that you don't trust.
expect confine("/srv/www", "img/../a.css", :posix) == "/srv/www/a.css"
expect confine("/srv/www", "../secret", :posix) fails Escape.above_root
```

demo/main.stet is a small program that uses every call. `stet build demo/main.stet -o tmp/demo`
builds it.

| Call | What it returns |
|-|-|
| `clean(path, style)` | The path without doubled or trailing separators, `.` steps, or any `..` that can be resolved. `/..` is `/`, and a path with nothing left is `.` |
| `join(base, path, style)` | The clean path that `path` leads to from `base`. An absolute path replaces the base |
| `relative(base, target, style)` | The shortest route from the folder `base` to `target` |
| `confine(root, path, style)` | The same as `join`, if `path` stays beneath `root` |
| `path_map(pairs)` | A `PathMap`, from pairs of a Windows folder and the POSIX folder that is the same place |
| `translate(map, path, style)` | The clean path in the other style. `style` is the one that `path` is written in |

**`confine` keeps a path beneath the root, but not away from any name there.** Windows may reach one
file by another case, a trailing dot or space, or a short name such as `SECRET~1`. So
`.git.\config` is allowed, as is `a.exe` followed by a space, and they'd get past a check of your
own for `.git` or `.exe`.

Time and memory grow in proportion to the paths' length, which has no limit. A map may have any
number of pairs, and `translate` doesn't search through them.

## Windows paths
The style `:windows` reads both kinds of slash, and writes backslashes. Names keep their case.

| Root | Cleaned | Joined to `C:\base` |
|-|-|-|
| A drive's top, `c:/a` | `C:\a` | `C:\a` |
| A drive's current folder, `c:a` | `C:a` | `C:\base\a`, though `D:a` stays `D:a` |
| The current drive's top, `/a` | `\a` | `C:\a` |
| A share, `//Host/Share` | `\\host\share\` | `\\host\share\` |

Cleaning never turns a name into one of these roots, so `a\..\C:\b` becomes `.\C:\b`.

**Only the letters A to Z are drives here,** though Windows also reads a path such as `1:\b` as
being on a drive. Answers about such a path can be wrong there: `.\1:\b` is cleaned to `1:\b`, and
`1:\` to `1:`. Don't give `confine` such a root. It never adds such a name to one.

## Translating
Make a map once, and use it for many paths, in either direction.

```stet
import you/pathclean { NoTranslation, path_map, translate }

test "paths cross between a Windows machine and a container" {
  map = path_map([(`C:\proj`, "/work"), (`D:\cache`, "/work/cache")])

  expect translate(map, `c:\proj\src\a.c`, :windows) == "/work/src/a.c"
  expect translate(map, "/work/cache/a.o", :posix) == `D:\cache\a.o`
  expect translate(map, "../lib//a.h", :posix) == `..\lib\a.h`

  expect translate(map, "/workshop/a.c", :posix) fails NoTranslation.no_pair
  expect translate(map, "/work/aux.c", :posix) fails NoTranslation.unportable_name("aux.c")

  // This would be /work/cache/a.o, which is the file on D:.
  expect translate(map, `C:\proj\cache\a.o`, :windows) fails NoTranslation.hidden
}
```

The map's folders are cleaned, and their names are trusted. The list may be empty, and its order
never changes a translation. A path is cleaned first too.
- A relative path that names no drive needs no pair. Its names and `..` steps are carried over.
- An absolute path uses the pair whose folder covers it: the folder is that path or lies above it,
  by whole names. If several do, the deepest wins. The answer is that pair's other folder, followed
  by the remaining names, which are carried over.

**The whole text is read as one path in the given style,** so first take off any line number,
pattern or URL scheme. Each of these could be a real POSIX path, so it's translated with no warning:
`/work/a.c:12:3` and `/work/src/*.c` come back with stand-ins, and `file:///work/a.c` and
`C:/proj/a.c` become relative paths.

In drives and shares, the letters A to Z match in either case, though `é` doesn't match `É`. But
**names match only if their case does,** as in a route. So above, no pair covers `C:\Proj\a.c`, and
`C:\proj\Cache` isn't hidden. Two POSIX paths that differ only in case can become one file on
Windows.

A byte of a file's name that isn't UTF-8 reaches the package as a character from U+10FE80 to
U+10FEFF. The text can't say what the other system calls that file, so a name with one of those is
never carried over, in either direction. A pair's own folders may have them, and the other calls
allow them.

### Colons and wildcards
Windows can't have seven characters in a name, so a folder that's shared with it stores a stand-in
for each, at U+F000 plus the character's code.

| Character | `"` | `*` | `:` | `<` | `>` | `?` | `\|` |
|-|-|-|-|-|-|-|-|
| Stand-in | U+F022 | U+F02A | U+F03A | U+F03C | U+F03E | U+F03F | U+F07C |

In a name that's carried over, each character becomes its stand-in from POSIX, and each stand-in
becomes its character from Windows. Nothing is swapped in a pair's own folders, or by any other
call. Whether an answer is hidden is judged after the swap.

```stet
import you/pathclean { NoTranslation, path_map, translate }

test "a colon crosses as its stand-in" {
  map = path_map([(`C:\proj`, "/work")])

  expect translate(map, "/work/test-12:30.log", :posix) == "C:\\proj\\test-12\u{f03a}30.log"
  expect translate(map, "..\\why\u{f03f}", :windows) == "../why?"

  expect translate(map, `C:\proj\a.txt:s`, :windows) fails NoTranslation.unportable_name("a.txt:s")

  // This would come back as /work/a:b, which is another file.
  expect translate(map, "/work/a\u{f03a}b", :posix)
    fails NoTranslation.unportable_name("a\u{f03a}b")
}
```

**A POSIX name that already has a stand-in is refused,** so don't swap the characters yourself
before you translate a path.

## Failures
| Failure | From | When |
|-|-|-|
| `BadRoot.incomplete_share` | Any call but `path_map` | A Windows path begins with two separators, but doesn't name a server and a share |
| `BadRoot.device_path` | Any call but `path_map` | A Windows path begins with `\\?\`, `\\.\` or `\??\` |
| `NoRoute.different_roots` | `relative` | The paths are on different drives or shares, only one names a drive, or only one is absolute |
| `NoRoute.unknown_folder` | `relative` | The clean base begins with more `..` steps than the target, as from `..` to `a` |
| `Escape.own_root` | `confine` | The path is absolute, or names a drive |
| `Escape.above_root` | `confine` | The path climbs above the root, even to come back |
| `Escape.unsafe_name(name)` | `confine` | A name has a NUL byte. Or, in the Windows style, it's a device such as `nul.txt`, has `:` or `?`, or is only dots and spaces |
| `NoTranslation.needs_current_folder` | `translate` | The path depends on Windows' current drive or a drive's current folder, as `\a` and `C:a` do |
| `NoTranslation.no_pair` | `translate` | The path is absolute, and no pair covers it |
| `NoTranslation.unportable_name(name)` | `translate` | A name that would be carried over has a backslash, a character below the space or one from U+10FE80 to U+10FEFF, ends in a dot or a space, or is a Windows device. Or, from Windows, it has one of `" * : < > ? \|`. The first is reported, as it was written. A `..` step isn't a name |
| `NoTranslation.hidden` | `translate` | In the answer's style, a deeper pair's folder covers the answer, so it may name another place |
| `NoTranslation.unportable_name(name)` | `translate` | None of those applies, but a POSIX name that would be carried over already has a stand-in. The first is reported |

`path_map` fails with a `BadPair`, which has the first bad pair's `position`, counting from 1, and
the first `reason` of these that applies.

| Reason | When |
|-|-|
| `PairProblem.malformed(problem)` | The Windows folder has that `BadRoot` |
| `PairProblem.not_absolute` | A folder isn't absolute. A Windows one has to start from a drive's top or a share |
| `PairProblem.repeated_folder` | Either cleaned folder is the same as an earlier pair's in that style |

Printing a failure's message can't start a new line, or send an escape code to a terminal. Where it
gives a name, each character below the space, from U+007F to U+009F, or at U+2028 or U+2029 is
written as its code, as in `the name "a\u{1b}[8m" isn't portable`. Every other character stays as it
is, even a backslash or a quote. **The name that the failure holds isn't escaped, and nor is any
path that a call returns,** so if you don't trust those, print them with `Console.line` or
`Log.line`.

## What's proved
These hold for every text, in both styles, and are stated in proved.stet. Where a path "leads" is
the folder that a model of a shell reaches by following it, wherever it starts. meaning.stet defines
that shell, and how a path is read, without calling the package's code.

**Every call**
- It ends, and can't panic, short of running out of memory (pathclean.stet).
- It refuses a Windows path whose root is malformed, and says which `BadRoot` it has.
- For any other refusal, it gives the first reason under "Failures" that applies.
- No failure's message has a character below the space, from U+007F to U+009F, or at U+2028 or
  U+2029.

**`clean` and `join`**
- They refuse only a malformed root, and otherwise return exactly the text that meaning.stet
  defines.
- A cleaned path has the same root as the original, and leads to the same folder.
- Cleaning a clean path changes nothing, and what `join` returns is clean.
- A join leads where following the base and then the path does. The one exception is a path like
  `C:b`, if the base names no drive or share and the shell is on `C:`.

**`relative`**
- A route is a clean relative path, and joining its base to it gives exactly the cleaned target. No
  relative path with fewer steps does that.
- Paths on different drives or shares have no route. Paths with the same root have one, unless the
  cleaned base begins with more `..` steps than the cleaned target.

**`confine`**
- Its answer is the same as `join`'s. That's the cleaned root, followed only by names, none of which
  is `..` or unsafe. It leads to the root's folder or beneath it.
- It refuses every path that begins with a separator or a drive, or that climbs above the root at
  any point. Under a well-formed root, it allows every other path that has no unsafe name.
- The unsafe names are exactly those under "Failures", with the devices that NOTES.md lists. Only
  the names that are left after cleaning the path are judged, and the first unsafe one is reported.

**`path_map` and `translate`**
- `path_map` accepts exactly the lists that have no bad pair, and otherwise reports the first.
- Unless a refusal applies, `translate` returns exactly the text that "Translating" describes. The
  order of the map's pairs makes no difference.
- A name that's carried into a Windows path has none of `" * : < > ? |`. Translation changes nothing
  in a name but those characters and their stand-ins, one for one.
- No name that's carried over has a character from U+10FE80 to U+10FEFF.
- Translating an answer back with the same map succeeds, and gives exactly the cleaned original.
- A translated path is clean, and is absolute exactly when the original was.
- When a relative path is translated, `confine` allows the answer exactly when it allows the
  original, each under any well-formed root of its own style.

**What the proofs leave out**
- That a real system reads a path as the model does, or that Windows has no other devices. The model
  knows no symbolic links and no drives but A to Z, and takes every name to be a folder that exists.
- Two spellings of one Windows name. The model compares names exactly, though Windows ignores their
  case and may drop their trailing dots and spaces. So **don't rely on `hidden` to keep a path out
  of another pair's folder.**
- The names in a root that you give `confine`, or in a pair's own folders. They reach the answer
  unchecked, even if they're unsafe or unportable.
- That a translated relative path names the same file. It uses no pair, so `cache/a` becomes
  `cache\a` even if the map puts that folder on another drive.
- The claims of Stet's library, which they assume.

## What's only tested
No rule is left to a check at run time, and no test runs on Windows itself.
- That the definitions say what was meant. pathclean.tests has examples, including every device and
  every ASCII character in a name. tests/model.tests compares the calls with a separately written
  shell, on every short path, on names with spaces and in other scripts, and on generated paths.
  It compares translation with a search through the list of pairs, and tests/translation.tests has
  examples of each rule, as tests/stand_ins.tests does of the swap. stand_ins.tests tries the swap
  on every Unicode character.
- That the characters from U+10FE80 to U+10FEFF are the ones that Stet gives for bytes that aren't
  UTF-8 (tests/raw_bytes.tests).
- The wording of the failures' messages. tests/messages.tests tries how a name is shown in them, for
  every Unicode character.
- That a program which adds the package can be proved and released. test/callers.sh tries one that
  translates and one that uses every call. slow/every_caller.sh tries every choice of calls, and has
  to be run by hand.
- That paths of millions of steps or bytes finish, as does a map of 500,000 pairs
  (test/long_paths.stet). No limit on time or memory is proved.
