# pathclean

pathclean is a Stet package for programs, such as build tools, that are given file paths written for
different systems. It cleans and joins POSIX and Windows paths, finds the route from one to another,
translates them between the two styles, and refuses a join that would leave its root. It works on
their text alone, and never looks at a file system.

## A first program
In the folder that holds this one, make a project and add the package to it. These commands take
this folder to be called `pathclean`.

```sh
stet new outputs tool empty
cd outputs
stet add ../pathclean you/pathclean
```

Replace src/main.stet with this program. It cleans the path of a build folder, and then uses
`confine` to place some files there, whose names it doesn't trust. It prints them with
`Console.line`, which keeps a name from starting a new line.

```stet
import you/pathclean { clean, confine }

fn main() {
  build = clean("/work//app/src/../build/", :posix)
  Console.line("The build folder is {build}")

  for name in ["lib//core.o", "tmp/../app", "../../.profile"] {
    file = confine(build, name, :posix) catch refusal {
      Console.line("{name} is refused: {refusal}")
      continue
    }

    Console.line("{name} goes to {file}")
  }
}
```

Run it with `stet run`, and it prints:

```text
The build folder is /work/app/build
"lib//core.o" goes to /work/app/build/lib/core.o
"tmp/../app" goes to /work/app/build/app
"../../.profile" is refused: "the path climbs above its root"
```

Use `confine`, and not `join`, for a path that you don't trust. But it only reads the text, so **a
symbolic link beneath a root can still lead out of it.** So can a confined path that's later
rewritten, as by a shell that expands `~`, or by a conversion that turns `＼` into `\`.

**`confine` keeps a path beneath the root, but not away from any name there.** Windows may reach one
file by another case, a trailing dot or space, or a short name such as `SECRET~1`. So
`.git.\config` is allowed, as is `a.exe` followed by a space, and they'd get past a check of your
own for `.git` or `.exe`.

Read [Limits](#limits) before you rely on the package to keep a path out of a folder.

## The calls
A call's `style` is `:posix` or `:windows`, and says how all of the paths that it's given are
written.

| Call | What it returns |
|-|-|
| `clean(path, style)` | The path without doubled or trailing separators, `.` steps, or any `..` that can be resolved. `/..` is `/`, and a path with nothing left is `.` |
| `join(base, path, style)` | The clean path that `path` leads to from `base`. An absolute path replaces the base |
| `relative(base, target, style)` | The shortest route from the folder `base` to `target` |
| `confine(root, path, style)` | The same as `join`, if `path` stays beneath `root` |
| `path_map(pairs)` | A `PathMap`, from pairs of a Windows folder and the POSIX folder that is the same place |
| `translate(map, path, style)` | The clean path in the other style |

```stet
import you/pathclean { Escape, NoRoute, clean, confine, join, relative }

expect clean("a//b/./../c/", :posix) == "a/c"
expect clean("c:/work//old/../app", :windows) == `C:\work\app`
expect join("/work/app", "../lib", :posix) == "/work/lib"

expect relative("/work/app/src", "/work/lib", :posix) == "../../lib"
expect relative(`C:\work`, `D:\work`, :windows) fails NoRoute.different_roots

expect confine("/srv/www", "img/../a.css", :posix) == "/srv/www/a.css"
expect confine("/srv/www", "../secret", :posix) fails Escape.above_root
```

demo/main.stet is a program that uses every call. Run it from this folder with
`stet run demo/main.stet`.

## Windows paths
The style `:windows` reads both kinds of slash, and writes backslashes. Names keep their case.

| Root | Cleaned | Joined to `C:\base` |
|-|-|-|
| A drive's top, `c:/a` | `C:\a` | `C:\a` |
| A drive's current folder, `c:a` | `C:a` | `C:\base\a`, though `D:a` stays `D:a` |
| The current drive's top, `/a` | `\a` | `C:\a` |
| A share, `//Host/Share` | `\\host\share\` | `\\host\share\` |

Cleaning never turns a name into one of these roots, so `a\..\C:\b` becomes `.\C:\b`.

## Translating
Make a map once, and use it for many paths, in either direction.

```stet
import you/pathclean { NoTranslation, path_map, translate }

test "paths cross between a Windows machine and a container" {
  map = path_map([(`C:\proj`, "/work"), (`D:\cache`, "/work/cache")])

  expect translate(map, `c:\proj\src\a.c`, :windows) == "/work/src/a.c"
  expect translate(map, "/work/cache/a.o", :posix) == `D:\cache\a.o`
  expect translate(map, "../lib//a.h", :posix) == `..\lib\a.h`

  expect translate(map, "/workshop/a.c", :posix) fails NoTranslation.no_pair
  expect translate(map, "/work/aux.c", :posix) fails NoTranslation.unportable_name("aux.c")

  // This would be /work/cache/a.o, which is the file on D:.
  expect translate(map, `C:\proj\cache\a.o`, :windows) fails NoTranslation.hidden
}
```

The map's folders are cleaned, and so is the path. The list of pairs may be empty, and its order
never changes a translation.
- A relative path that names no drive needs no pair. Its names and `..` steps are carried over.
- An absolute path uses the pair whose folder covers it: the folder is that path or lies above it,
  by whole names. If several do, the deepest wins. The answer is that pair's other folder, followed
  by the remaining names, which are carried over.

### Colons and wildcards
Windows can't have seven characters in a name, so a folder that's shared with it stores a stand-in
for each, at U+F000 plus the character's code.

| Character | `"` | `*` | `:` | `<` | `>` | `?` | `\|` |
|-|-|-|-|-|-|-|-|
| Stand-in | U+F022 | U+F02A | U+F03A | U+F03C | U+F03E | U+F03F | U+F07C |

In a name that's carried over, each character becomes its stand-in from POSIX, and each stand-in
becomes its character from Windows. Nothing is swapped in a pair's own folders, or by any other
call. Whether an answer is hidden is judged after the swap.

```stet
import you/pathclean { NoTranslation, path_map, translate }

test "a colon crosses as its stand-in" {
  map = path_map([(`C:\proj`, "/work")])

  expect translate(map, "/work/test-12:30.log", :posix) == "C:\\proj\\test-12\u{f03a}30.log"
  expect translate(map, "..\\why\u{f03f}", :windows) == "../why?"

  expect translate(map, `C:\proj\a.txt:s`, :windows) fails NoTranslation.unportable_name("a.txt:s")

  // This would come back as /work/a:b, which is another file.
  expect translate(map, "/work/a\u{f03a}b", :posix)
    fails NoTranslation.unportable_name("a\u{f03a}b")
}
```

## Failures
A call reports its first malformed path, and otherwise the first of these failures that applies.

| Failure | From | When |
|-|-|-|
| `BadRoot.incomplete_share` | Any call but `path_map` | A Windows path begins with two separators, but doesn't name a server and a share |
| `BadRoot.device_path` | Any call but `path_map` | A Windows path begins with `\\?\`, `\\.\` or `\??\` |
| `NoRoute.different_roots` | `relative` | The paths are on different drives or shares, only one names a drive, or only one starts at its top folder |
| `NoRoute.unknown_folder` | `relative` | The clean base begins with more `..` steps than the target, as from `..` to `a` |
| `Escape.own_root` | `confine` | The path begins with a separator or a drive, even if it's beneath the root |
| `Escape.above_root` | `confine` | The path climbs above the root, even to come back |
| `Escape.unsafe_name(name)` | `confine` | A name has a NUL byte. Or, in the Windows style, it's a device such as `nul.txt`, has `:` or `?`, or is only dots and spaces |
| `NoTranslation.needs_current_folder` | `translate` | The path depends on Windows' current drive or a drive's current folder, as `\a` and `C:a` do |
| `NoTranslation.no_pair` | `translate` | The path is absolute, and no pair covers it |
| `NoTranslation.unportable_name(name)` | `translate` | A name that would be carried over has a backslash, a character below the space or one from U+10FE80 to U+10FEFF, ends in a dot or a space, or is a Windows device. Or, from Windows, it has one of `" * : < > ? \|`. The first is reported, as it was written. A `..` step isn't a name |
| `NoTranslation.hidden` | `translate` | In the answer's style, a deeper pair's folder covers the answer, so it may name another place |
| `NoTranslation.unportable_name(name)` | `translate` | None of those applies, but a POSIX name that would be carried over already has a stand-in. The first is reported |

`path_map` fails with a `BadPair`, which has the first bad pair's `position`, counting from 1, and
the first `reason` of these that applies.

| Reason | When |
|-|-|
| `PairProblem.malformed(problem)` | The Windows folder has that `BadRoot` |
| `PairProblem.not_absolute` | A folder isn't absolute. A Windows one has to start from a drive's top or a share |
| `PairProblem.repeated_folder` | Either cleaned folder is the same as an earlier pair's in that style |

Printing a failure's message can't start a new line, or send an escape code to a terminal. Where it
gives a name, each character below the space, from U+007F to U+009F, or at U+2028 or U+2029 is
written as its code, as in `the name "a\u{1b}[8m" isn't portable`. Every other character stays as it
is, even a backslash or a quote.

## Limits
### In every call
- **Symbolic links are never considered.** Every name is taken to be a folder that exists, so `a/..`
  is `.` even if `a` is a link.
- **Names match only if their case does,** even in the Windows style. So the route from `C:\Src` to
  `C:\src\a` is `..\src\a`. In drives and shares, the letters A to Z match in either case, though
  `é` doesn't match `É`.
- **Only the letters A to Z are drives,** though Windows also reads a path such as `1:\b` as being
  on a drive. Answers about such a path can be wrong there: `.\1:\b` is cleaned to `1:\b`, and `1:\`
  to `1:`.
- **A leading `./` and a trailing separator are dropped,** though other programs may give them a
  meaning. `./configure` becomes `configure`, which a shell looks for on its PATH.
- **A returned path keeps its control characters, and so does the name that a failure holds.** Only
  the message writes them as codes. If you don't trust a path or a name, print it with
  `Console.line` or `Log.line`.
- There's no limit on a path's length, and time and memory grow in proportion to it. A map may have
  any number of pairs, and `translate` doesn't search through them.

### In `confine`
- **It doesn't guard against links, later rewriting or a name's other spellings,** as the warnings
  under [A first program](#a-first-program) explain.
- **The root is trusted.** Its names reach the answer unchecked, even if they're unsafe or end in a
  space, and an empty root is the current folder. Don't give it a root such as `1:\b`. It never adds
  a name such as `1:` to a Windows root.

### In `translate`
- **The whole text is read as one path in the given style,** so first take off any line number,
  pattern or URL scheme. Each of these could be a real POSIX path, so it's translated with no
  warning: `/work/a.c:12:3` and `/work/src/*.c` come back with stand-ins, and `file:///work/a.c` and
  `C:/proj/a.c` become relative paths.
- **Don't rely on `hidden` to keep a path out of another pair's folder.** Names are compared
  exactly, though Windows ignores their case and may drop their trailing dots and spaces. With the
  first map under [Translating](#translating), `C:\proj\Cache` isn't hidden, and no pair covers
  `C:\Proj\a.c`. Two POSIX paths that differ only in case can become one file on Windows.
- **A translated relative path may name another file.** It uses no pair, so `cache/a` becomes
  `cache\a` even if the map puts that folder on another drive.
- **A POSIX name that already has a stand-in is refused,** so don't swap the characters yourself
  before you translate a path.
- **A name that isn't UTF-8 is never carried over,** in either direction. Each of its stray bytes
  reaches the package as a character from U+10FE80 to U+10FEFF, and the text can't say what the
  other system calls that file. A pair's own folders may have those characters, and the other calls
  allow them.
- **A pair's own folders are trusted.** Their names reach the answer unchecked, even if they're
  unsafe or unportable.

## What's proved
These hold for every text, in both styles, and are stated in proved.stet. Where a path "leads" is
the folder that a model of a shell reaches by following it, wherever it starts. meaning.stet defines
that shell, and how a path is read, without calling the package's code.

**Every call**
- It ends, and can't panic, short of running out of memory (pathclean.stet).
- It refuses a Windows path whose root is malformed, and says which `BadRoot` it has.
- For any other refusal, it gives the first reason under "Failures" that applies.
- No failure's message has a character below the space, from U+007F to U+009F, or at U+2028 or
  U+2029.

**`clean` and `join`**
- They refuse only a malformed root, and otherwise return exactly the text that meaning.stet
  defines.
- A cleaned path has the same root as the original, and leads to the same folder.
- Cleaning a clean path changes nothing, and what `join` returns is clean.
- A join leads where following the base and then the path does. The one exception is a path like
  `C:b`, if the base names no drive or share and the shell is on `C:`.

**`relative`**
- A route is a clean relative path, and joining its base to it gives exactly the cleaned target. No
  relative path with fewer steps does that.
- Paths on different drives or shares have no route. Paths with the same root have one, unless the
  cleaned base begins with more `..` steps than the cleaned target.

**`confine`**
- Its answer is the same as `join`'s. That's the cleaned root, followed only by names, none of which
  is `..` or unsafe. It leads to the root's folder or beneath it.
- It refuses every path that begins with a separator or a drive, or that climbs above the root at
  any point. Under a well-formed root, it allows every other path that has no unsafe name.
- The unsafe names are exactly those under "Failures", with the devices that NOTES.md lists. Only
  the names that are left after cleaning the path are judged, and the first unsafe one is reported.

**`path_map` and `translate`**
- `path_map` accepts exactly the lists that have no bad pair, and otherwise reports the first.
- Unless a refusal applies, `translate` returns exactly the text that "Translating" describes. The
  order of the map's pairs makes no difference.
- A name that's carried into a Windows path has none of `" * : < > ? |`. Translation changes nothing
  in a name but those characters and their stand-ins, one for one.
- No name that's carried over has a character from U+10FE80 to U+10FEFF.
- Translating an answer back with the same map succeeds, and gives exactly the cleaned original.
- A translated path is clean, and is absolute exactly when the original was.
- When a relative path is translated, `confine` allows the answer exactly when it allows the
  original, each under any well-formed root of its own style.

**What the proofs leave out**
- They're about the model, and don't show that a real system reads a path as it does, or that
  Windows has no other devices. The model has the same [limits](#limits) as the package.
- They assume the claims of Stet's library.

## What's only tested
No rule is left to a check at run time, and no test runs on Windows itself.
- Only tests show that the definitions say what was meant. pathclean.tests and tests/ have examples
  of each rule, including every device and every ASCII character in a name. tests/shell_model.tests
  compares the calls with a separately written shell, on every short path, on names with spaces and
  in other scripts, and on generated paths. tests/map_model.tests compares translation with a search
  through the list of pairs. stand_ins.tests tries the swap on every Unicode character.
- tests/raw_bytes.tests checks that the characters from U+10FE80 to U+10FEFF are the ones that Stet
  gives for bytes that aren't UTF-8.
- tests/messages.tests checks the wording of the failures' messages, and how every Unicode character
  of a name is shown in them.
- test/callers.sh checks that a program which adds the package can be proved and released. It tries
  one that translates and one that uses every call. slow/every_caller.sh tries every choice of
  calls.
- test/long_paths.stet checks that paths of millions of steps or bytes finish, as does a map of
  500,000 pairs. No limit on time or memory is proved.

## Changing the package
NOTES.md lists the rules that must always hold, and proved.stet marks each one's laws with its
number. A module's lemmas are in the file of the same name in proofs/.

| File | What it holds |
|-|-|
| pathclean.stet | The calls and types that users import |
| clean_path.stet, roots.stet, walks.stet | Cleaning, joining, routes and confined joins |
| translation.stet, folders.stet, stand_ins.stet | Maps, the lookup of a pair, and the swap |
| unsafe_names.stet | The names that `confine` refuses |
| portable_names.stet | The names that `translate` can carry over |
| devices.stet | The Windows devices, which both refuse |
| plain_line.stet | How a message shows a name |
| proved.stet, meaning.stet | The laws, and the terms that they're stated in |

A change has to pass `stet prove --thorough`, and then `stet test --thorough --scripts`.

**Also run `slow/every_caller.sh` from this folder whenever you add, change, move or prune a claim,
a spec function or a proof, change code that has one, or move to a new version of Stet.** A caller
proves some of the package's claims again, and which ones depends on the calls that it uses. So a
proof can pass both commands above, and still stop a caller's release. The script takes a few
minutes, and nothing runs it for you.
