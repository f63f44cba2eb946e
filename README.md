# pathclean

A Stet package that cleans, joins and relativizes file paths in the POSIX and Windows styles, and
refuses a join that would leave its root. It only reads their text. It never looks at a file system,
so **a symbolic link beneath a root can still lead out of it.**

Add it with `stet add DIR you/pathclean`, where DIR is this folder.

```stet
import you/pathclean { Escape, NoRoute, clean, confine, join, relative }

expect clean("a//b/./../c/", :posix) == "a/c"
expect clean("c:/work//old/../app", :windows) == `C:\work\app`
expect join("/work/app", "../lib", :posix) == "/work/lib"

expect relative("/work/app/src", "/work/lib", :posix) == "../../lib"
expect relative(`C:\work`, `D:\work`, :windows) fails NoRoute.different_roots

// Use confine, and not join, for a path that you don't trust.
expect confine("/srv/www", "img/../a.css", :posix) == "/srv/www/a.css"
expect confine("/srv/www", "../secret", :posix) fails Escape.above_root
```

demo/main.stet is a small program that uses all four calls. `stet build demo/main.stet -o tmp/demo`
builds it.

| Call | What it returns |
|-|-|
| `clean(path, style)` | The path without doubled or trailing separators, `.` steps, or any `..` that can be resolved. `/..` is `/`, and a path with nothing left is `.` |
| `join(base, path, style)` | The clean path that `path` leads to from `base`. An absolute path replaces the base |
| `relative(base, target, style)` | The shortest route from the folder `base` to `target` |
| `confine(root, path, style)` | The same as `join`, if `path` stays beneath `root` |

Time and memory grow in proportion to the paths' length, which has no limit.

## Windows paths
The style `:windows` reads both kinds of slash, and writes backslashes. Names keep their case.

| Root | Cleaned | Joined to `C:\base` |
|-|-|-|
| A drive's top, `c:/a` | `C:\a` | `C:\a` |
| A drive's current folder, `c:a` | `C:a` | `C:\base\a`, though `D:a` stays `D:a` |
| The current drive's top, `/a` | `\a` | `C:\a` |
| A share, `//Host/Share` | `\\host\share\` | `\\host\share\` |

Cleaning never turns a name into a root, so `a\..\C:\b` becomes `.\C:\b`.

## Failures
| Failure | From | When |
|-|-|-|
| `BadRoot.incomplete_share` | Any call | A Windows path begins with two separators, but doesn't name a server and a share |
| `BadRoot.device_path` | Any call | A Windows path begins with `\\?\`, `\\.\` or `\??\` |
| `NoRoute.different_roots` | `relative` | The paths are on different drives or shares, or only one is absolute |
| `NoRoute.unknown_folder` | `relative` | The clean base begins with more `..` steps than the target, as from `..` to `a` |
| `Escape.above_root` | `confine` | The path climbs above the root, even to come back |
| `Escape.own_root` | `confine` | The path is absolute, or names a drive |
| `Escape.unsafe_name(name)` | `confine` | A name has a NUL byte. Or, in the Windows style, it's a device such as `nul.txt`, has `:` or `?`, or is only dots and spaces |

## What's proved
These hold for every text, in both styles. They're stated in proved.stet.
- Cleaning a clean path changes nothing. Only a Windows path that begins with two separators or
  `\??\` can fail to be cleaned.
- A route is a clean relative path, and joining its base to it gives exactly the cleaned target.
- Paths on different drives have no route. Paths with the same root have one, unless the base begins
  with more `..` steps than the target.
- What `confine` returns reads back as its root, followed only by names, none of which is `..`.
- `confine` refuses every path that begins with a separator or a drive, or that climbs above the
  root at any point. Under a well-formed root, it allows every other path that has no unsafe name.

No call can panic, short of running out of memory (`must not panic` in pathclean.stet).

## What's only tested
- That roots and shares are recognized as described here, that a cleaned or joined path leads to
  the right place, and that a route is the shortest. tests/model.tests compares every short path
  with a model of a shell that follows it step by step.
- Which names are unsafe, by examples. No test runs on Windows itself.
- That paths of millions of steps finish (test/long_paths.stet).
