# Notes

## Open questions about the spec
- **Is `1:` or `é:` a drive?** The spec says "drive-letter", so only an ASCII letter is, and these
  are names. Windows reads them as drives at the start of a path, so on Windows rules 1 and 4 don't
  hold for them, nor rule 5 if the root is one: `.\1:\b` is cleaned to `1:\b`, there's a route from
  `1:\a` to `2:\a`, and confining `a` beneath `1:` gives `1:\a`. The alternative is to read any one
  character before a colon as a drive. Just writing `.\` before such a name would break `1:\out`.
- **Should a confined join refuse a root that's probably a mistake?** It trusts its root. An empty
  one, as from a setting that's missing, is the current folder. If a Windows root ends in a space,
  Windows drops that from the root alone, but not from the middle of the result, so the two name
  different folders.
- **Should a confined join refuse names that are only unsafe once something rewrites them?** It
  allows `~` and `-rf`, which begin the result if the root is `.`, wildcards such as `*`, and `＼`
  or `¥`, which Windows' older code pages can turn into a separator. Rule 6 calls these ordinary.
- **May a confined join leave its root and come back,** as `../www/a` does under `/srv/www`? It
  climbs above the root on the way, so it's refused.
- **May a confined join be given an absolute path that lies beneath the root?** It's refused, like
  any path that has a root or a drive of its own. A caller who wants it can ask for the route first.
- **Do Windows names match whatever their case?** Not in a route. Joining has to give exactly the
  cleaned target, so the route from `C:\Src` to `C:\src\a` is `..\src\a`. Drives and shares do
  match, since cleaning gives their ASCII letters one case.
- **What about Windows device paths,** which begin with `\\?\`, `\\.\` or `\??\`? The spec names only
  roots, drives and shares, and Windows reads these by other rules, so they're refused.
- **Where does `C:b` lead from a base that names no drive,** such as `a` or `\a`? The text doesn't
  say whether the base is on that drive. It's taken to be on another, so the join gives `C:b`.
- **Can one call mix styles?** No, its paths share one. The Windows style reads both kinds of slash.

## Rules that must always hold
1. A cleaned path leads to the same place as the path that I gave, from the same root. A join leads
   where following the base and then the path does.
2. Cleaning a clean path changes nothing.
3. Joining a base to the route computed from it gives the cleaned target.
4. Paths on different drives or shares have no route.
5. A confined join never gives me a path outside its root, and one that climbs above it is refused.
6. A confined join of ordinary names that stays beneath its root is never refused.

## Other rules
- The empty path is the current folder, `.`.
- In the POSIX style, `//a` is `/a`, and a backslash is part of a name.
- Separators may be doubled between a server and its share, but `\\\server\share` is refused, and
  so is a server or a share that's called `.` or `..`.
- A confined join only judges the names that are left after cleaning, so `nul\..\a` is allowed.
- The Windows devices are `con`, `prn`, `aux`, `nul`, `conin$`, `conout$`, and `com` or `lpt` with
  one of `1` to `9`, `¹`, `²` or `³`. Their case, trailing spaces and extension make no difference.
- An ordinary name, in rule 6, is any that README.md doesn't call unsafe. It needn't be one that a
  system could create, so `a*b` and a name of any length are allowed.
