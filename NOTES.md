# Notes

## Open questions about the spec
None.

## Rules that must always hold
1. A cleaned path leads to the same place as the path that I gave, from the same root. A join leads
   where following the base and then the path does.
2. Cleaning a clean path changes nothing.
3. Joining a base to the route computed from it gives the cleaned target.
4. Paths on different drives or shares have no route.
5. A confined join never gives me a path outside its root, and one that climbs above it is refused.
6. A confined join of ordinary names that stays beneath its root is never refused.
7. Whenever a path is translated, translating the answer back with the same map succeeds, and gives
   exactly the cleaned original.
8. A translated path is clean, and is absolute exactly when the original was.
9. When a relative path is translated, a confined join allows the answer exactly when it allows the
   original, each under a well-formed root of its own style.
10. A name that's carried into a Windows path never has any of `" * : < > ? |`.
11. Translation changes nothing in a name but those seven characters and their stand-ins, one for
    one.
12. A program that adds the package can be proved and released, whichever of its calls it uses, with
    no proofs or settings of its own for the package's sake.
13. No failure's message has a character below the space, from U+007F to U+009F, or at U+2028 or
    U+2029, whatever the input.
14. No name that's carried over has a character from U+10FE80 to U+10FEFF.

## Other rules
- The empty path is the current folder, `.`.
- In the POSIX style, `//a` is `/a`, and a backslash is part of a name.
- Separators may be doubled between a server and its share, but `\\\server\share` is refused, and
  so is a server or a share that's called `.` or `..`.
- A confined join only judges the names that are left after cleaning, so `nul\..\a` is allowed.
- The Windows devices are `con`, `prn`, `aux`, `nul`, `conin$`, `conout$`, and `com` or `lpt` with
  one of `1` to `9`, `¹`, `²` or `³`. Their case, trailing spaces and extension make no difference.
- An ordinary name, in rule 6, is any that README.md doesn't call unsafe. It needn't be one that a
  system could create, so `a*b` and a name of any length are allowed.
- Only A to Z are drives, so `1:` and `é:` are names, though Windows may read them as drives.
- A confined join trusts its root, even one that's empty or ends in a space.
- A confined join allows names that are only unsafe once something rewrites them, such as `~`,
  `-rf`, `*`, `＼` and `¥`.
- A confined join refuses an absolute path, even one beneath its root, and a path that leaves the
  root and comes back, as `../www/a` does under `/srv/www`.
- Names match only if their case does, so the route from `C:\Src` to `C:\src\a` is `..\src\a`.
  Drives and shares match whatever the case of their ASCII letters.
- Windows device paths, which begin with `\\?\`, `\\.\` or `\??\`, are refused.
- `C:b`, joined to a base that names no drive, such as `a` or `\a`, is `C:b`.
- The paths in one call of `clean`, `join`, `relative` or `confine` share one style.
- Each of the seven characters has a stand-in, at U+F000 plus its own code. In a name that's carried
  over, the character becomes its stand-in from POSIX, and the stand-in its character from Windows.
- A name is unportable if it has a backslash, a character below the space or one from U+10FE80 to
  U+10FEFF, ends in a dot or a space, or is a Windows device. So is a Windows name with one of the
  seven characters. The refusal gives the name as it was written.
- Nothing is swapped in a pair's own folders. Whether an answer is hidden is judged after the swap.
