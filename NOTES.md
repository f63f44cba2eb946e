# Notes

## Open questions about the spec
None.

## Rules that must always hold
1. A cleaned path leads to the same place as the path that I gave, from the same root. A join leads
   where following the base and then the path does.
2. Cleaning a clean path changes nothing.
3. Joining a base to the route computed from it gives the cleaned target.
4. Paths on different drives or shares have no route.
5. A confined join never gives me a path outside its root, and one that climbs above it is refused.
6. A confined join that stays beneath its root is never refused, if README.md calls none of its
   names unsafe.
7. Whenever a path is translated, translating the answer back with the same map succeeds, and gives
   exactly the cleaned original.
8. A translated path is clean, and is absolute exactly when the original was.
9. When a relative path is translated, a confined join allows the answer exactly when it allows the
   original, each under a well-formed root of its own style.
10. Translation changes nothing in a name but `" * : < > ? |` and their stand-ins, one for one, and
    a name that's carried into a Windows path never has any of those seven.
11. No name that's carried over has a character from U+10FE80 to U+10FEFF.
12. No failure's message has a character below the space, from U+007F to U+009F, or at U+2028 or
    U+2029, whatever the input.
13. A program that adds the package can be proved and released, whichever of its calls it uses, with
    no proofs or settings of its own for the package's sake.

## Other rules
- The empty path is the current folder, `.`.
- In the POSIX style, `//a` is `/a`, and a backslash is part of a name.
- Separators may be doubled between a server and its share, but `\\\server\share` is refused, and
  so is a server or a share that's called `.` or `..`.
- The Windows devices are `con`, `prn`, `aux`, `nul`, `conin$`, `conout$`, and `com` or `lpt` with
  one of `1` to `9`, `¹`, `²` or `³`. Their case, trailing spaces and extension make no difference.
- A confined join allows names that a system couldn't create, such as `a*b` or a very long one, and
  those that are only unsafe once something rewrites them, such as `-rf`, `*` and `¥`.
- `C:b`, joined to a base that names no drive, such as `a`, `\a` or a share, is `C:b`.
