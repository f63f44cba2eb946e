# Reviews

## 2027-01-06, at 9b5d754: no bug found

### What was tried
The calls were made from a new program that added the package with `stet add`. Nothing ran on
Windows, so what's said below about how Windows reads a path wasn't observed.
- The ticket's cases, README.md's examples and the demo all give the answers that they should.
- 1.8 million calls agree with a model in Python, in their answers and their refusals. They cover
  every text of up to six of `a / \ . : ?` and the space, and 20,000 random lists of pairs, with
  nested and repeated folders, shares, devices, stand-ins, NUL and other scripts.
- Every route among them joins back to its target, and every translation comes back.
- Paths of 2 million steps or characters, a pair that deep, and a map of 200,000 shares each take
  under a second. Ten times the input takes about ten times as long.

### Gaps for the owner to decide
Each follows README.md or NOTES.md, so none is counted as a bug, but each could hurt a user. The
likeliest come first.

1. **A change of case gets around `hidden`.** Pair `C:\proj` with `/work`, and `C:\proj\secret` with
   `/secret`. Then `/work/secret/key` is refused as hidden, but `/work/Secret/key` gives
   `C:\proj\Secret\key`, which on Windows is the second pair's file. Likewise `/work/Makefile` and
   `/work/makefile` become one file with no warning, a map may pair `C:\proj` and `C:\Proj` with
   different folders, and with only `C:\proj` paired, `C:\Proj\a` is refused as `no_pair`.
2. **A relative path is translated without the pairs.** Pair `C:\proj` with `/work`, and `D:\cache`
   with `/work/cache`. Then `cache/a` gives `cache\a`. From `/work` the original is the file on `D:`,
   but from `C:\proj` the answer is `C:\proj\cache\a`, which is refused as hidden when it's written
   in full.
3. **`confine` can drop the `./` that made a name harmless.** Under the root `.`, `./-rf` gives
   `-rf` and `./~/.ssh` gives `~/.ssh`, which a command or a shell reads differently. It also allows
   `..＼a` under `C:\out`, which leaves the root if something later turns `＼` into `\`.
4. **Roots and pairs are trusted.** An empty root, as from a setting that's missing, is the current
   folder, so `etc/passwd` is allowed under it. A map may pair `C:\nul`, or both `C:\proj` and
   `C:\proj.`, which Windows takes for one folder.
5. **A POSIX name that already has a stand-in is refused.** `/work/a{F03A}b` is `unportable_name`,
   where the ticket would carry it over. This is NOTES.md's open question. Refusing is the safer
   choice, since the name would come back as `a:b`.
6. **A share's case is ignored only for A to Z.** A pair for `\\host\données` doesn't cover
   `\\HOST\DONNÉES\a`, and there's no route between the two.
7. **A join can drop its base.** Joining `a` to `C:b` gives `C:b`, though on drive `C:`, following
   one and then the other leads to `C:a\b`.
8. **Only A to Z are drives.** `.\1:\b` is cleaned to `1:\b`, which Windows reads as absolute, and
   there's a route from `1:\a` to `2:\b`, which is `..\..\2:\b`.
