# Reviews

## 2027-01-09, at 950ecf6
Two bugs, of which one is only wording. Neither breaks the merging of patches for named folders.

### Bugs
**1. A board loses its settings if the file that it includes has punctuation in its path.**

    kb/acme/pad(v2)/rules.mk    MCU = avr
    kb/acme/slab/rules.mk       MCU = avr
    kb/budget/clone/rules.mk    include kb/acme/pad(v2)/rules.mk

Run `patch kb` or `patch kb acme`, and apply the patch.
- Right: `acme/pad(v2)/rules.mk` stays as it is, as it does when the folder is called `pad`. NOTES.md
  says that a file isn't edited if an unreadable one names it, and that "any path that ends in
  `/rules.mk` counts". SPEC.md says that every board keeps its settings.
- Seen: `MCU` moves up to `acme/rules.mk`, and the included file is emptied. GNU make gave
  `budget/clone` the `MCU` `avr` before, and gives it none after. The exit code is 1 and
  `budget/clone/rules.mk` is reported as unreadable, just as when the board is safe.
- The same happens with folders called `bob's`, `pad,v2`, `pad=2`, `pad{2}` and `pad"2`, with `my pad`
  included as `my\ pad`, and with a maker called `o'keys`. make reads all of those includes.

**2. The totals say "1 lines".** With `A = 1` in both `kb/m/rules.mk` and `kb/m/a/rules.mk`,
`propose kb m/a` prints `1 lines would become 0`. It should be `1 line`, as in
`Nothing to propose for 1 board in 1 line.`

### For the owner to decide
These follow from rules or limits that README.md or NOTES.md gives, except the last. Each was seen.

A setting is lost or changed, with exit code 0 and no warning:
- **A link inside a board's folder stops it from being a board,** unless it has a `keyboard.json`.
  With `MCU = x` in `m/a`, `MCU = y` in `m/b` and `m/a/successor -> ../b`, the `MCU` in `m/a` is
  dropped as "not needed", and a build of `m/a` has none. A library's own `m/a/lib/oled/rules.mk`
  gets the line dropped too.
- **Links that aren't seen.** With `MCU = avr` in `acme/pad` and `acme/slab`, the line moves up. It's
  then lost to `.wip/clone -> ../acme/pad`, and to a keymap whose `rules.mk` is a link to `acme/pad`'s.
  `patch example/acme` costs `budget/slab_clone` its `MCU` in the same way, as README.md warns.
- **A build's own value with a `$`.** Two siblings test `ifeq ($(A),1)` and then set `B = 1`. Once `B`
  has moved up, `make 'A=$(B)'` takes the other branch.

The same, but with exit code 1 for an unreadable path:
- **Includes that aren't followed.** In the tree of bug 1 with a plain `pad`, `budget/clone` loses its
  `MCU` if it includes `kb/acme/$(BASE)/rules.mk`, `kb/acme/p*d/rules.mk`, or a `common.mk` that
  includes the file. `propose` says only that "the files above and below are left as they are".
- **An alias in a folder that can't be listed** loses a lifted line. So does a path around a loop.

Other:
- **Naming an alias gives an empty patch, with exit code 0.** With `m/latest -> v2`, `patch kb m/latest`
  prints nothing, though `m/v2` has a line to lift. This is the open question in NOTES.md.
- **Aliases multiply.** Nine one-board makers that each link to the other eight take 6 s and 4.5 GB,
  even for `patch kb m0`. Eight take 0.4 GB. Ten weren't tried.
- **`show` leaves out make's built-in values.** For `CC ?= avr-gcc` it prints `avr-gcc`, and a plain
  `make` uses `cc`.
- **A hard link to a file outside the tree** is read, and `show` prints its settings.
- **A tab inside a value is printed as a space.** `A = x<tab>y` is shown as `A = x y`, and yet
  `ifeq ($(A),x y)` isn't met. The branch is make's, but NOTES.md says that a value is printed as make
  stores it, and neither page mentions tabs.

### Tried, with no fault found
- About 20,000 random trees, with aliases between makers, conditions, empty values, joined lines,
  CR LF, byte order marks, and linked and unreadable files. Every mix of up to three patches for named
  folders, and the whole patch, was applied by `patch` or `git apply`. GNU make gave every board the
  same values in four builds. Nothing changed outside the named folders, and the order of the names
  made no difference. Where the whole tree was readable, the line totals were right.
- Names with spaces, line breaks, a leading dash or bytes that aren't UTF-8, and keys called `define`,
  `else` or `include`.
- Files that are cut short, links to a pipe and a device, a tree given by a link, and `patch` piped
  straight into the tree that it read.
- 20,000 boards with 5,000 aliases and 500 names, 20,000 sibling boards, 200 conditions above 5,000
  boards, lists of 3,000 lines and files of 60,000. Each took about 2 s or less.
