# Reviews

## 2027-01-09, at 950ecf6
Two bugs, of which one is only wording. Neither breaks the merging of patches for named folders.

### Bugs
**1. A board loses its settings if the file that it includes has punctuation in its path.**

    kb/acme/pad(v2)/rules.mk    MCU = avr
    kb/acme/slab/rules.mk       MCU = avr
    kb/budget/clone/rules.mk    include kb/acme/pad(v2)/rules.mk

Run `patch kb` or `patch kb acme`, and apply the patch.
- Right: `acme/pad(v2)/rules.mk` stays as it is, as it does when the folder is called `pad`. NOTES.md
  says that a file isn't edited if an unreadable one names it, and that "any path that ends in
  `/rules.mk` counts". SPEC.md says that every board keeps its settings.
- Seen: `MCU` moves up to `acme/rules.mk`, and the included file is emptied. GNU make gave
  `budget/clone` the `MCU` `avr` before, and gives it none after. The exit code is 1 and
  `budget/clone/rules.mk` is reported as unreadable, just as when the board is safe.
- The same happens with folders called `bob's`, `pad,v2`, `pad=2`, `pad{2}` and `pad"2`, with `my pad`
  included as `my\ pad`, and with a maker called `o'keys`. make reads all of those includes.

**2. The totals say "1 lines".** With `A = 1` in both `kb/m/rules.mk` and `kb/m/a/rules.mk`,
`propose kb m/a` prints `1 lines would become 0`. It should be `1 line`, as in
`Nothing to propose for 1 board in 1 line.`

### For the owner to decide
These follow from rules or limits that README.md or NOTES.md gives, except the last. Each was seen.

A setting is lost or changed, with exit code 0 and no warning:
- **A link inside a board's folder stops it from being a board,** unless it has a `keyboard.json`.
  With `MCU = x` in `m/a`, `MCU = y` in `m/b` and `m/a/successor -> ../b`, the `MCU` in `m/a` is
  dropped as "not needed", and a build of `m/a` has none. A library's own `m/a/lib/oled/rules.mk`
  gets the line dropped too.
- **Links that aren't seen.** With `MCU = avr` in `acme/pad` and `acme/slab`, the line moves up. It's
  then lost to `.wip/clone -> ../acme/pad`, and to a keymap whose `rules.mk` is a link to `acme/pad`'s.
  `patch example/acme` costs `budget/slab_clone` its `MCU` in the same way, as README.md warns.
- **A build's own value with a `$`.** Two siblings test `ifeq ($(A),1)` and then set `B = 1`. Once `B`
  has moved up, `make 'A=$(B)'` takes the other branch.

The same, but with exit code 1 for an unreadable path:
- **Includes that aren't followed.** In the tree of bug 1 with a plain `pad`, `budget/clone` loses its
  `MCU` if it includes `kb/acme/$(BASE)/rules.mk`, `kb/acme/p*d/rules.mk`, or a `common.mk` that
  includes the file. `propose` says only that "the files above and below are left as they are".
- **An alias in a folder that can't be listed** loses a lifted line. So does a path around a loop.

Other:
- **Naming an alias gives an empty patch, with exit code 0.** With `m/latest -> v2`, `patch kb m/latest`
  prints nothing, though `m/v2` has a line to lift. This is the open question in NOTES.md.
- **Aliases multiply.** Nine one-board makers that each link to the other eight take 6 s and 4.5 GB,
  even for `patch kb m0`. Eight take 0.4 GB. Ten weren't tried.
- **`show` leaves out make's built-in values.** For `CC ?= avr-gcc` it prints `avr-gcc`, and a plain
  `make` uses `cc`.
- **A hard link to a file outside the tree** is read, and `show` prints its settings.
- **A tab inside a value is printed as a space.** `A = x<tab>y` is shown as `A = x y`, and yet
  `ifeq ($(A),x y)` isn't met. The branch is make's, but NOTES.md says that a value is printed as make
  stores it, and neither page mentions tabs.

### Tried, with no fault found
- About 20,000 random trees, with aliases between makers, conditions, empty values, joined lines,
  CR LF, byte order marks, and linked and unreadable files. Every mix of up to three patches for named
  folders, and the whole patch, was applied by `patch` or `git apply`. GNU make gave every board the
  same values in four builds. Nothing changed outside the named folders, and the order of the names
  made no difference. Where the whole tree was readable, the line totals were right.
- Names with spaces, line breaks, a leading dash or bytes that aren't UTF-8, and keys called `define`,
  `else` or `include`.
- Files that are cut short, links to a pipe and a device, a tree given by a link, and `patch` piped
  straight into the tree that it read.
- 20,000 boards with 5,000 aliases and 500 names, 20,000 sibling boards, 200 conditions above 5,000
  boards, lists of 3,000 lines and files of 60,000. Each took about 2 s or less.

## 2027-01-09, a second look, at 03f7d47
Three small bugs, all where a board's list has the same `+=` line twice. They lose comments, give
wrong reasons and make needless edits, but change no board's settings. The code is the same as for the
review above, so its bugs are still open.

### Bugs
**1. A line is called "not needed" and then written back, without its comment.**

    kb/m/rules.mk      SRC = m.c
                       SRC += a.c
    kb/m/a/rules.mk    SRC += c.c# why
                       SRC += a.c
    kb/m/b/rules.mk    SRC = m.c

Run `propose kb` and `patch kb`.
- Right: `m/a` gains `SRC += a.c` as its first line, and `SRC += c.c# why` is left alone. That gives the
  same 4 lines. The board needs `c.c`, and NOTES.md says that a line moves only if that saves one.
- Seen: `propose` prints both `- m/a/rules.mk:1: SRC += c.c  (not needed)` and
  `+ m/a/rules.mk: SRC += c.c  (exception)`. The patch writes the line back in the same file, and
  `# why` is gone from the tree.

**2. When a line that's there twice moves up, one copy loses its comment and is called an exception.**
Give both `kb/m/a/rules.mk` and `kb/m/b/rules.mk` these lines, and run `propose kb` and `patch kb`.

    LDFLAGS += -Xlinker# pass on
    LDFLAGS += --gc-sections
    LDFLAGS += -Xlinker# pass on
    LDFLAGS += --relax

- Right: each of the four new lines in `m/rules.mk` "replaces 2 lines below", and both `-Xlinker` lines
  keep `# pass on`. NOTES.md says that a moved line keeps its comment if every line that it replaces
  had it.
- Seen: the first `-Xlinker` is an `(exception)`, though nothing is above it, and has no comment. The
  second `(replaces 4 lines below)`.

**3. A line moves up though that saves nothing, and the parent ends up with it twice.**

    kb/m/rules.mk           SRC += a.c
    kb/m/pad/rules.mk       SRC += a.c
    kb/m/pad/v1/rules.mk    SRC += b.c
    kb/m/pad/v2/rules.mk    SRC += b.c

Run `propose kb`.
- Right: only `b.c` moves, to `m/pad`, and 4 lines become 3. NOTES.md says "A line moves only if that
  saves at least one line."
- Seen: `a.c` moves too, as `+ m/rules.mk: SRC += a.c  (replaces 1 line below)`, for the same 3 lines.
  `m/rules.mk` then has `SRC += a.c` twice in a row.

### For the owner to decide
Each was seen, and isn't in the list above. The first three follow from limits or rules that README.md
or NOTES.md gives, and lose or change a setting with exit code 0 and no warning.
- **An include in a keymap or a `post_rules.mk` isn't noticed.** With `MCU = avr` in `m/a` and `m/b`, and
  `include kb/m/a/rules.mk` in `x/c/keymaps/default/rules.mk` or `x/c/post_rules.mk`, `patch kb m`
  empties the included file, and make gives `x/c` no `MCU`. The path is spelled out in full.
- **A folder with only an `info.json` and a `config.h` isn't a board.** If `m/v1` is one, `m` has
  `MCU = avr` and `m/v2` has `MCU = arm`, the line in `m` is dropped as "not needed".
- **make's built-in values have a `$` too,** so that limit applies even to a plain `make`. Two siblings
  have `X := $(CPP)` and then `CC = avr-gcc`. `CC` moves up, and `X` goes from `cc -E` to `avr-gcc -E`.
- **An overridden line can cost a moved line its comment.** `m/a` and `m/b` have `A = 1# why`, and `m/c`
  has `A = 1` and then `A = 2`. The dead line in `m/c` is said to "move up" too, so `# why` is lost.
- **Naming every board is slow.** On 20,000 boards, `propose . */*` takes 17 s, against 1.2 s with no
  names and 2 s with the 1,000 makers named.

### Tried, with no other fault found
- 16,000 random trees without aliases, with a comment on every line, checking the reasons and comments.
  Every board kept its value, no line that could be dropped was left in the named folders, a patch for
  two names was the two patches put together, and a second survey had nothing to propose.
- 35,000 random files that mix conditions, references, joined lines, punctuation and keys such as
  `strip`, `define` and `export`, with and without `--set`. `show` agreed with GNU make on each.
- 16,000 surveys while a file and a folder were being swapped for pipes and for links out of the tree.
  None hung, panicked or printed anything from outside.
- Two dozen spellings of `DIR`, with a broken link and an include in the tree, and odd spellings of names.
- Closed, full, size-limited and non-blocking outputs, and a limit of 12 open files.
- Folders 1,500 deep, 300 settings above 20,000 boards, and 10,000 keys among 20,000 siblings. Each
  took under 4 s.

Not tried: bind mounts.
