# Settings Down the Tree

Surveys a tree of keyboard folders whose `rules.mk` files override and extend those above them. It
works out every board's final settings, including boards that are reached through alias links, and
proposes lines to drop or move up without changing any board. NOTES.md says what counts as a board
and an alias.

## Running it
Build it with `stet build`, which writes `tmp/main`.

`show DIR [BOARDS...] [--set KEY=VALUE]...` prints final settings, and the line that each value came
from:

    $ tmp/main show example acme/pad/rev2 budget
    acme/pad/rev2
      MCU = RP2040  (acme/pad/rev2/rules.mk:1)
      NKRO_ENABLE = yes  (acme/pad/rev2/rules.mk:2)
      SRC += acme.c matrix.c oled.c
          SRC += acme.c  (acme/rules.mk:2)
          SRC += matrix.c  (acme/pad/rev2/rules.mk:3)
          SRC += oled.c  (acme/pad/rev2/rules.mk:4)

    budget/slab_clone (alias of acme/slab)
      BOOTLOADER = caterina  (budget/rules.mk:1)
      MCU = RP2040  (acme/slab/rules.mk:1)

`propose DIR [FOLDERS...]` explains the proposal. Here `acme/slab` keeps its own `MCU`, since its
alias needs it:

    $ tmp/main propose example
    AUDIO_ENABLE
      - acme/tenkey/rules.mk:2: AUDIO_ENABLE = yes  (not needed)

    MCU
      + acme/rules.mk: MCU = RP2040  (replaces 2 lines below)
      - acme/rules.mk:1: MCU = atmega32u4  (not needed)
      + acme/pad/rev1/rules.mk: MCU = atmega32u4  (exception)
      - acme/pad/rev2/rules.mk:1: MCU = RP2040  (moves up)
      - acme/tenkey/rules.mk:1: MCU = RP2040  (moves up)
    …
    20 lines would become 16, with the same settings for 6 boards.
    glow/mini/rules.mk holds OLED_ENABLE, SRC.

**Two lines that look alike may both stay.** To make, the space after a value is part of it, up to
the comment or the line break. So `A = yes   # why` gives another value than `A = yes`, as a keymap's
`ifeq ($(A),yes)` would notice, and the survey compares values byte for byte. But `show` and `propose`
leave off the space at the very end of each value that they print. `patch` keeps it, and ends the
line with a bare `#` if there's no comment, so that an editor won't trim it.

Nor does `A := x` stand in for `A = x`, since make treats a keymap's `A += $(B)` differently after each.

`patch DIR [FOLDERS...]` prints the same proposal for `patch -p1` or `git apply -p1`. Apply all of it,
since its edits depend on each other, and add `--binary` to `patch` if any file has CR LF line endings.

    $ cp -a example tmp/tidied
    $ tmp/main patch tmp/tidied > tmp/proposal.patch
    $ patch -d tmp/tidied -p1 < tmp/proposal.patch

| Exit code | Meaning |
|-|-|
| 0 | The whole tree was read. |
| 1 | Standard error lists what couldn't be read, or `show` says that a board can't be expanded. The output covers the rest. |
| 2 | The command line is wrong, the top folder can't be read, or a name has no board at or below it. |
| 3 | The output couldn't be written. |
| 141 | The reader of the output went away, as `head` does. |

A tree of 20,000 boards and 320,000 lines takes about 3 seconds and 430 MB.

## A patch for each maker
Name folders after the tree, as for `show`, and only the files at or below them are edited or created.
A line that repeats one from higher up is still dropped, but nothing moves up out of those folders:

    $ tmp/main propose example acme/pad glow/mini
    NKRO_ENABLE
      + acme/pad/rules.mk: NKRO_ENABLE = yes  (replaces 2 lines below)
      - acme/pad/rev1/rules.mk:1: NKRO_ENABLE = yes  (moves up)
      - acme/pad/rev2/rules.mk:2: NKRO_ENABLE = yes  (moves up)
    …
    11 lines would become 9, with the same settings for 3 boards.
    glow/mini/rules.mk holds OLED_ENABLE, SRC.

The totals count just those files and boards, and the `holds` lines are for the files that those boards
read. What can't be read is still reported, wherever it is in the tree.

Paths start from the top of the tree, so every patch is applied there. Patches for folders that don't
overlap can be merged in any order, and any can be left out, so long as they were all made from the
same tree:

    $ tmp/main patch example acme/pad > tmp/pad.patch
    $ tmp/main patch example acme/tenkey glow > tmp/others.patch
    $ cp -a example tmp/merged
    $ patch -d tmp/merged -p1 < tmp/others.patch
    $ patch -d tmp/merged -p1 < tmp/pad.patch

**Use `patch example acme`, and don't survey one maker's folder with `patch example/acme`.** That can't
see the files above the folder, or the aliases that lead into it. Here it would move the `MCU` out of
`acme/slab`, and `budget/slab_clone` would lose it.

What an alias leads to is edited only in the patch that names its real path. And a line may stay in a
folder that has an alias, if another maker's patch could come to rely on it. A proposal for the whole
tree finds what's left once the patches are in.

## Conditions and references
A file may have `ifeq`, `ifneq`, `ifdef`, `ifndef`, `else` and `endif`, and may refer to a key by
`$(KEY)`, `${KEY}` or `$(strip …)`. This is `example/glow/mini/rules.mk`:

    ifeq ($(strip $(OLED_ENABLE)),yes)
      SRC += oled.c
    else
      SRC += plain.c
    endif

`show` follows the branch that make would take, and names the line that begins it:

    $ tmp/main show example glow
    glow/mini
      OLED_ENABLE = yes  (glow/rules.mk:1)
      SRC = matrix.c oled.c
          SRC = matrix.c  (glow/rules.mk:2)
          SRC += oled.c  (glow/mini/rules.mk:2, under line 1)

With `--set`, it shows what `make OLED_ENABLE=no` would build:

    $ tmp/main show example glow --set OLED_ENABLE=no
    glow/mini
      OLED_ENABLE = no  (--set)
      SRC = matrix.c plain.c
          SRC = matrix.c  (glow/rules.mk:2)
          SRC += plain.c  (glow/mini/rules.mk:4, under line 3)

A proposal has to be right for every build, so `propose` and `patch` take no `--set`. Instead, that
file *holds* `OLED_ENABLE`, which it reads, and `SRC`, which it assigns in a condition. No line for
either is added or removed in any folder on the path of a board that reads the file. Other keys are
tidied as usual, and `propose` ends by listing what each file holds.

## Limits
- **If the build's own value for a key has a `$`, it may read any key, and isn't protected.** With
  `make 'A=$(B)'`, a condition on `A` reads `B`, whose lines may have moved since no file holds it.
- **A board that the survey can't follow isn't always protected.** A folder that can't be listed, or
  isn't surveyed, may hide a link to anywhere. A path around a loop of aliases isn't a board.
- **An include is noticed only if a `.mk` file spells out the path,** as in
  `include keyboards/acme/rules.mk`. That may be a `rules.mk`, a `post_rules.mk`, a keymap's file or any
  other, and the file that it names is then neither edited nor created. An include isn't noticed if it
  goes through a variable or a wildcard, or is in any other kind of file, such as a `Makefile`. Nor is
  one in a hidden folder, or in a file that only a link leads to.
- A hard link or a mount in `DIR` counts as inside it, and is read, whatever other names it has.
- Links from outside `DIR`, or in `keymaps`, aren't seen and get no warning. So give the whole
  tree as `DIR`, and name a maker's folder after it.

## What's proved, checked and tested
The proofs about boards and proposals start from what was read from the disk, and stop before anything
is printed. So reading the disk is only tested, and so is the text of `show`, `propose` and `patch`.

**Proved**
- The program only reads files. It never writes one.
- It reads no file and lists no folder outside `DIR`. Out there, it only asks where a path leads, and
  to what kind of thing. This trusts Stet's `io.Folder` to follow no link and never to leave `DIR`.
- Every board and every unreadable branch is found, through any aliases. No board is made up, and one
  below an unreadable file gets no settings. Boards' names are only tested, as is that an alias beside
  its target is listed as a board of its own.
- In a file that's readable, no assignment or condition is skipped, put out of order or given the wrong
  line number. What each line means is only tested, as is which files count as unreadable.
- Just the lines in the branches taken are followed, each under the line that begins its branch. No
  line counts for a key that `--set` gives. Whether a condition is met is only tested.
- A board's settings are what `=`, `:=`, `+=` and `?=` make of those lines, with no key missing or
  added. Each value names just the lines that count, and they add up to exactly that value unless one
  has a `$`. What a `$` expands to, and when, is only tested, as is which boards can't be expanded.

**Checked on every run.** The code that plans a proposal isn't proved. Instead, each proposal is
checked before it's printed, and if it failed, the program would panic and print none. It's proved
that a proposal that passes keeps the rules below.

They cover the files on each board's path, by every alias, but not a file that a board includes. That
one is protected only if the survey noticed the include (see Limits).
- Every board keeps its conditions and its lines for held keys, in the same order. Each other key keeps
  its value, byte for byte and of the same kind, whatever the build gave it beforehand.
- So in a model of make, no build of a board changes, whatever values it gives on the command line or
  beforehand, so long as they have no `$`. Finding the keys that a line refers to is only tested.
- No folder becomes a board or stops being one.
- No file changes above an unreadable branch, or on the path of a board below an unreadable file.
- No file that was found to have two names, or to be included, is changed or created.
- No file outside the named folders is changed or created. Matching a name to a path is only tested.
- In any mix of proposals for folders that don't overlap, each key that isn't held keeps its value for
  every board. That held keys and the list of boards survive a mix is only tested.
- The total number of lines doesn't go up.
- The edits listed for `propose` are just the changes to assignments that `patch` is to make. Each
  removal names the right line, and a file with no edit doesn't change.

**Only tested**
- Reading the disk: listing folders, following links, and noticing shared, included and unreadable
  files. On random trees with real links and unreadable files, the boards and problems have to be
  those that a separate walk finds. Folders and files that the kernel really denies are tried in fixed
  cases, which are skipped on a machine that can't deny anything. Bind mounts aren't tried.
- Noticing includes. On random trees whose folders have any names, a board includes a file from a
  `rules.mk`, another `.mk` file or a keymap. That file mustn't change, and nor may what make gives the
  board.
- That make reads a file as the survey does. On those trees, GNU make has to agree with `show`, and
  has to give every board the same values, byte for byte and each of the same kind, once `patch` or
  `git apply` has applied the proposal. That includes the boards that `show` calls unknown. Random
  lines of awkward characters are compared byte for byte too.
- That make follows conditions and references as the survey does. On random trees that have them, in
  several random builds each, `show` has to print what make stores and name only lines that make
  followed, and the patch has to change no board. Awkward conditions are compared with make too.
- That patches for named folders merge. On random trees with aliases between makers, every mix of up
  to three patches is applied, and has to leave the same boards, with the same values from make.
- Printing. On random trees, the files and lines that `show` prints are compared with a plain model,
  and the edits, line numbers and totals that `propose` prints are compared with what `patch` prints.
- The reason that's given for each edit, what becomes of comments, the `holds` lines, and the totals
  for named folders. On random lists with repeats, each item is followed from its old line to its new
  one, which has to have the right comment and count.
- That a held key's lines stay put in every folder on the path, even where moving one would leave
  each board's lines in the same order, and that holding a key costs no savings on other keys.
- That proposals pass their check, and find the savings. The search for where to put lines is
  compared with brute force on small trees, both for the fewest lines and for the fewest that move. On
  random trees a second survey has nothing to propose.
