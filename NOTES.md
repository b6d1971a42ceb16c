# Notes

## Open questions
None.

## Rules that must always hold
1. After the whole proposal is applied, make gives every board the values that it had, byte for
   byte, with its lists in the same order, and each of the same kind: `=`, `:=`, `+=` or `?=`. That
   includes the boards that are reached through aliases.
2. Nothing is lifted above a branch that couldn't be read. No file above it changes at all, and
   nor does any that's below an unreadable file or that one is seen to include.
3. A proposal never makes the tree longer.
4. The settings that I'm shown are the ones that the files give, and each value names the line that
   it came from.
5. A survey changes nothing on my disk. It prints a patch, and never applies it.
6. A survey never reads or prints the contents of a file outside the folder that I gave it. Out
   there, it only asks where a link or an include leads.

## Other rules
Boards
- A folder is a board if it holds a `keyboard.json` file, or if it holds a `rules.mk` and has no
  board below it.
- An alias is a symbolic link to a folder. A board that's reached through one inherits from the
  folders above the link, as a build that's given that path would, and not from those above the
  link's target. The proposal keeps the board the same by both paths.
- A path around a loop isn't a board. With `m/a/up` as a link to `..`, `m/b` may be edited in a way
  that changes `m/a/up/b`.
- The number of boards isn't limited. Each path to a board is a board of its own, so aliases of
  folders that hold aliases multiply them, and the time and memory with them.

Reading
- A settings file is a `rules.mk`, as QMK keeps them, with `=`, `:=`, `+=` and `?=` lines. Other
  kinds, such as `config.h` and `info.json`, aren't surveyed.
- Hidden folders and folders named `keymaps` aren't surveyed.
- A file counts as unreadable if it isn't UTF-8, or has anything but comments and plain assignments,
  such as a condition, an include, a `$` in a value or a NUL byte. Boards below it are shown as
  unknown. A byte order mark is allowed at the start, and a no-break space doesn't count as space.
- A link counts as an unreadable branch if it leads to nothing, to a folder that isn't surveyed, or
  back to a folder that's already on the path. So does a `rules.mk` link that leaves the tree.
- A folder that can't be listed counts as holding no board, so one with a `rules.mk` above it may be
  shown as a board itself.
- A value is what GNU make takes it to be. Space before it is dropped. Space after it, up to the
  comment or the line break, is part of it, and stays in the middle of a list when `+=` follows. The
  CR of a CR LF isn't part of it. Space means a space, a tab, a CR, a vertical tab or a form feed.
- An empty value differs from an unset key, so a board never gains a key that it didn't have.
- A value that begins with `+=` or `?=` differs from one that begins with `=`, since the build may
  have given the key a value of its own. `show` prints which it is.
- A value that begins with `:=` differs from one that begins with `=`, and neither line stands in for
  the other. `show`, `propose` and `patch` all print `:=` for it. A later `+=` extends it, and a later
  `?=` does nothing to it.

Proposing
- An unreadable branch may hide a link or an include that leads back into the tree. The rest of the
  tree still gets its proposal, with a warning and exit code 1, so a board in that branch can lose
  settings.
- Lines move whole, and are never merged or split. A line moves only if that saves at least one line.
- A `rules.mk` may be created in any folder but the top. One that ends up empty is kept, since it
  may be what makes its folder a board.
- A `rules.mk` that's a link, or has a second name of any kind in a surveyed folder, is never edited.
  Nor is one created where a broken link in such a folder would lead to it.
- A `rules.mk` is neither edited nor created if an unreadable one names it, as an include does. Any
  path that ends in `/rules.mk` counts, even in a comment. Each of its endings is tried from the top
  and from every folder down to the unreadable file, so more may be held back than was meant.
- If an alias leads to a folder from a different parent, lines are dropped and lifted within that
  folder, but the planner doesn't lift them out of it or add exceptions to it for a parent's sake. So
  with such aliases, or with shared files, the proposal is safe but may not be the shortest.
- A moved line is written afresh on one line. It keeps its trailing comment if every line that it
  replaces had that comment. A comment on a line of its own stays where it is.
- A moved line or an exception keeps its value exactly, so the `#` comes straight after the value. If
  the value ends in space and has no comment, the line ends in a bare `#`, so that an editor that
  trims lines can't change a board. An empty value is written as `A =` or `A =  # why`.
- Line counts include comments and blank lines, and count a shared file under each of its names.
