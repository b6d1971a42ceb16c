# Notes

## Open questions
- If a `post_rules.mk` can't be opened, may the files in the folders below it still be edited? They're
  taken to be editable, as beside a broken link, since those boards' settings are known and are kept.
- Is a line that no board reads "replaced" by an equal one that moves up above it? With `A = 1# why` in
  `m/a` and `m/b`, and `A = 1` and then `A = 2` in `m/c`, it's taken to be, so `# why` is lost. A `+=` line
  counts that way only if it stood at the same place in its list.

## Rules that must always hold
1. After the whole proposal is applied, make gives every board the values that it had, byte for
   byte, with its lists in the same order, and each of the same kind: `=`, `:=`, `+=` or `?=`. That
   includes the boards that are reached through aliases, and holds whatever plain values a build
   gives to any keys, on make's command line or beforehand.
2. Nothing is lifted above a branch that couldn't be read. No file above it changes at all, and
   nor does any that's below an unreadable `rules.mk`.
3. A proposal never makes the tree longer.
4. The settings that I'm shown are the ones that make gives the board with the same `--set` values,
   and each value names the line that it came from. No line in a branch that wasn't taken is named.
5. A survey changes nothing on my disk. It prints a patch, and never applies it.
6. A survey never reads or prints the contents of a file outside the folder that I gave it. Out
   there, it only asks where a link or an include leads.
7. A patch for named folders changes no file outside them.
8. Patches made from the same tree, for folders that don't overlap, can be merged in any order, and
   any of them can be left out. Rules 1 to 3 hold for whichever are merged.
9. A `rules.mk` is neither edited nor created if its path is spelled out in an unreadable `rules.mk`,
   or in a `.mk` file that isn't surveyed for settings, whatever its folders are called.

## Other rules
Boards
- A folder is a board if it holds a `keyboard.json` file, or if it holds a `rules.mk` and has no
  board below it.
- An alias is a symbolic link to a folder. A board that's reached through one inherits from the
  folders above the link, as a build that's given that path would, and not from those above the
  link's target. The proposal keeps the board the same by both paths.
- A path around a loop isn't a board. With `m/a/up` as a link to `..`, `m/b` may be edited in a way
  that changes `m/a/up/b`.
- The number of boards isn't limited. Each path to a board is a board of its own, so aliases of
  folders that hold aliases multiply them, and the time and memory with them.

Reading
- A settings file is a `rules.mk`, as QMK keeps them, with `=`, `:=`, `+=` and `?=` lines. Other
  kinds, such as `config.h` and `info.json`, aren't surveyed.
- Hidden folders and folders named `keymaps` aren't surveyed.
- Every other file whose name ends in `.mk`, and every one at any depth in `keymaps`, is searched for
  the paths of `rules.mk` files. It adds no boards, settings, counted lines or messages. Hidden files
  are searched, but not hidden folders, links, pipes or devices.
- If such a file can't be opened, or `keymaps` or a folder in it can't be listed, that's an unreadable
  branch. The boards' settings are still shown.
- A value or a condition may have `$(KEY)`, `${KEY}` and `$(strip …)`. The conditions are
  `ifeq (a,b)`, `ifneq (a,b)`, `ifdef KEY` and `ifndef KEY`, with `else` (alone, or before another
  condition) and `endif`. They may be nested and indented, and all mean what they do to GNU make 4.3,
  where a `#` inside `$(strip …)` begins no comment.
- A file counts as unreadable if it isn't UTF-8, or has anything else, even in a branch that isn't
  taken. That includes an include, a NUL byte, any other `$` (even `$$` or `${strip …}`), a condition
  in quotes or with text after it, conditions that don't balance within the file, and any use of
  `MAKEFILE_LIST`, even a plain assignment. Boards below it are shown as unknown. A byte order mark
  is allowed at the start, and a no-break space doesn't count as space.
- A link counts as an unreadable branch if it leads to nothing, to a folder that isn't surveyed, or
  back to a folder that's already on the path. So does a `rules.mk` link that leaves the tree.
- A folder that can't be listed counts as holding no board, so one with a `rules.mk` above it may be
  shown as a board itself.
- A value is what GNU make takes it to be. Space before it is dropped. Space after it, up to the
  comment or the line break, is part of it, and stays in the middle of a list when `+=` follows. The
  CR of a CR LF isn't part of it. Space means a space, a tab, a CR, a vertical tab or a form feed.
- An empty value differs from an unset key, so a board never gains a key that it didn't have.
- A value that begins with `+=` or `?=` differs from one that begins with `=`, since the build may
  have given the key a value of its own. `show` prints which it is.
- A value that begins with `:=` differs from one that begins with `=`, and neither line stands in for
  the other. `show`, `propose` and `patch` all print `:=` for it. A later `+=` extends it, and a later
  `?=` does nothing to it.

Showing
- Only lines in the branches taken count. A key that nothing has set is empty, since the environment
  and make's built-in values play no part.
- A value is printed as make stores it. References stay as written, except that `:=`, and `+=` on a
  value that began with `:=`, expand them at once. The indented lines under a list are as written.
- A line inside a condition is named with the condition or `else` that begins its innermost branch,
  as in `(m/b/rules.mk:4, under line 3)`.
- No file can change a key that `--set KEY=VALUE` gives, and the last `--set` for a key wins. As in
  make, space before the value is dropped. Every board whose settings are known lists it. A bad key,
  no `=`, a `$` in the value, or giving it to `propose` or `patch` is a wrong command line.
- If a board that's shown needs an expansion that loops or passes 1,000,000 bytes, its settings are
  replaced by a line that names the condition or assignment, and `show` exits with 1. As in make, a
  `:=` is expanded even if `--set` overrides it. `propose` and `patch` expand nothing.
- That limit is on each text that has a `$`, once it's expanded, and on what a `$(strip …)` is given.
  It isn't on a value with no `$`, or on the list that several `+=` lines add up to.

Proposing
- A file holds each key that it refers to, tests with `ifdef` or `ifndef`, assigns inside any
  condition, or gives a value with a `$`. No line for a held key is added or removed in any folder on
  the path of a board that reads that file, by any alias.
- Conditions are never edited, and a new line never goes inside one.
- `propose` ends with a line for each file that holds keys, sorted by its folder's path as the edits
  are, with the keys sorted. Holding a key doesn't change the exit code.
- An unreadable branch may hide a link or an include that leads back into the tree. The rest of the
  tree still gets its proposal, with a warning and exit code 1, so a board in that branch can lose
  settings.
- Lines move whole, and are never merged or split. A line moves only if that saves at least one line,
  even if its list has it twice.
- A `rules.mk` may be created in any folder but the top. One that ends up empty is kept, since it
  may be what makes its folder a board.
- A `rules.mk` that's a link, or has a second name of any kind in a surveyed folder, is never edited.
  Nor is one created where a broken link in such a folder would lead to it.
- For rule 9, any path that ends in `/rules.mk` counts, even in a comment, and so does a bare
  `rules.mk` in an include. Each of its endings is tried from the folder above the tree, from the top
  and from every folder down to the file that has it, so more may be held back than was meant.
- Such a path may begin after a space or any punctuation but `.`, `-` and `_`. It's tried as it's
  written, and with make's escapes undone, as in `my\ pad`, `pad\#2`, `pad$$2` and `pad\[2\]`. The top's
  own file is known only by the tree's name, as in `keyboards/rules.mk`, so not in a renamed copy.
- If an alias leads to a folder from a different parent, lines are dropped and lifted within that
  folder, but the planner doesn't lift them out of it or add exceptions to it for a parent's sake. So
  with such aliases, or with shared files, the proposal is safe but may not be the shortest.
- The copies of a `+=` line in a list are different lines, told apart by how many words come before
  them. Each moves by itself, with its own comment and its own count of the lines that it replaces.
- A line isn't removed from a file that gains the same one, unless the file's lines have to change
  order, or it moves up while another copy takes its place and a comment has to go with either.
- A moved line is written afresh on one line. It keeps its trailing comment if every line that it
  replaces had that comment. A comment on a line of its own stays where it is.
- A moved line or an exception keeps its value exactly, so the `#` comes straight after the value. If
  the value ends in space and has no comment, the line ends in a bare `#`, so that an editor that
  trims lines can't change a board. An empty value is written as `A =` or `A =  # why`.
- Line counts include comments and blank lines, and count a shared file under each of its names.

Proposing for named folders
- A file is in a named folder if its real path is, with no alias on the way. A board is in one if its
  name is, as for `show`. So naming an alias doesn't name the folder that it leads to.
- Every board in the tree keeps its settings, including one that enters a named folder by an alias.
  So a file that the `holds` lines leave out may still hold a key there.
- An alias may lead out of the named folders, to files that another patch edits. That patch may drop
  a line for repeating what the alias inherits. So a key keeps the value that it has at the alias,
  unless every board there ends up with a `=` or `:=` value that doesn't begin with it. If a board's
  path comes back into the named folders, every key keeps its value at that alias.
- `holds` lines include the files that a board with unknown settings reads. The totals leave that
  board out, as they do for the whole tree.
