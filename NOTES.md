# Notes

## Open questions
SPEC.md is a short brief, so these were decided here. The owner may want them otherwise.

- **What is a settings file?** A `rules.mk`, as QMK keeps them, with `=`, `:=`, `+=` and `?=` lines.
  Other kinds, such as `config.h` and `info.json`, aren't surveyed.
- **Which folders are buildable?** One that holds a `keyboard.json`, and one that holds a `rules.mk`
  and has no board below it.
- **What does an alias inherit?** An alias is a symbolic link to a folder. A board that's reached
  through one inherits from the folders above the link, as a build that's given that path would, and
  not from those above the link's target. The proposal keeps the board the same by both paths.
- **What if a folder that can't be listed hides an alias?** It could lead anywhere, so the only sure
  answer would be to propose nothing at all. The brief asks only that nothing is lifted above such a
  branch, so the rest of the tree still gets its proposal, with a warning and exit code 1.
- **Does the program apply the proposal?** No. It's a survey, so it prints a patch.

## Rules that must always hold
1. After the whole proposal is applied, every board has exactly the settings that it had, with its
   lists in the same order. That includes the boards that are reached through aliases.
2. Nothing is lifted above a branch that couldn't be read. No file above it or in it changes at all.
3. A proposal never makes the tree longer.
4. The settings that I'm shown are the ones that the files give, and each value names the line that
   it came from.
5. A survey changes nothing on my disk.
