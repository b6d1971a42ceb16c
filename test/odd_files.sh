#!/bin/sh
# Runs the built program on a real disk, with the names and files that a fake one can't vouch for,
# and applies its patch with both of the usual tools.
set -eu

snapshot() { find kb -printf '%p %y %s %T@\n' | sort; }

# Every board's settings, without the lines that they came from.
settings() { "$PROGRAM" show "$1" 2> /dev/null | grep -av '^      ' | sed 's/  (.*)$//'; }

mkdir -p kb/acme kb/piped
printf 'MCU = avr\n' > kb/acme/rules.mk
for name in plain 'two words' 'qu"o\te' "$(printf 'new\nline')" "$(printf 'not\377utf8')"; do
  mkdir "kb/acme/$name"
  printf 'MCU = avr\n' > "kb/acme/$name/rules.mk"
done
mkdir kb/acme/crlf
printf '# Windows\r\nMCU = avr\r\nLED = yes' > kb/acme/crlf/rules.mk
ln -s ../../kb/acme/plain kb/acme/out_and_back
ln -s "$(printf 'not\377utf8')" kb/acme/to_odd_name

# Opening a pipe would hang, and following a loop would never end.
mkfifo kb/piped/rules.mk
ln -s .. kb/piped/loop
mkdir kb/piped/keymaps
mkfifo kb/piped/post_rules.mk kb/piped/keymaps/rules.mk
ln -s . kb/piped/keymaps/loop

snapshot > disk.before
code=0
timeout 20 "$PROGRAM" patch kb > proposal.patch 2> errors || code=$?
test "$code" = 1
cat > expected <<'END'
settings-tree: can't read piped/rules.mk: it's a pipe, a socket or a device that can't be used here
settings-tree: can't read piped/loop: it's part of a loop
END
diff expected errors
settings kb > settings.before
test "$(grep -ac 'MCU = avr' settings.before)" = 8
snapshot | diff disk.before -

# For git, the tree is a subfolder of the repository, as keyboards/ is in QMK's.
git init -q repository
cp -a kb repository/kb
(cd repository/kb && git apply ../../proposal.patch)
(cd kb && patch -s -p1 --binary < ../proposal.patch)

for patched in kb repository/kb; do
  settings "$patched" | diff settings.before -
  test "$(find "$patched" -type f -exec cat {} + | grep -ac MCU)" = 1
  test -z "$("$PROGRAM" patch "$patched" 2> /dev/null)"
done

# Without -p1, git would take a maker that's named like the tree for the tree itself.
mkdir -p repository/twin/twin/a repository/twin/twin/b
for board in a b; do echo 'LED = yes' > "repository/twin/twin/$board/rules.mk"; done
(cd repository/twin && "$PROGRAM" patch . > ../../twin.patch && git apply -p1 ../../twin.patch)
test "$(cat repository/twin/twin/rules.mk)" = 'LED = yes'

# Output that's lost mustn't pass for a whole patch.
code=0
"$PROGRAM" show kb/acme > /dev/full 2> errors || code=$?
test "$code" = 3
