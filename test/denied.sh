#!/bin/sh
# Has the kernel really deny a folder or a file, and checks that the branch is reported and that
# nothing is lifted above it.
set -eu

# Root may read anything, so it gives up the two capabilities that let it. The user stays the same.
limited() {
  if [ "$(id -u)" != 0 ]; then "$@"; return; fi
  setpriv --inh-caps=-all --bounding-set=-dac_override,-dac_read_search "$@"
}

touch probe
chmod 0 probe
if ! limited true || limited cat probe 2> /dev/null; then
  echo "this machine can't deny the program a file" > "$SKIP_FILE"
  exit 0
fi

# Runs the program, expects an exit code, and leaves what it printed in `output` and `errors`.
survey() {
  code=0
  limited "$PROGRAM" "$2" kb > output 2> errors || code=$?
  test "$code" = "$1" || { echo "$2 exited with $code"; cat errors; exit 1; }
}

# Lifting LED into acme would give it to acme/secret/v1. It may go only as far as acme/pad.
make_tree() {
  rm -rf kb
  mkdir -p kb/acme/pad/v1 kb/acme/pad/v2 kb/acme/slab kb/acme/secret/v1
  for board in pad/v1 pad/v2 slab; do echo 'LED = yes' > "kb/acme/$board/rules.mk"; done
  echo 'MCU = avr' > kb/acme/secret/v1/rules.mk
}

cat > proposal <<'END'
LED
  + acme/pad/rules.mk: LED = yes  (replaces 2 lines below)
  - acme/pad/v1/rules.mk:1: LED = yes  (moves up)
  - acme/pad/v2/rules.mk:1: LED = yes  (moves up)

3 lines would become 2, with the same settings for 3 boards.
1 path couldn't be read. The files above and below are left as they are.
END

trap 'chmod -R u+rwx kb' EXIT

# The folder can't be opened, can be listed but not entered, or can be entered but not listed.
for denial in '000 acme/secret' '400 acme/secret' '100 acme/secret' '000 acme/secret/v1/rules.mk'; do
  mode=${denial% *} path=${denial#* }
  make_tree
  chmod "$mode" "kb/$path"
  survey 1 propose
  echo "settings-tree: can't read $path: access is denied" | diff - errors
  diff proposal output

  survey 1 patch
  chmod 700 "kb/$path"
  patch -s -p1 -d kb < output
  test ! -e kb/acme/rules.mk
  "$PROGRAM" show kb acme/secret > output
  printf 'acme/secret/v1\n  MCU = avr  (acme/secret/v1/rules.mk:1)\n' | diff - output
done

# A makefile that can't be searched for includes holds back what's above it, but hides no settings.
for path in post_rules.mk keymaps keymaps/default keymaps/default/rules.mk; do
  make_tree
  mkdir -p kb/acme/slab/keymaps/default
  touch kb/acme/slab/post_rules.mk kb/acme/slab/keymaps/default/rules.mk
  rm -r kb/acme/secret
  survey 0 show
  mv output settings

  chmod 0 "kb/acme/slab/$path"
  survey 1 show
  diff settings output
  survey 1 propose
  echo "settings-tree: can't read acme/slab/$path: access is denied" | diff - errors
  diff proposal output
  chmod 700 "kb/acme/slab/$path"
done

# An alias of the denied folder, or of one in it, holds back the folders above the link too.
for target in secret secret/v1; do
  for mode in 000 100; do
    make_tree
    ln -s "../$target" kb/acme/pad/old
    chmod "$mode" kb/acme/secret
    survey 1 patch
    test ! -s output
    chmod 700 kb/acme/secret
  done
done

for mode in 000 100 400; do
  chmod "$mode" kb
  survey 2 patch
  test ! -s output
done
