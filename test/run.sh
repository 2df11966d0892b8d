#!/bin/sh
# Tests the output and exit codes of the built program, $PROGRAM. It runs in an empty folder.
set -eu

# Runs a command, saves what it prints in the files out and err, and checks its exit code.
expect_exit() {
  expected_code=$1
  shift
  code=0
  "$@" > out 2> err || code=$?
  if [ "$code" != "$expected_code" ]; then
    echo "$*: expected exit code $expected_code, but got $code: $(cat err)"
    exit 1
  fi
}

expect_text() {
  grep -qF -- "$2" "$1" || { echo "expected '$2' in $1, but got: $(cat "$1")"; exit 1; }
}

printf 'siege before exile\n' > one.tale
printf 'exile meets siege\n' > other.tale
expect_exit 0 "$PROGRAM" check one.tale
expect_exit 1 "$PROGRAM" check one.tale other.tale
expect_text out '[one.tale] siege before exile'

expect_exit 2 "$PROGRAM" check missing
expect_text err 'no such file or folder'

expect_exit 0 "$PROGRAM" --help
expect_text out usage

# A hard link is a copy that stays as it was, and a symbolic link is another way to the same world.
expect_exit 0 "$PROGRAM" import one.tale
ln world.tales backup
ln -s world.tales shortcut
expect_exit 0 "$PROGRAM" add Song 'exile meets return'
expect_exit 0 "$PROGRAM" -w shortcut add Song 'return meets feast'
expect_exit 2 "$PROGRAM" -w backup ask siege return
expect_exit 0 "$PROGRAM" ask siege feast
[ -L shortcut ]

# A world can be read from a pipe.
cat world.tales | expect_exit 0 "$PROGRAM" -w /dev/stdin ask siege feast
expect_text out '1 of 13'

# Editors who add and retract at the same time lose none of each other's statements.
for editor in 1 2 3 4; do
  for turn in 1 2 3 4 5 6 7 8; do
    "$PROGRAM" -w busy add "Story $editor" "e$editor-$turn during reign" > /dev/null
    number=$("$PROGRAM" -w busy add Rumor "r$editor meets reign" | sed -n 's/.* as #\([0-9]*\).*/\1/p')
    "$PROGRAM" -w busy retract "$number" > /dev/null
    "$PROGRAM" -w busy ask "e$editor-$turn" reign | grep -q '1 of 13'
  done &
done

wait
expect_exit 0 "$PROGRAM" -w busy list
[ "$(grep -c 'during reign' out)" = 32 ] && ! grep -q meets out || { cat out; exit 1; }
