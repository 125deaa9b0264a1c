#!/bin/sh
# Tests the output and exit codes of the built program, $PROGRAM. It runs in an empty folder.
set -eu

# Runs a command, saves what it prints in the files out and err, and checks its exit code.
expect_exit() {
  expected_code=$1
  shift
  code=0
  "$@" > out 2> err || code=$?
  if [ "$code" != "$expected_code" ]; then
    echo "$*: expected exit code $expected_code, but got $code: $(cat err)"
    exit 1
  fi
}

expect_text() {
  grep -qF -- "$2" "$1" || { echo "expected '$2' in $1, but got: $(cat "$1")"; exit 1; }
}

mkdir -p game/base/kits elsewhere/kits
touch game/base/kits/home game/base/kits/away elsewhere/kits/home
printf 'base\n../elsewhere\n' > game/stack
printf 'kits/away from base\nkits/home from ../elsewhere\n' > expected
expect_exit 0 "$PROGRAM" list game/stack
diff expected out

# A link that loops and a named pipe are left out, and neither makes it hang.
ln -s .. game/base/kits/loop
mkfifo game/base/pipe
expect_exit 1 "$PROGRAM" list game/stack
diff expected out
expect_text err 'base/kits/loop: left out'
expect_text err 'base/pipe: left out'

ln -s base game/current
printf 'base\ncurrent\n' > game/twice
expect_exit 2 "$PROGRAM" list game/twice
expect_text err 'current is already in the stack, as base'

expect_exit 2 "$PROGRAM" list missing
expect_text err 'no such file or folder'

expect_exit 0 "$PROGRAM" --help
expect_text out usage

mkdir -p base/kits season/kits
echo red > base/kits/home.png
echo stripes > season/kits/home.png
printf 'base\nseason\n' > stack

onto_full_disk() { timeout 60 "$@" > /dev/full; }

echo 'layerwatch: standard output: the disk is full' > expected
for command in list watch; do
  expect_exit 3 onto_full_disk "$PROGRAM" "$command" stack
  diff expected err
done

# A byte that isn't UTF-8 is shown as U+FFFD, and its name is quoted.
touch "$(printf 'base/a\377.png')"
printf '"a\357\277\275.png" from base\nkits/home.png from season\n' > expected
expect_exit 0 "$PROGRAM" list stack
diff expected out
