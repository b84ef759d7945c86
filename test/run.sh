#!/bin/sh
# Tests the output and exit codes of the built program, $PROGRAM. It runs in an empty folder.
set -eu

# Runs a command, saves what it prints in the files out and err, and checks its exit code.
expect_exit() {
  expected_code=$1
  shift
  code=0
  "$@" > out 2> err || code=$?
  if [ "$code" != "$expected_code" ]; then
    echo "$*: expected exit code $expected_code, but got $code: $(cat err)"
    exit 1
  fi
}

expect_text() {
  grep -qF -- "$2" "$1" || { echo "expected '$2' in $1, but got: $(cat "$1")"; exit 1; }
}

printf 'top\n# BEGIN managed-section mine\nx = 1\n# END managed-section mine\n' > conf
expect_exit 0 "$PROGRAM" list conf
expect_text out 'mine (edited by hand)'

expect_exit 1 "$PROGRAM" list missing
expect_text err 'no such file or folder'

# A link stays a link, and the file keeps its mode and its odd bytes.
mkdir real
printf 'caf\351\000\r\nlast' > original
cp original real/conf
chmod 640 real/conf
ln -s real/conf link
echo 'port = 80' > settings
expect_exit 0 "$PROGRAM" set link web < settings
expect_text real/conf 'port = 80'
test -L link
test "$(stat -c %a real/conf)" = 640
expect_exit 0 "$PROGRAM" remove link web
cmp original real/conf
test "$(ls -A real)" = conf

for mode in 2750 4755 1644 7777; do
  chmod "$mode" real/conf
  expect_exit 0 "$PROGRAM" set link web < settings
  expect_exit 0 "$PROGRAM" remove link web
  test "$(stat -c %a real/conf)" = "$mode"
done

# The lock is the one that flock(1) takes on the folder.
expect_exit 7 flock real "$PROGRAM" set link web --wait 100ms < settings
cmp original real/conf

# Only a regular file is replaced.
mkfifo pipe
for other in pipe real nowhere/conf; do
  expect_exit 1 "$PROGRAM" set "$other" web < settings
done
test -p pipe
expect_exit 1 "$PROGRAM" set real/ web < settings
expect_text err "real/: it's a folder"

# check can read what has no folder to look in.
cat settings | expect_exit 0 "$PROGRAM" check /dev/fd/0

# The diff names the file by its own bytes.
latin_name=$(printf 'caf\351')
expect_exit 0 "$PROGRAM" set "$latin_name" web < settings
test "$(head -n 1 out)" = "--- $latin_name"

# The hidden files beside it fit, however long the file's name is.
expect_exit 0 "$PROGRAM" set "$(printf '%0255d' 0)" web < settings
