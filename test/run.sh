#!/bin/sh
# Tests the output and exit codes of the built program, $PROGRAM. It runs in an empty folder.
set -eu

# Runs a command, saves what it prints in the files out and err, and checks its exit code.
expect_exit() {
  expected_code=$1
  shift
  code=0
  "$@" > out 2> err || code=$?
  if [ "$code" != "$expected_code" ]; then
    echo "$*: expected exit code $expected_code, but got $code: $(cat err)"
    exit 1
  fi
}

expect_text() {
  grep -qF -- "$2" "$1" || { echo "expected '$2' in $1, but got: $(cat "$1")"; exit 1; }
}

printf 'thread gold\nmove 0 0\nline 250 0\n' > line.paths
expect_exit 0 "$PROGRAM" compile line.paths -o line.stitch
expect_exit 0 "$PROGRAM" info line.stitch
expect_text out '250.0 x 0.0 mm'

# The folder is replaced while the program is standing in it.
mkdir team
chmod 2775 team
(cd team && "$PROGRAM" split ../line.stitch -o ../team --hoop 100x100 > /dev/null)
ls -ld team > out
expect_text out drwxrwsr-x
expect_exit 0 "$PROGRAM" info team/hoop-01.stitch

expect_exit 1 "$PROGRAM" info line.paths
expect_exit 3 "$PROGRAM" info missing
expect_text err 'no such file or folder'

expect_exit 0 "$PROGRAM" --help
expect_text out usage
