#!/bin/sh
# Tests the output and exit codes of the built program, $PROGRAM. It runs in an empty folder.
set -eu

# Runs a command, saves what it prints in the files out and err, and checks its exit code.
expect_exit() {
  expected_code=$1
  shift
  code=0
  "$@" > out 2> err || code=$?
  if [ "$code" != "$expected_code" ]; then
    echo "$*: expected exit code $expected_code, but got $code: $(cat err)"
    exit 1
  fi
}

expect_text() {
  grep -qF -- "$2" "$1" || { echo "expected '$2' in $1, but got: $(cat "$1")"; exit 1; }
}

printf 'name,depth,dim,cm\nplane,2,2,yes\nspace,3,3,yes\n' > first.csv
expect_exit 0 "$PROGRAM" add first.csv
expect_exit 0 "$PROGRAM" export
diff first.csv out

mkdir elsewhere
expect_exit 0 "$PROGRAM" --collection elsewhere/rings.dat add - < first.csv
cmp conjectures.dat elsewhere/rings.dat

expect_exit 2 "$PROGRAM" add missing.csv
expect_text err 'no such file or folder'

ln -s moved.dat link.dat
expect_exit 2 "$PROGRAM" -c link.dat search
expect_text err '"link.dat": no such file or folder'
test ! -e moved.dat

expect_exit 0 "$PROGRAM" --help
expect_text out usage
