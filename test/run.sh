#!/bin/sh
# Tests the output and exit codes of the built program, $PROGRAM. It runs in an empty folder.
set -eu

# Runs a command, saves what it prints in the files out and err, and checks its exit code.
expect_exit() {
  expected_code=$1
  shift
  code=0
  "$@" > out 2> err || code=$?
  if [ "$code" != "$expected_code" ]; then
    echo "$*: expected exit code $expected_code, but got $code: $(cat err)"
    exit 1
  fi
}

expect_text() {
  grep -qF -- "$2" "$1" || { echo "expected '$2' in $1, but got: $(cat "$1")"; exit 1; }
}

cat > map <<'END'
0x1_0000 +--------+
         | Code   |
         +--------+
         | Boot   |
         | 4K     |
  0x0000 +--------+
END

expect_exit 0 "$PROGRAM" map
expect_text out '60 KiB*'

sed 's/Code  /Code 1K/; s/1K |/1K|/' map > wrong
expect_exit 1 "$PROGRAM" wrong
expect_text out contradiction

expect_exit 2 "$PROGRAM" missing
expect_text err 'no such file or folder'
