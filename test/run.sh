#!/bin/sh
# Tests the output and exit codes of the built program, $PROGRAM. It runs in an empty folder.
set -eu

# Runs a command, saves what it prints in the files out and err, and checks its exit code.
expect_exit() {
  expected_code=$1
  shift
  code=0
  "$@" > out 2> err || code=$?
  if [ "$code" != "$expected_code" ]; then
    echo "$*: expected exit code $expected_code, but got $code: $(cat err)"
    exit 1
  fi
}

expect_text() {
  grep -qF -- "$2" "$1" || { echo "expected '$2' in $1, but got: $(cat "$1")"; exit 1; }
}

printf 'From gw Tue Jan  5 15:00:00 2027\nSubject: Bulletin 1 de W1AW\n\nHi\n' > in
expect_exit 0 "$PROGRAM" - < in
expect_text out '1 message: 1 copy of 1 bulletin, 0 unreadable'

# The bytes here aren't UTF-8, and neither separator line has a date.
for noise in '\351' '\350'; do
  printf 'From MAILER-DAEMON\nSubject: Bulletin 1 de W1AW\n'
  printf "Content-Type: text/plain; charset=utf-8\n\nCaf$noise\n\n"
done > noisy
expect_exit 0 "$PROGRAM" noisy
expect_text out 'Differing text (message 2)'
expect_text out 'As sent: Caf\xE8'

if [ -w /dev/full ]; then
  expect_exit 3 sh -c '"$PROGRAM" in > /dev/full'
  expect_text err 'the report is incomplete'
fi

expect_exit 2 "$PROGRAM" missing
expect_text err 'no such file or folder'

expect_exit 0 "$PROGRAM" --help
expect_text out usage
expect_text out 'leave unused aliases'
