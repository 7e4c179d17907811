#!/bin/sh
# Tests the exit codes of the built program, $PROGRAM. It runs in an empty folder.
set -eu

# Runs the program, saves what it prints in the files out and err, and checks its exit code.
expect_exit() {
  expected_code=$1
  shift
  code=0
  "$PROGRAM" "$@" > out 2> err || code=$?
  if [ "$code" != "$expected_code" ]; then
    echo "$*: expected exit code $expected_code, but got $code: $(cat err)"
    exit 1
  fi
}

expect_text() {
  grep -qF -- "$2" "$1" || { echo "expected '$2' in $1, but got: $(cat "$1")"; exit 1; }
}

printf '0 0 0\n0 1 2\n' > sheet
printf '1 2\n' > dash
expect_exit 0 sheet dash
expect_text out 'at 1,1 size 2x1, not flipped, same colors'

printf '1 2 3\n4 5 6\n' > block
expect_exit 1 sheet block
expect_text out 'block: not found'

expect_exit 2 sheet missing
expect_text err 'no such file or folder'

ln -s sheet link
expect_exit 2 sheet dash link
expect_text err 'link: this is the sheet'

# A link is never written through, even if it leads nowhere.
ln -s nowhere dangling
for option in --new-frames --new-sheet; do
  for name in link dangling dangling/; do
    expect_exit 2 sheet dash "$option" "$name"
    expect_text err exists
  done
done
[ ! -e nowhere ]

# A copy has its frame's name, even if that can't be printed.
odd_name=$(printf 'odd\377\001')
printf '1 1 2 1\n2 3 3 1\n1 1 3 4\n' > sheet
printf '1,1,2,1\r\n2,3,3,1\r\n1,3,3,4' > "$odd_name"
expect_exit 1 sheet "./$odd_name" --new-frames new/
printf '1,1,2,1\r\n2,3,3,1\r\n1,1,3,4' | cmp - "new/$odd_name"

expect_exit 0 --help
expect_text out usage
