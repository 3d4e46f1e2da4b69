#!/bin/sh
# Tests the output and exit codes of the built program, $PROGRAM. It runs in an empty folder.
set -eu

# Runs a command, saves what it prints in the files out and err, and checks its exit code.
expect_exit() {
  expected_code=$1
  shift
  code=0
  "$@" > out 2> err || code=$?
  if [ "$code" != "$expected_code" ]; then
    echo "$*: expected exit code $expected_code, but got $code: $(cat err)"
    exit 1
  fi
}

expect_text() {
  grep -qF -- "$2" "$1" || { echo "expected '$2' in $1, but got: $(cat "$1")"; exit 1; }
}

sample=$(dirname "$0")/../sample
cp "$sample"/*.txt .

expect_exit 0 "$PROGRAM" agreement.txt okafor.txt levy.txt --week 2027-01-04
diff statement.txt out

# README.md shows each of those files as it is.
sed -n 's/^    //p' "$sample/../README.md" > shown
if grep -hvxF -f shown agreement.txt okafor.txt levy.txt statement.txt | grep .; then
  echo "README.md doesn't show those lines of the sample"
  exit 1
fi

# The machine's own language and time zone make no difference.
expect_exit 0 env LANG=de_DE.UTF-8 TZ=Asia/Tokyo \
  "$PROGRAM" agreement.txt okafor.txt levy.txt --week 2027-01-04
diff statement.txt out

# A statement that couldn't be written isn't reported as printed.
expect_exit 3 sh -c '"$PROGRAM" agreement.txt okafor.txt levy.txt --week 2027-01-04 > /dev/full'
expect_text err 'the output is incomplete'

echo 'Sat 1/9 drop-off 6pm' >> okafor.txt
expect_exit 1 "$PROGRAM" agreement.txt okafor.txt levy.txt --week 2027-01-04
expect_text err 'okafor.txt:9: When was the pickup?'
test ! -s out

expect_exit 2 "$PROGRAM" agreement.txt okafor.txt missing --week 2027-01-04
expect_text err 'no such file or folder'

expect_exit 0 "$PROGRAM" --help
expect_text out usage
