#!/bin/sh
# Takes the example font through its releases with the built program, $PROGRAM, in an empty folder.
set -eu

example=$(dirname "$0")/../example

# Runs the program, saves what it prints in the file out, and checks its exit code.
expect_exit() {
  expected_code=$1
  shift
  code=0
  "$PROGRAM" "$@" > out 2>&1 || code=$?
  if [ "$code" != "$expected_code" ]; then
    echo "$*: expected exit code $expected_code, but got $code: $(cat out)"
    exit 1
  fi
}

expect_text() {
  grep -qF -- "$1" out || { echo "expected '$1', but got: $(cat out)"; exit 1; }
}

expect_exit 2 check "$example/1.0"
expect_exit 0 ship "$example/1.0" --first

expect_exit 0 check "$example/1.1"
expect_text 'is an addition: it adds 1 glyph, and reflows no sample.'
expect_exit 0 ship "$example/1.1"

expect_exit 1 check "$example/2.0"
expect_text 'Line 1 has no room for "die", which fitted with 167 units to spare and is now 53 over:'
expect_text '+120  spacing of T before a: -80 → -20 (2 times)'
expect_exit 0 notes "$example/2.0"
expect_text 'Documents set in 1.1 may reflow.'
expect_exit 0 notes "$example/2.0" --omit-spacing 40
expect_text 'spacing of T before a e o: -80 → -20'
expect_exit 1 ship "$example/2.0"
expect_exit 0 ship "$example/2.0" --breaking

expect_exit 0 history 'Säntis Text'
expect_text 'Säntis Text 1.0: the first release'
expect_exit 0 list
expect_text 'Säntis Text: 1.0 (addition), 1.1 (addition), 2.0 (breaking)'

mv releases elsewhere
expect_exit 0 check "$example/2.0" --archive elsewhere

# A font's folder may be a link. If that leads nowhere, the font isn't just left out.
mv 'elsewhere/säntis text' elsewhere/.kept
ln -s .kept 'elsewhere/säntis text'
expect_exit 0 check "$example/2.0" --archive elsewhere
expect_exit 0 list --archive elsewhere
expect_text 'Säntis Text: 1.0 (addition), 1.1 (addition), 2.0 (breaking)'
ln -s .gone elsewhere/rigi
expect_exit 2 list --archive elsewhere
expect_text 'the archive is damaged: rigi is a link that leads nowhere'

# A font's releases are found under another name, even one that isn't UTF-8. That link, a pipe and a
# link out of the archive stop neither that search nor another font's first release.
mkfifo elsewhere/.kept/0000.json
ln -s "$PWD" elsewhere/outside
rm 'elsewhere/säntis text'
latin1=$(printf 's\344ntis text')
mv elsewhere/.kept "elsewhere/$latin1"
expect_exit 2 ship "$example/1.0" --first --archive elsewhere
expect_text 'ntis text/0001.json is a release of Säntis Text, whose folder has to be named säntis text'
cp -R "$example/1.0" pilatus
printf 'name Pilatus\nversion 1\nunits-per-em 1000\n' > pilatus/font.txt
expect_exit 0 ship pilatus --first --archive elsewhere
rm elsewhere/rigi elsewhere/outside "elsewhere/$latin1/0000.json"

if [ -w /dev/full ]; then
  code=0
  "$PROGRAM" --archive elsewhere list > /dev/full 2> out || code=$?
  [ "$code" = 3 ] || { echo "lost output gave exit code $code"; exit 1; }
fi
