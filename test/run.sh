#!/bin/sh
# Tests the output and exit codes of the built program, $PROGRAM. It runs in an empty folder.
set -eu

# Runs a command, saves what it prints in the files out and err, and checks its exit code.
expect_exit() {
  expected_code=$1
  shift
  code=0
  "$@" > out 2> err || code=$?
  if [ "$code" != "$expected_code" ]; then
    echo "$*: expected exit code $expected_code, but got $code: $(cat err)"
    exit 1
  fi
}

expect_text() {
  grep -qF -- "$2" "$1" || { echo "expected '$2' in $1, but got: $(cat "$1")"; exit 1; }
}

cat > frames.csv <<'END'
id,time,rating,guests,colors
kiss,2026-06-20 14:30:00,5,Ana;Ben,c0c0b0
END
echo '{"chapters": [{"name": "Vows", "starts": "2026-06-20 14:00:00", "pictures": 1}]}' > plan.json
expect_exit 0 "$PROGRAM" frames.csv plan.json
expect_text out '14:30:00  kiss'

if [ -c /dev/full ]; then
  expect_exit 3 sh -c '"$PROGRAM" frames.csv plan.json > /dev/full'
  expect_text err 'the output is incomplete'
fi

# A link to an input is that input.
ln -s frames.csv soft.csv
ln plan.json hard.json
for link in soft.csv hard.json; do
  expect_exit 2 "$PROGRAM" frames.csv plan.json --save $link
  expect_text err "$link: can't save over"
done

mkdir folder
for unwritable in folder lost/album.csv plan.json/album.csv; do
  expect_exit 3 "$PROGRAM" frames.csv plan.json --save $unwritable
  expect_text out '14:30:00  kiss'
  expect_text err $unwritable
done

cp frames.csv shot.csv
expect_exit 2 sh -c 'cat frames.csv | "$PROGRAM" /dev/stdin plan.json --save frames.csv'
expect_text err frames.csv
diff /dev/null out
diff shot.csv frames.csv

printf 'id,chapter\ncake,Party\n' > album.csv
expect_exit 0 sh -c 'cat frames.csv | "$PROGRAM" /dev/stdin plan.json --save album.csv'
printf 'id,chapter\nkiss,Vows\n' | diff - album.csv

head -n 1 frames.csv > empty.csv
expect_exit 1 "$PROGRAM" empty.csv plan.json
expect_text out 'Vows is 1 short of 1: it has 0 frames'

expect_exit 2 "$PROGRAM" missing plan.json
expect_text err 'no such file or folder'

expect_exit 0 "$PROGRAM" --help
expect_text out usage

# README.md's three commands for the demo run as they're shown, and print what it says that they do.
project=$(dirname "$0")/..
mkdir demo tmp
cp "$project"/demo/*.csv "$project"/demo/*.json demo
ln -s "$PROGRAM" tmp/album

# Takes the numbers of a command and of a printout, in the README's order.
expect_as_shown() {
  expect_exit 1 sh -c "$(grep '^    tmp/album demo/' "$project/README.md" | sed -n "$1p")"
  awk -v wanted="$2" '/^```$/ { shown = 0 } shown; /^```text$/ { shown = (++count == wanted) }' \
    "$project/README.md" | diff - out
}

expect_as_shown 1 1
expect_as_shown 2 1
expect_as_shown 3 2
