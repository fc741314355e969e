#!/bin/sh
# Tests the output and exit codes of the built program, $PROGRAM. It runs in an empty folder.
# Which files are replaced, and under which names, is left to names.sh.
set -eu

# Runs a command, saves what it prints in the files out and err, and checks its exit code.
expect_exit() {
  expected_code=$1
  shift
  code=0
  "$@" > out 2> err || code=$?
  if [ "$code" != "$expected_code" ]; then
    echo "$*: expected exit code $expected_code, but got $code: $(cat err)"
    exit 1
  fi
}

expect_text() {
  grep -qF -- "$2" "$1" || { echo "expected '$2' in $1, but got: $(cat "$1")"; exit 1; }
}

printf 'N 0 0 0 E 30\nN 90 0 0 E 40\n' > open.deed
expect_exit 0 "$PROGRAM" open.deed open.svg
expect_text out 'Misclosure: 50.00 ft'
expect_text open.svg "class='gap'"

expect_exit 2 "$PROGRAM" missing open.svg
expect_text err 'no such file or folder'

expect_exit 0 "$PROGRAM" --help
expect_text out usage
expect_text out 'plat --row 1952.deed 1952.svg >> chain.tsv'

# A plat that goes to standard output has that to itself, by any name, in a file or in a pipe.
ln -s /dev/stdout stdout.svg
for name in /dev/stdout /dev/fd/1 stdout.svg; do
  expect_exit 0 "$PROGRAM" open.deed "$name"
  cmp out open.svg
  expect_text err 'Misclosure: 50.00 ft'

  "$PROGRAM" open.deed "$name" 2> err | cmp - open.svg
  expect_text err 'Misclosure: 50.00 ft'
done

# Nor is the report lost in a file that the plat replaces.
expect_exit 0 "$PROGRAM" open.deed out
cmp out open.svg
expect_text err 'Misclosure: 50.00 ft'

expect_exit 0 "$PROGRAM" open.deed /dev/null
expect_text out 'Misclosure: 50.00 ft'

# A row goes wherever the report would have, and the plat is the same.
printf '\t2\tfeet\t70.00\t50.00\t0.0138\tassumes a straight line across the gap\n' > row
"$PROGRAM" --row open.deed row.svg >> chain.tsv
"$PROGRAM" open.deed row.svg --row >> chain.tsv
cat row row | cmp - chain.tsv
cmp row.svg open.svg

expect_exit 0 "$PROGRAM" --row open.deed /dev/stdout
cmp out open.svg
cmp err row

# A row or a report that standard error can't take is a failure, though the plat is saved.
for option in --row ''; do
  expect_exit 101 sh -c "\"\$PROGRAM\" $option open.deed /dev/stdout > full.svg 2> /dev/full"
  cmp full.svg open.svg
done

# So it is wherever they're lost: on either stream, or in a file that the plat has replaced.
ln -s lost.svg lost-link.svg
for option in --row ''; do
  for rest in \
    'lost.svg > /dev/full' 'lost.svg >&-' 'lost.svg 1< open.deed' \
    'lost.svg > lost.svg 2> /dev/full' 'stdout.svg > lost.svg 2> /dev/full' \
    '/dev/stdout > lost.svg 2>&-' '/dev/stdout > lost.svg 2< open.deed' \
    'lost.svg > lost.svg 2>&1' 'lost-link.svg > lost.svg 2>&1'
  do
    rm -f lost.svg
    expect_exit 101 sh -c "\"\$PROGRAM\" $option open.deed $rest"
    cmp lost.svg open.svg
  done
done

expect_exit 101 sh -c '"$PROGRAM" open.deed /dev/stderr > /dev/full'
expect_text err '</svg>'

# A run that fails for another reason keeps its own code.
echo notes > notes
expect_exit 1 sh -c '"$PROGRAM" --row notes /dev/stdout 2> /dev/full'
expect_exit 2 sh -c '"$PROGRAM" --row missing /dev/stdout 2> /dev/full'
expect_exit 2 sh -c '"$PROGRAM" --row open.deed notes 2> /dev/full'
expect_exit 2 sh -c '"$PROGRAM" --row 2> /dev/full'
expect_exit 3 sh -c '"$PROGRAM" --row open.deed /dev/stdout > /dev/full 2> /dev/full'
