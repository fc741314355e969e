#!/bin/sh
# What happens to a file depends on what's in it, and not on how it's named or what the shell has
# opened. Only the names of the two standard streams are different.
set -eu

printf 'N 0 0 0 E 30\nN 90 0 0 E 40\n' > a.deed
"$PROGRAM" a.deed plat.svg > report
echo notes > notes
{ cat plat.svg; echo '<!-- an older, longer plat -->'; } > old.svg

# Each run takes a file's contents, the arguments, the exit code and what the file holds afterward.
try() {
  cat "$1" > sub/file
  code=0
  sh -c "exec \"\$PROGRAM\" $2" > out 2> err || code=$?
  if [ "$code" != "$3" ] || ! cmp -s sub/file "$4"; then
    echo "plat $2, on $1: expected exit code $3 and $4, but got $code and $(wc -c < sub/file) bytes"
    exit 1
  fi
}

# The notes are kept, and the run says why, unless its standard error has been sent to them.
expect_refused() {
  try notes "$1" 2 notes
  case $1 in
    *' 2'[\<\>]*) ;;
    *) grep -q overwrite err || { echo "plat $1: expected a message, but got: $(cat err)"; exit 1; } ;;
  esac
}

mkdir -p sub dev/fd
touch sub/file
odd=$(printf 'caf\351')
ln -s sub/file link
ln -s link chain
ln -s ../chain sub/back
ln -s "$PWD/sub/file" absolute
ln -s sub folder
ln -s sub/file "$odd"
ln -s "$odd" to-odd
ln -s ../sub/file dev/stdout
ln -s ../../sub/file dev/fd/1
ln -s dev/stdout lookalike

for name in sub/file link chain sub/back absolute folder/file folder/back to-odd dev/stdout dev/fd/1 lookalike; do
  for opened in '' '>> sub/file' '1< sub/file' '1<> sub/file' '2>> sub/file' '2< sub/file' '2<> sub/file'; do
    expect_refused "a.deed $name $opened"
    expect_refused "--row a.deed $name $opened"
    try old.svg "a.deed $name $opened" 0 plat.svg
    try /dev/null "a.deed $name $opened" 0 plat.svg
  done

  # A description isn't replaced by its own plat.
  try a.deed "- $name < sub/file" 2 a.deed

  # Not even a complaint is added to a file that's kept.
  expect_refused "a.deed $name >> sub/file 2>&1"
  try notes "notes $name 2>> sub/file" 1 notes
done
test -L link && test -L chain

# Nor is any other descriptor a standard stream.
expect_refused 'a.deed /dev/stdin < sub/file >> sub/file'
expect_refused 'a.deed /dev/fd/3 3>> sub/file >> sub/file'

# A stream takes the plat wherever it goes, by any name.
cat notes plat.svg > both
ln -s /dev devices
ln -s /dev/fd descriptors
for stream in 1:stdout 2:stderr; do
  number=${stream%:*}
  word=${stream#*:}
  ln -s "/dev/$word" "$word"
  ln -s "../$word" "sub/$word"
  ln -s "/dev/fd/$number" "fd$number"
  ln -s "descriptors/$number" "by-folder$number"
  for name in "/dev/$word" "/dev/fd/$number" "$word" "sub/$word" "fd$number" "devices/$word" "by-folder$number"; do
    try notes "a.deed $name $number>> sub/file" 0 both
    try notes "a.deed $name $number> sub/file" 0 plat.svg
    try notes "a.deed $name $number< sub/file" 3 notes
  done
done
