#!/bin/sh
# Tries the built program's --output on a real disk. It runs in an empty folder.
set -eu

refused() {
  code=0
  "$PROGRAM" search -i "$case" -o "$1" a > "$top/out" 2> "$top/err" || code=$?
  if [ "$code" != 2 ] || [ -s "$top/out" ] || ! grep -qF -- "\"$1\": " "$top/err"; then
    echo "-o $1: expected a refusal, but got exit code $code: $(cat "$top/err")"
    exit 1
  fi
}

top=$PWD
case=$top/case
mkdir dump lists
yes 'a banana' | head -n 100000 > dump/long
cp dump/long original
"$PROGRAM" build -i case dump > out
"$PROGRAM" search -i case a > printed

# A list that the shell made is replaced by a private one, by any path and through a link.
umask 0
odd=$(printf 'lists/caf\351 1')
ln -s "$odd" latest
for path in "$odd" "$top/$odd" "dump/../$odd" latest; do
  rm -f "$odd"
  echo 'a:0: [earlier]' > "$odd"
  test "$("$PROGRAM" search -i case -m 64K --output="$path" a)" = 'found 400,000 matches'
  cmp printed "$odd"
  test -n "$(find "$odd" -perm 600)"
done
test -L latest
rm "$odd"

mkfifo pipe
for path in pipe /dev/stdout lists gone/hits case/suffixes.idx dump/long; do refused "$path"; done
test -p pipe
(cd dump && refused long)
cmp original dump/long

# A long list is read to its end.
echo 'Ask the bank.' | cat printed - > marked
refused marked
test "$(tail -n 1 marked)" = 'Ask the bank.'

# Whenever it's killed, the list is whole. The next save clears up after it.
echo 'a:0: [earlier]' > earlier
for delay in 0.002 0.005 0.01 0.02 0.05 0.1; do
  cp earlier lists/hits
  "$PROGRAM" search -i case -o lists/hits a > out &
  sleep "$delay"
  kill -9 $! 2> err || true
  wait $! 2> err || true
  cmp -s earlier lists/hits || cmp printed lists/hits
done
"$PROGRAM" search -i case -o lists/hits a > out
test "$(ls -A lists)" = hits

# It also clears up after searches that were saving at once, but not after those for another name.
other=.hits.txt.63d57bea085c48bd-2.saving~
for number in 2 3 90 150; do echo part > "lists/.hits.732dfbcc9b0cf0bb-$number.saving~"; done
echo part > "lists/$other"
"$PROGRAM" search -i case -o lists/hits a > out 2> err
rm lists/hits
test "$(ls -A lists)" = "$other"
test ! -s err
