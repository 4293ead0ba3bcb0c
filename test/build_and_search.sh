#!/bin/sh
# Tries the builds and searches of $PROGRAM on a real disk. It runs in an empty folder.
set -eu

# Runs the program, saves what it prints in the files out and err, and checks its exit code.
expect_exit() {
  expected_code=$1
  shift
  code=0
  "$PROGRAM" "$@" > out 2> err || code=$?
  if [ "$code" != "$expected_code" ]; then
    echo "$*: expected exit code $expected_code, but got $code: $(cat err)"
    exit 1
  fi
}

expect_text() {
  grep -qF -- "$2" "$1" || { echo "expected '$2' in $1, but got: $(cat "$1")"; exit 1; }
}

mkdir -p dump/mail
printf 'Invoice AB-1042 was paid.\n' > dump/ledger.txt
printf 'Lose AB-1042.\n' > "dump/mail/$(printf 'caf\351\n.txt')"
printf 'private\n' > outside
ln -s ../outside dump/link
mkfifo dump/pipe

# Links and pipes in a folder are left out, but a link that's named is followed.
expect_exit 0 build -i index dump
expect_text out 'indexed 40 bytes in 2 documents'
expect_text err 'dump/link'
expect_text err 'dump/pipe'
ln -s dump shortcut
expect_exit 0 build -i other shortcut
expect_text out 'indexed 40 bytes in 2 documents'
expect_exit 2 build -i other dump/pipe
expect_exit 2 build -i shortcut/index dump
test "$(ls -A index)" = suffixes.idx

# A missing folder is only missing, though the program's limits don't list it.
ln -s /no/such/drive usb
for path in dmup/mail /no/such/drive/dump usb/mail; do
  expect_exit 2 build -i index "$path"
  test "$(cat err)" = "suffix-index: \"$path\": no such file or folder"
done

# If the index is a link within its folder, a build replaces the file that it leads to.
mv other/suffixes.idx other/kept
for target in kept "$PWD/other/kept"; do
  ln -sf "$target" other/suffixes.idx
  expect_exit 0 build -i other outside
  test -L other/suffixes.idx
  expect_exit 0 search -i other private
done

# A search needs only the index, and shows odd names safely.
rm -r dump
expect_exit 0 search -i index B-104
cat > expected <<'END'
dump/ledger.txt:9: Invoice A[B-104]2 was paid. 
dump/mail/caf\xe9\x0a.txt:6: Lose A[B-104]2. 
END
diff expected out
expect_exit 1 search -i index private

# A fragment needn't be UTF-8.
printf 'caf\351 noir' > latin1
expect_exit 0 build -i index latin1
expect_exit 0 search -i index "$(printf 'f\351')"
expect_text out 'latin1:2: ca[f\xe9] noir'

# A loose one has to be.
expect_exit 2 search -i index --loose "$(printf 'f\351')"
expect_text err 'UTF-8'
expect_exit 1 search -i index --loose 'fé'
expect_exit 0 search -i index --loose '  NOIR'
expect_text out 'latin1:4: caf\xe9[ noir]'

# What a build makes is private, whatever the umask, and what was there keeps its mode.
expect_mode() {
  test -n "$(find "$1" -prune -perm "$2")" || { echo "expected mode $2: $(ls -ld "$1")"; exit 1; }
}

umask 0
mkdir -m 775 cases
expect_exit 0 build -i cases/new/harbor latin1
expect_mode cases 775
expect_mode cases/new 700
expect_mode cases/new/harbor 700
expect_mode cases/new/harbor/suffixes.idx 600
expect_exit 0 build -i cases latin1
test ! -s err
expect_mode cases 775
expect_mode cases/suffixes.idx 600
chmod 664 cases/suffixes.idx
umask 077
expect_exit 0 build -i cases latin1
expect_mode cases/suffixes.idx 664

# A rebuild is private while it runs, and ends with the mode that the old index has by then. This
# one is held up by its log, which nobody reads until the mode has changed.
mkdir links
(cd links && ln -s $(seq -f '/nowhere/%0100g' 2000) .)
mkfifo log
"$PROGRAM" build -i cases latin1 links > out 2> log &
{
  read -r _
  expect_mode cases/.suffixes.idx.* 600
  chmod 640 cases/suffixes.idx
  cat > err
} < log
wait $!
expect_mode cases/suffixes.idx 640
test "$(ls -A cases | tr '\n' ' ')" = 'new suffixes.idx '

# Output that can't be written is an error like any other.
if [ -c /dev/full ]; then
  ln -sf /dev/full out
  expect_exit 2 search -i index noir
  expect_exit 2 search -i index --loose noir
  expect_exit 2 build -i index latin1
fi
