#!/bin/sh
# Times a build with -m 16M, and then exact and loose searches for 500 rare fragments and a common
# one. Set PROGRAM to the built program's full path, and pass a folder that make_dump.py has filled.
set -eu
cd "$1"
export PROGRAM

timed() {
  label=$1
  shift
  env time -f "$label: %e s (%U user, %S system), %M KB" "$@"
}

rm -rf index rare common
timed build "$PROGRAM" build -i index -m 16M dump
timed rare sh -c 'while read -r code; do "$PROGRAM" search -i index -- "$code"; done' \
  < fragments > rare
timed common "$PROGRAM" search -i index s > common
timed "loose, rare" sh -c 'while read -r code; do "$PROGRAM" search -i index -l -- "$code"; done' \
  < fragments > rare
timed "loose, common" "$PROGRAM" search -i index -l s > common
