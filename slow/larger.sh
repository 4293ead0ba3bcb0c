#!/bin/sh
# Runs test/large.py on 40 MB, which takes a few minutes. Set PROGRAM to the built program's full path.
set -e
script=$(cd "$(dirname "$0")/../test" && pwd)/large.py
folder=$(mktemp -d)
trap 'rm -r "$folder"' EXIT
cd "$folder"
"$script" 40
