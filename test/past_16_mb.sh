#!/bin/sh
# Runs large.py on a dump whose positions take 4 bytes, both in the index and while it's built.
exec "$(dirname "$0")/large.py" 17 24M:3
