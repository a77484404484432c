#!/bin/sh
# Runs the built program, $PROGRAM, on a tree of 50,000 files, and on one deeper than a path can be.
set -eu

has() { grep -qF -- "$1" out || { echo "expected '$1' in:"; head -40 out; exit 1; }; }

for team in $(seq 10); do
  for folder in $(seq 10); do
    mkdir -p "drive/$team/$folder"
    (cd "drive/$team/$folder" && seq 500 | xargs touch)
  done
  "$PROGRAM" survey "drive/$team" --by "team $team" --out all > out
done
"$PROGRAM" survey drive --by ann --out all > out
"$PROGRAM" report all > out
has '111 folders, 50,000 files'
"$PROGRAM" list all > out
[ "$(wc -l < out)" = 50112 ]

trap 'rm -rf deep' EXIT
mkdir -p "deep$(printf '/abcdefghij%.0s' $(seq 900))"
"$PROGRAM" survey deep --by ann --out deep.survey > out
has '901 folders listed, 0 refused.'
"$PROGRAM" report deep.survey > out
has '901 folders, 0 files'
