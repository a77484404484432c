#!/bin/sh
# Runs the built program, $PROGRAM, on a tree of 50,000 files, and on one deeper than a path can be.
set -eu

has() { grep -qF -- "$1" out || { echo "expected '$1' in:"; head -40 out; exit 1; }; }

for team in $(seq 10); do
  for folder in $(seq 10); do
    mkdir -p "drive/$team/$folder"
    (cd "drive/$team/$folder" && seq 500 | xargs touch)
  done
  "$PROGRAM" survey "drive/$team" --by "team $team" --out all > out
done
"$PROGRAM" survey drive --by ann --out all > out
"$PROGRAM" report all > out
has '111 folders, 50,000 files'
"$PROGRAM" list all > out
[ "$(wc -l < out)" = 50112 ]

# One name in every folder is skipped, and nothing is lost by it.
"$PROGRAM" survey drive --by cy --skip 7 --out all > out
has '91 folders listed, 0 refused, 91 skipped.'
"$PROGRAM" report all > out
has '111 folders, 50,000 files'

# Every file of one team is moved, and another team's are removed.
since=$(date -u +%FT%T.%6NZ)
mkdir drive/moved
for folder in $(seq 10); do mkdir "drive/moved/$folder" && mv "drive/1/$folder"/* "drive/moved/$folder"; done
rm -r drive/2
"$PROGRAM" survey drive --by bo --out all > out
"$PROGRAM" changes all --since "$since" > out
has 'gone  drive/2/  [5,000 files, 0 bytes; bo'
has 'added  drive/moved/  [0 files, 0 bytes; bo'
[ "$(grep -c '^  moved  drive/1/' out)" = 5000 ]

trap 'rm -rf deep' EXIT
mkdir -p "deep$(printf '/abcdefghij%.0s' $(seq 900))"
"$PROGRAM" survey deep --by ann --out deep.survey > out
has '901 folders listed, 0 refused.'
"$PROGRAM" report deep.survey > out
has '901 folders, 0 files'
"$PROGRAM" changes deep.survey --since 0s > out
has 'deep/  [901 folders]'
