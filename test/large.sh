#!/bin/sh
# Runs the built program, $PROGRAM, on a tree of 50,000 files, and on one deeper than a path can be.
. "$(dirname "$0")/common.sh"

for team in $(seq 10); do
  for folder in $(seq 10); do
    mkdir -p "drive/$team/$folder"
    (cd "drive/$team/$folder" && seq 500 | xargs touch)
  done
  run survey "drive/$team" --by "team $team" --out all
done
run survey drive --by ann --out all
run report all
has '111 folders, 50,000 files'
run list all
[ "$(wc -l < out)" = 50112 ]

# One name in every folder is skipped, and nothing is lost by it.
run survey drive --by cy --skip 7 --out all
has '91 folders listed, 0 refused, 91 skipped\.'
run report all
has '111 folders, 50,000 files'

# Every file of one team is moved, and another team's are removed.
since=$(date -u +%FT%T.%6NZ)
mkdir drive/moved
for folder in $(seq 10); do mkdir "drive/moved/$folder" && mv "drive/1/$folder"/* "drive/moved/$folder"; done
rm -r drive/2
run survey drive --by bo --out all
run changes all --since "$since"
has 'gone  drive/2/  \[5,000 files, 0 bytes; bo'
has 'added  drive/moved/  \[0 files, 0 bytes; bo'
[ "$(grep -c '^  moved  drive/1/' out)" = 5000 ]

trap 'rm -rf deep' EXIT
mkdir -p "deep$(printf '/abcdefghij%.0s' $(seq 900))"
run survey deep --by ann --out deep.survey
has '901 folders listed, 0 refused\.'
run report deep.survey
has '901 folders, 0 files'
run changes deep.survey --since 0s
has 'deep/  \[901 folders\]'
