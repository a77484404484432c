#!/bin/sh
# Runs the built program, $PROGRAM, with --skip on a real tree.
. "$(dirname "$0")/common.sh"

odd=$(printf 'caf\351')
mkdir -p drive/clinic/patients/year drive/shelter drive/camp "drive/$odd" drive/-drafts
printf 12345 > drive/clinic/list
printf 123 > drive/clinic/patients/jones
printf 1234 > drive/clinic/patients/year/smith
printf 1 > "drive/$odd/thumb"
mkfifo drive/shelter/patients
ln -s ../clinic/patients/jones drive/camp/patients
ln -s clinic/patients/year drive/shortcut
touch -d @1234567890 drive/clinic/patients
run survey drive --by bo --out bo
sleep 0.02
since=$(date -u +%FT%T.%6NZ)

# Nothing in a skipped folder is saved, nor is its own time. A link to it isn't followed.
run survey drive --by ann --skip patients --skip "$odd" --skip=-drafts --out ann
has '^4 folders listed, 0 refused, 5 skipped\.$'
zcat ann > out
lacks 'jones|smith|year|thumb|"1234567890000000000"'

# Ann's survey takes nothing from Bo's, even once the folder that holds the skipped one has changed.
for _ in unchanged changed; do
  run report ann bo
  has '^  8 folders, 4 files, 13 bytes$'
  has 'drive: 4 folders listed, 0 refused, 5 skipped$'
  grep -A1 '^Contradictions' out | grep -q none
  run changes ann bo --since "$since"
  grep -A1 '^Changes' out | grep -q none
  has '^  drive/clinic/patients/  \[2 folders\]$'

  touch drive/clinic
  run survey drive --by ann --skip patients --skip "$odd" --skip=-drafts --out ann
done

# Someone may still start inside it.
run survey drive/shortcut --by cy --skip patients --skip year --out cy
has '^1 folder listed, 0 refused, 0 skipped\.$'
run list ann cy
has '^file .* cy +4 +drive/clinic/patients/year/smith$'
lacks 'gone|jones'

# The plan keeps Ann out of what she skips, until she goes there herself.
run survey drive --by ann --out again
run survey drive --by ann --skip patients --out again
run report again --max-age 0s
has '^    drive/clinic/patients/year  \[user .*; skipped by ann\]$'
lacks '/drive/clinic/patients'
run survey drive/clinic/patients --by ann --out again
run report again --max-age 0s
has '/drive/clinic/patients/year  \[has listed it before\]$'
lacks 'skipped by'
