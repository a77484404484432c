#!/bin/sh
# Runs the built program, $PROGRAM, on a real tree in which one folder is restored from a copy and
# another is renamed. Bo's survey is edited to stand for mounts that give no birth times.
. "$(dirname "$0")/common.sh"
need_refusals

# The pause gives the next change a second of its own.
survey() { $limited "$PROGRAM" survey drive --by "$1" --out "$1" > out && sleep 1.1; }

mkdir -p drive/clinic/private/2026 drive/funds
printf 12 > drive/clinic/a
printf 123 > drive/clinic/private/2026/old
printf 1234567890 > drive/funds/ledger
survey ann

cp -a drive/clinic copy && rm -r drive/clinic && mv copy drive/clinic
rm drive/clinic/private/2026/old
printf 1234 > drive/clinic/private/2026/new
mv drive/funds drive/money
survey ann

since=$(date -u +%FT%T.%6NZ)
printf 1234567890 >> drive/money/ledger
chmod 000 drive/clinic/private
survey bo

whole_seconds='s/("(modified|changed)":"[0-9]+)[0-9]{9}"/\1000000000"/g'
made_up_inodes='s/"inode":/"inode":77/g'
for mount in "$whole_seconds" "$made_up_inodes" "$whole_seconds; $made_up_inodes"; do
  echo "Bo's survey is edited by $mount"
  cp bo mounted
  edit mounted "s/,\"created\":[0-9]+//g; $mount"
  run changes ann mounted --since "$since"
  has '^  changed  drive/money/ledger  \[10 to 20 bytes; bo'
  has '^  Now: 5 folders, 3 files, 26 bytes$'
  [ "$(grep -c '; bo, ' out)" = 1 ]
done
