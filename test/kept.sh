#!/bin/sh
# Runs the built program, $PROGRAM, on a real tree whose files are still there when a survey misses
# them. The saved surveys are edited to stand for other mounts and servers.
. "$(dirname "$0")/common.sh"
need_refusals

# The pause gives the next change a time of its own.
survey() {
  $limited "$PROGRAM" survey "$2" --by "$1" --out "$1" > out
  edit "$1" 's/"created":"?[0-9]+"?,//g'
  sleep 0.02
}

mkdir -p drive/funds drive/inbox drive/clinic
head -c 100 /dev/zero > drive/funds/ledger
head -c 20 /dev/zero > drive/inbox/map
head -c 3 /dev/zero > drive/payroll
touch -d 2020-01-01 drive/inbox/map
survey ann drive

# A server hides the payroll.
survey bo drive
edit bo 's/,"payroll":\{([^{}]|\{([^{}]|\{[^{}]*\})*\})*\}//'
run report ann bo
has '4 folders, 3 files, 123 bytes'
has 'drive/payroll: the drive recorded no change'

# An unzipped file is moved, and only its new folder is listed.
mv drive/inbox/map drive/clinic
survey cy drive/clinic
run report ann bo cy
has '4 folders, 3 files, 123 bytes'
has 'drive/inbox/map: also seen at drive/clinic/map, so it has probably moved'

# A folder is renamed, gains a file and is shut.
mv drive/funds drive/money
head -c 5 /dev/zero > drive/money/new
chmod 000 drive/money
survey di drive
for order in "ann bo cy di" "di cy bo ann" "cy ann di bo ann"; do
  run report $order
  has '^  funds/ may now be drive/money$'
  has '5 folders, 3 files, 123 bytes'
  run list $order
  has '^moved .* drive/funds/ +\[may now be drive/money\]$'
  has '^file .* bo +100 +funds/ledger$'
done

chmod 700 drive/money
survey ed drive/money
run report ann bo cy di ed
has '4 folders, 4 files, 128 bytes'
