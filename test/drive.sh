#!/bin/sh
# Runs the built program, $PROGRAM, on a real tree with real refusals.
. "$(dirname "$0")/common.sh"
need_refusals

survey() { $limited "$PROGRAM" survey "$2" --by "$1" --out "$1.survey" > out; }
state() { find drive -printf '%p %i %s %m %T@ %C@\n' | sort; }

mkdir -p drive/clinic/stock drive/camps/north drive/funds drive/staff/drivers
printf 12345 > drive/clinic/patients
printf 123 > drive/clinic/stock/insulin
printf 1234567 > drive/camps/north/beds
printf 1 > drive/funds/ledger
printf 12 > drive/staff/drivers/rota
ln drive/camps/north/beds drive/camps/beds
ln -s / drive/camps/everything
mkfifo drive/camps/pipe
: > "drive/camps/$(printf 'bad\377\033[2J\nname')"

# Surveying changes nothing.
state > before
survey ann drive/clinic
state | diff before -

# Bo can't open the clinic, can read only the names in funds, and can only pass through staff.
chmod 000 drive/clinic
chmod 400 drive/funds
chmod 100 drive/staff
survey bo drive
has '^3 folders listed, 3 refused'
ln -s drive/staff/drivers shortcut
survey cy shortcut

run list ann.survey bo.survey cy.survey
has '^file .* ann +3 +drive/clinic/stock/insulin$'
has '^file .* bo +\? +drive/funds/ledger$'
has '^file .* cy +2 +drive/staff/drivers/rota$'
has 'drive/camps/north/beds +\[same file as drive/camps/beds\]'
has '^link .* drive/camps/everything$'
has '^special .* drive/camps/pipe$'
has 'bad.*\[2J.*name$'
lacks "$(printf '\033')"

run report ann.survey bo.survey cy.survey
has '8 folders, 6 files, 17 bytes'
has 'drive/funds: only the names in it are known; refused bo'
has 'drive/staff: never listed; refused bo'
lacks 'drive/clinic: (never|changed)|pieces|can probably cover'

# The clinic is renamed while it's still shut, and a camp is removed.
mv drive/clinic drive/hospital
rm -r drive/camps/north
chmod 700 drive/staff
survey di drive
run list ./*.survey
has '^file .* ann +5 +drive/hospital/patients$'
has '^gone .* drive/camps/north/beds +\[missing for di'
run report ./*.survey
has '7 folders, 6 files, 17 bytes'
lacks 'drive/staff: never'
grep -A1 '^Contradictions' out | grep -q none

# It's renamed again, and gains a file before anyone is refused at its new name.
mv drive/hospital drive/ward
chmod 700 drive/ward
printf 1 > drive/ward/visitors
chmod 000 drive/ward
survey ed drive
run list ./*.survey
has '^file .* ann +5 +drive/ward/patients$'
run report ./*.survey
has 'drive/ward: changed since it was listed by ann'

run combine ann.survey bo.survey cy.survey di.survey --out first
run combine di.survey bo.survey --out second
run combine cy.survey di.survey ann.survey --out second
cmp first second

head -c 200 first > cut
if "$PROGRAM" report cut 2> out; then exit 1; fi
has 'damaged or cut short'

# An output that isn't a file is turned down at once. The exit code for a hang is 124.
for command in "survey drive --by ann" "combine ann.survey"; do
  for output in /dev/stdout /dev/null drive/camps/pipe drive/camps; do
    { timeout 10 "$PROGRAM" $command --out $output 2>&1 || echo "exit $?"; } | cat > out
    has '^exit 1$'
  done
done
