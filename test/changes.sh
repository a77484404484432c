#!/bin/sh
# Runs the built program, $PROGRAM, on real trees that Ann surveys before some time and Bo after it.
# The saved surveys are edited to stand for other mounts and servers.
. "$(dirname "$0")/common.sh"
need_refusals
need_birth_times

begin() { mkdir "$top/$1" && cd "$top/$1"; }
put() { mkdir -p "drive/$(dirname "$1")" && head -c "$2" /dev/zero > "drive/$1"; }
survey() { $limited "$PROGRAM" survey "$2" --by "$1" --out "$1" > /dev/null; }

# The pauses give the next change a time of its own.
ann() { survey ann "$1" && sleep 0.02 && since=$(date -u +%FT%T.%6NZ) && sleep 0.02; }

prints() {
  cat > expected
  for order in "ann bo" "bo ann bo"; do
    "$PROGRAM" changes $order --since "$since" > out
    sed -E 's/[0-9]+[sm] ago/AGE/' out | diff expected -
  done
}

begin everything
put readme 10; put inbox/map 100; put funds/ledger 200; put old/a 20; put old/b 30
mkdir drive/clinic
ann drive
put readme 15
mv drive/inbox/map drive/clinic
mv drive/funds drive/money
put money/new 5; put photos/p1 1; put photos/p2 2
rm -r drive/old
survey bo drive
prints <<END
Changes
  moved  drive/funds/  [to drive/money/; bo, AGE]
  moved  drive/inbox/map  [to drive/clinic/map; bo, AGE]
  added  drive/money/new  [5 bytes; bo, AGE]
  gone  drive/old/  [2 files, 50 bytes; bo, AGE]
  added  drive/photos/  [2 files, 3 bytes; bo, AGE]
  changed  drive/readme  [10 to 15 bytes; bo, AGE]

Not checked again
  none

Totals
  Then: 5 folders, 5 files, 360 bytes
  Now: 5 folders, 6 files, 323 bytes
END
since=24h
prints <<END
Changes
  found  drive/  [6 files, 323 bytes; bo, AGE]

Not checked again
  none

Totals
  Then: 0 folders, 0 files, 0 bytes
  Now: 5 folders, 6 files, 323 bytes
END

begin access
put readme 10; put funds/ledger 100; put funds/2026/jan 20; put hr/pay 50
chmod 000 drive/hr
ann drive
chmod 755 drive/hr
chmod 000 drive/funds
survey bo drive
prints <<END
Changes
  found  drive/hr/pay  [50 bytes; bo, AGE]

Not checked again
  drive/funds/  [2 folders]

Totals
  Then: 4 folders, 3 files, 130 bytes
  Now: 4 folders, 4 files, 180 bytes
END
edit ann 's/,"readme":\{([^{}]|\{([^{}]|\{[^{}]*\})*\})*\}//'
prints <<END
Changes
  found  drive/hr/pay  [50 bytes; bo, AGE]
  found  drive/readme  [10 bytes; bo, AGE]

Not checked again
  drive/funds/  [2 folders]

Totals
  Then: 4 folders, 2 files, 120 bytes
  Now: 4 folders, 4 files, 180 bytes
END

begin start
put readme 10; put clinic/list 20; put inbox/map 100
ann drive/clinic
survey bo drive
prints <<END
Changes
  found  drive/  [2 files, 110 bytes; bo, AGE]

Not checked again
  none

Totals
  Then: 1 folder, 1 file, 20 bytes
  Now: 3 folders, 3 files, 130 bytes
END

for command in mv ln; do
  begin $command
  put readme 10; put clinic/list 20; put inbox/map 100
  ann drive
  $command drive/inbox/map drive/clinic
  survey bo drive/clinic
  line="moved  drive/inbox/map  [to drive/clinic/map; bo, AGE]"
  [ $command = mv ] || line="added  drive/clinic/map  [100 bytes; bo, AGE]"
  prints <<END
Changes
  $line

Not checked again
  drive/  [2 folders]

Totals
  Then: 3 folders, 3 files, 130 bytes
  Now: 3 folders, 3 files, 130 bytes
END
done

begin kept
put readme 10; put funds/ledger 100
ann drive
mv drive/funds drive/money
put money/new 5
chmod 000 drive/money
survey bo drive
for who in ann bo; do edit $who 's/"created":"?[0-9]+"?,//g'; done
prints <<END
Changes
  moved  drive/funds/  [may now be drive/money; bo, AGE]
  added  drive/money/  [0 files, 0 bytes; bo, AGE]

Not checked again
  drive/money/  [1 folder]

Totals
  Then: 2 folders, 2 files, 110 bytes
  Now: 3 folders, 2 files, 110 bytes
END
