# Reviews

## 2027-01-09, after `--skip`
Three bugs were found. The program wasn't changed.

Tried on a real disk with real refusals: odd names, times and sizes, 3,000 levels, cut and joined
files, links and pipes for `--out`, 20 runs at once, a file of 14 surveys (2.2 GB unzipped), 400
surveys, and 40,000 folders renamed and shut. About 11,000 random histories, with moves, links,
refusals and skips, were compared with the disk. Nothing panicked or was slow, no saved survey was
lost, and those histories showed no fault where every survey had birth times.

No other kind of mount was at hand, so bugs 1 and 2 rewrite Bo's survey as such a mount would give
it. Bo has to be subject to permissions (test/shut.sh shows how, for root), and Ann mustn't be shut
out. Leave over a second between the steps.

    rewrite() { zcat bo.s | sed -E 's/,"created":[0-9]+//g' | sed -E "$1" | gzip > t && mv t bo.s; }
    whole_seconds='s/("(modified|changed)":"[0-9]+)[0-9]{9}"/\1000000000"/g'
    made_up_inodes='s/"inode":/"inode":77/g'

### Bug 1: after a folder is restored from a copy, a refused survey erases what was seen in it
Ann's mount gives birth times. Bo's gives none, and whole seconds, with real or made-up inode numbers.

    mkdir -p drive/clinic/private/2026; echo 1 > drive/clinic/a; echo old > drive/clinic/private/2026/old
    onepicture survey drive --by ann --out ann.s
    cp -a drive/clinic copy; rm -r drive/clinic; mv copy drive/clinic
    rm drive/clinic/private/2026/old; echo new > drive/clinic/private/2026/new
    onepicture survey drive --by ann --out ann.s
    chmod 000 drive/clinic/private; since=$(date -u +%FT%T.%6NZ)
    onepicture survey drive --by bo --out bo.s; rewrite "$whole_seconds"
    onepicture list ann.s bo.s; onepicture changes ann.s bo.s --since "$since"

- Right: `new` is there, `old` is gone, and nothing has changed. Bo was only refused (SPEC.md, and
  rules 1 and 9), and NOTES.md takes his folder for the last one that had its name.
- Got: `new` is `gone [missing for bo]`, and the deleted `old` is back as a file. `changes` says
  `gone drive/clinic/` and `added drive/clinic/`. The report has no contradiction and no blind spot.

### Bug 2: a folder that was once renamed counts twice when it's seen with made-up inode numbers
Ann sees both sides of the rename. Bo comes later, from a mount with fine times, made-up inode
numbers and no birth times.

    mkdir -p drive/funds drive/camp; echo 123456789 > drive/funds/ledger; echo 1 > drive/camp/a
    onepicture survey drive --by ann --out ann.s
    mv drive/funds drive/money
    onepicture survey drive --by ann --out ann.s
    since=$(date -u +%FT%T.%6NZ); echo 123456789 >> drive/money/ledger
    onepicture survey drive --by bo --out bo.s; rewrite "$made_up_inodes"
    onepicture list ann.s bo.s; onepicture changes ann.s bo.s --since "$since"

- Right: 3 folders, 2 files, 22 bytes, and `changed drive/money/ledger`, as it is without Ann's first
  survey. Overlapping sightings count once (SPEC.md and rule 4), and NOTES.md says that on such a
  mount a folder is the one that was last seen under its name.
- Got: 4 folders, 3 files, 32 bytes. `list` has `drive/money/` and its ledger twice, and `changes`
  says `added drive/money/`. The report has a contradiction in which both "saw a folder".
- With no edit, and Bo just refused at `money`, it's still listed twice and `added`, on a drive that
  hasn't changed (rule 9). It's also a blind spot, "never listed", although Ann has just listed it.

### Bug 3: two surveys that start together with one `--out` file often turn one away

    mkdir d; onepicture survey d --by a --out all.s & onepicture survey d --by b --out all.s; wait

- Right: both are added. README.md says that `survey` adds to the file, and runs of `combine` wait
  their turn.
- Got: in 24 of 50 tries, one exited 1 with `"all.s": it's busy`. Of 20 at once, 14 did. Where it was
  traced, that came before the walk, so nothing saved is lost, but that survey isn't taken.

### Gaps for the owner to decide
Each was tried, and is at least partly named in README.md or NOTES.md.
- A folder that's moved into one that refuses the next surveyor is `gone`, with all that was in it,
  even with birth times. So is one that's renamed in a folder where only names can be read.
- So is what's moved into a skipped folder, and a skipped folder that's moved and keeps its name
  (`mv clinic/patients shelter/`, then `--skip patients`). README.md's limits don't quite give that
  second case. There's no blind spot, and nothing under "Not checked again".
- `--skip patients` into an `--out` file that has an earlier survey leaves the patients' names in
  it, and the run gives no warning. A hard link outside the skipped folder gives a name away too.
- With `--max-age`, the plan tells Ann to "Survey from" the very folder that she skips, which would
  record its names.
- A skipped file that has been edited gets no line in `changes`, and none in "Not checked again".
- A hard-linked file that's edited counts twice, with no contradiction, until both folders are listed.
- Without birth times, every folder that's renamed, changed and shut counts twice, and all of them
  "may now be" the same first one.
- If the starting folder is restored from a copy, or one above it is renamed, the picture grows
  upward. The plan then asks for a survey of the folder above the drive, which may be private.

## 2027-01-09, a second review of the same code
Four more bugs were found, numbered on from those above. The program wasn't changed.

Tried: real mounts inside one another (devtmpfs and tmpfs), a real one with no birth times (sysfs),
odd `--since`, `--max-age` and `--by` values, 60 people on 22,000 folders, read errors in a walk, and
a full disk, a failed sync or rename, and a kill during a save. No saved survey was lost, and no read
error erased anything. About 58,000 random histories on a real disk were recorded by a script, with
wrong clocks, hidden entries, changes during a walk and other kinds of mount. None gave a panic or a
hang. The bugs were then repeated with the program's own surveys. Bugs 4 and 6 use `rewrite` and its
patterns from above. Real network mounts, ACLs and several real users are still untried.

### Bug 4: after a folder is moved to the top of the drive, the drive appears inside itself
The drive, `$d`, is the top of a mount, such as an empty tmpfs. Bo's mount makes up inode numbers.
It's the same if he has real ones, whole seconds and another host name.

    mkdir -p $d/teams/camp $d/funds; echo 123456789 > $d/funds/ledger
    for f in readme teams/rota teams/camp/{a,b,c}; do echo 1 > $d/$f; done
    onepicture survey $d --by ann --out ann.s; sleep 2
    mv $d/teams/camp $d/camp; since=$(date -u +%FT%T.%6NZ)
    onepicture survey $d --by bo --out bo.s; rewrite "$made_up_inodes"
    onepicture list ann.s bo.s; onepicture changes ann.s bo.s --since "$since"

- Right: 4 folders, 6 files, 20 bytes, as each survey says alone, and only `camp` differs.
  Overlapping sightings count once (SPEC.md and rule 4). Such a mount needn't show the move, but
  nothing else was touched.
- Got: 6 folders, 8 files, 32 bytes. All of Bo's drive is put under `teams/`, so `funds/ledger` and
  `readme` count twice. `teams/rota` is `gone`, although Bo saw it there. `changes` says that
  `teams/funds/`, `teams/readme` and `teams/teams/` were added, and none of them ever existed. The
  report has no contradiction, blind spot or second piece. It clears if Ann surveys again.

### Bug 5: a folder that's thrown away during a walk stays in the totals, and no survey clears it
Nothing is rewritten. strace only holds Ann up in `old/a`, as a large folder would.

    mkdir -p top/drive/old/{a,b} top/trash; echo 123456789 > top/drive/old/b/ledger
    strace -f -o /dev/null -e inject=getdents64:delay_exit=2000000:when=7 \
      onepicture survey top/drive --by ann --out ann.s & sleep 1
    mv top/drive/old top/trash; onepicture survey top/drive --by bo --out bo.s; wait
    rm -r top/trash/old; onepicture survey top --by cy --out cy.s
    onepicture list *.s; onepicture report *.s --max-age 0s

- Right: 3 folders and no files. Cy listed everything, the trash too, after all sightings had ended,
  and a later complete listing can establish that an entry is gone (SPEC.md). NOTES.md allows a
  piece for a folder that's surveyed after it went missing, but here nothing can ever end it.
- Got: 5 folders, 1 file, 10 bytes, with `a/` and `b/` as pieces. The report says "Survey a folder
  that's above them all", which Cy has just done. With `--max-age`, the plan tells Ann to survey from
  `old/a` and `old/b`, which don't exist, so she can close no gap there (rule 6).
- A wrong clock does it with no overlap. Ann finishes, `old` is deleted, and Bo surveys with a clock
  that's slow enough to date his listing of `drive` between her visits to `drive` and `old`. Later
  full surveys with right clocks still leave `old/` and its file in the totals.

### Bug 6: a folder that was made again and renamed is listed twice, with a deleted file in it
Bo's mount has real inode numbers and fine times, and only lacks birth times, so this isn't bug 2.
The second `draft` has to get the first one's inode number, as it did on ext4.

    mkdir -p drive/draft; onepicture survey drive --by ann --out ann.s; sleep 1
    rmdir drive/draft; mkdir drive/draft; echo 123456789 > drive/draft/ledger
    onepicture survey drive --by bo --out bo.s; sleep 1
    mv drive/draft drive/final; onepicture survey drive --by bo --out bo.s; rewrite ''; sleep 1
    since=$(date -u +%FT%T.%6NZ); rm drive/final/ledger; echo 1234 > drive/final/summary
    onepicture survey drive --by ann --out ann.s
    onepicture list ann.s bo.s; onepicture changes ann.s bo.s --since "$since"

- Right: 2 folders, 1 file, 5 bytes, with `ledger` gone and `summary` added. Ann has just listed
  `final` in full, with the same path and inode number as Bo (SPEC.md, and rules 4 and 10).
- Got: 3 folders, 2 files, 15 bytes. `drive/final/` is there twice, and one still has `ledger`.
  `changes` calls `final/` both `added` and "Not checked again", and misses the deletion. There's no
  contradiction or blind spot, and another full survey by Ann changes nothing.

### Bug 7: `report` takes minutes on a long run of small surveys
This is an hourly survey, for 90 days, of an inbox whose 40 files come and go.

    mkdir -p drive/inbox
    for i in $(seq 2160); do
      rm -f drive/inbox/*; touch drive/inbox/$i-{1..40}; onepicture survey drive --by ann --out $i.s
    done
    onepicture report *.s

- Right: seconds. It's 86,400 entries in all, or 1.2 MB once combined. README.md reports on twenty
  times as many in 3 s, and `list` takes 11 s on these files.
- Got: 178 s, for a report with no contradiction or blind spot. Half as many surveys take 25 s.

### More gaps for the owner to decide
Each was tried.
- A snapshot folder inside the drive, which keeps inode numbers and birth times, can take a live
  folder's place. Ann surveys `clinic`, a file is added, and Bo surveys the whole drive. `changes`
  then says that `clinic/` moved into `.snapshot/`, and puts the new file there. The report does give
  a contradiction. README.md warns of combining snapshots, but not of just surveying above one. This
  was simulated by editing Bo's survey.
- A folder that a server hides from Bo is `gone`, with no warning, once anyone adds a file beside it.
  README.md names this. On a server that hides whatever it would refuse, it undoes rule 1. This was
  simulated too.
- With a slow clock, a moved folder is shown at its old place, and its new one as `moved`.
- A deleted file and an unrelated new one show as one `moved` file, if the inode number is reused
  and they have the same size and date, as files from one archive may.
- A link that's pointed somewhere else gets no line in `changes`, even if its size differs.
- If `survey` can't print its summary, as to a full disk, it saves and then exits 101. README.md
  gives only 0, 1 and 2, and `report` exits 1 there.
