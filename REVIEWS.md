# Reviews

## 2027-01-09, after `--skip`
Three bugs were found. The program wasn't changed.

Tried on a real disk with real refusals: odd names, times and sizes, 3,000 levels, cut and joined
files, links and pipes for `--out`, 20 runs at once, a file of 14 surveys (2.2 GB unzipped), 400
surveys, and 40,000 folders renamed and shut. About 11,000 random histories, with moves, links,
refusals and skips, were compared with the disk. Nothing panicked or was slow, no saved survey was
lost, and those histories showed no fault where every survey had birth times.

No other kind of mount was at hand, so bugs 1 and 2 rewrite Bo's survey as such a mount would give
it. Bo has to be subject to permissions (test/shut.sh shows how, for root), and Ann mustn't be shut
out. Leave over a second between the steps.

    rewrite() { zcat bo.s | sed -E 's/,"created":[0-9]+//g' | sed -E "$1" | gzip > t && mv t bo.s; }
    whole_seconds='s/("(modified|changed)":"[0-9]+)[0-9]{9}"/\1000000000"/g'
    made_up_inodes='s/"inode":/"inode":77/g'

### Bug 1: after a folder is restored from a copy, a refused survey erases what was seen in it
Ann's mount gives birth times. Bo's gives none, and whole seconds, with real or made-up inode numbers.

    mkdir -p drive/clinic/private/2026; echo 1 > drive/clinic/a; echo old > drive/clinic/private/2026/old
    onepicture survey drive --by ann --out ann.s
    cp -a drive/clinic copy; rm -r drive/clinic; mv copy drive/clinic
    rm drive/clinic/private/2026/old; echo new > drive/clinic/private/2026/new
    onepicture survey drive --by ann --out ann.s
    chmod 000 drive/clinic/private; since=$(date -u +%FT%T.%6NZ)
    onepicture survey drive --by bo --out bo.s; rewrite "$whole_seconds"
    onepicture list ann.s bo.s; onepicture changes ann.s bo.s --since "$since"

- Right: `new` is there, `old` is gone, and nothing has changed. Bo was only refused (SPEC.md, and
  rules 1 and 9), and NOTES.md takes his folder for the last one that had its name.
- Got: `new` is `gone [missing for bo]`, and the deleted `old` is back as a file. `changes` says
  `gone drive/clinic/` and `added drive/clinic/`. The report has no contradiction and no blind spot.

### Bug 2: a folder that was once renamed counts twice when it's seen with made-up inode numbers
Ann sees both sides of the rename. Bo comes later, from a mount with fine times, made-up inode
numbers and no birth times.

    mkdir -p drive/funds drive/camp; echo 123456789 > drive/funds/ledger; echo 1 > drive/camp/a
    onepicture survey drive --by ann --out ann.s
    mv drive/funds drive/money
    onepicture survey drive --by ann --out ann.s
    since=$(date -u +%FT%T.%6NZ); echo 123456789 >> drive/money/ledger
    onepicture survey drive --by bo --out bo.s; rewrite "$made_up_inodes"
    onepicture list ann.s bo.s; onepicture changes ann.s bo.s --since "$since"

- Right: 3 folders, 2 files, 22 bytes, and `changed drive/money/ledger`, as it is without Ann's first
  survey. Overlapping sightings count once (SPEC.md and rule 4), and NOTES.md says that on such a
  mount a folder is the one that was last seen under its name.
- Got: 4 folders, 3 files, 32 bytes. `list` has `drive/money/` and its ledger twice, and `changes`
  says `added drive/money/`. The report has a contradiction in which both "saw a folder".
- With no edit, and Bo just refused at `money`, it's still listed twice and `added`, on a drive that
  hasn't changed (rule 9). It's also a blind spot, "never listed", although Ann has just listed it.

### Bug 3: two surveys that start together with one `--out` file often turn one away

    mkdir d; onepicture survey d --by a --out all.s & onepicture survey d --by b --out all.s; wait

- Right: both are added. README.md says that `survey` adds to the file, and runs of `combine` wait
  their turn.
- Got: in 24 of 50 tries, one exited 1 with `"all.s": it's busy`. Of 20 at once, 14 did. Where it was
  traced, that came before the walk, so nothing saved is lost, but that survey isn't taken.

### Gaps for the owner to decide
Each was tried, and is at least partly named in README.md or NOTES.md.
- A folder that's moved into one that refuses the next surveyor is `gone`, with all that was in it,
  even with birth times. So is one that's renamed in a folder where only names can be read.
- So is what's moved into a skipped folder, and a skipped folder that's moved and keeps its name
  (`mv clinic/patients shelter/`, then `--skip patients`). README.md's limits don't quite give that
  second case. There's no blind spot, and nothing under "Not checked again".
- `--skip patients` into an `--out` file that has an earlier survey leaves the patients' names in
  it, and the run gives no warning. A hard link outside the skipped folder gives a name away too.
- With `--max-age`, the plan tells Ann to "Survey from" the very folder that she skips, which would
  record its names.
- A skipped file that has been edited gets no line in `changes`, and none in "Not checked again".
- A hard-linked file that's edited counts twice, with no contradiction, until both folders are listed.
- Without birth times, every folder that's renamed, changed and shut counts twice, and all of them
  "may now be" the same first one.
- If the starting folder is restored from a copy, or one above it is renamed, the picture grows
  upward. The plan then asks for a survey of the folder above the drive, which may be private.
