// These read the lines of the Changes section, for surveys ten seconds apart.
import ./bulletin
import ./samples { Folder, details, file, folder }
import ./survey { Entry, Kind, Outcome, Survey }

// Only the first `earlier` surveys are earlier. Each line is given without its age.
fn lines_for(surveys: [Survey], earlier: Size = 1) -> List<Text> {
  compared = Comparison.of(copy surveys, samples.at(10 * earlier - 5))
  section = bulletin.render(compared, samples.at(3700)).cut_text("\n\n").0
  section.lines()[1..]
    .filter(line => line != "  none")
    .map(line => line.trim().replace(", 1h ago", ""))
}

// The top changes between each survey and the next.
fn lines(tops: [Folder], earlier: Size = 1) -> List<Text> {
  lines_for(samples.in_turn(List.filled_by(tops.size, at => tops[at].changed_at(at))), earlier)
}

fn with_files(files: [(Text, Entry)]) -> Folder { folder(1, files: copy files) }

fn edited(inode: Int, size: Int) -> Entry {
  Entry { kind: :file, details: details(inode, size, 5) }
}

fn other(kind: Kind) -> Entry { Entry { kind, details: details(7) } }

fn names_only(files: [(Text, Entry)]) -> Folder {
  Folder { ..with_files(files), outcome: :names_only }
}

const clinic = folder(2, files: [("list", file(9))])

test "a file has changed if its size or its modification time has, whatever its inode number" {
  (before, inode) = (with_files([("a", file(9))]), each(8, 9))
  expect lines([before, with_files([("a", file(inode, 15))])])
    == ["changed  drive/a  [10 to 15 bytes; bo]"]
  expect lines([before, with_files([("a", edited(inode, 10))])])
    == ["changed  drive/a  [10 to 10 bytes; bo]"]
  expect lines([before, with_files([("a", file(inode))])]).is_empty()
}

test "a mount that gives coarser times changes nothing" {
  var surveys = samples.in_turn([clinic, clinic])
  at = each(0, 1)
  surveys[at] = each(samples.coarsened(surveys[at]), samples.in_whole_seconds(surveys[at]))
  expect lines_for(surveys).is_empty()
}

test "learning the details of a name, or being refused them, is no change" {
  known = names_only([("a", Entry { kind: each(:file, :unknown) })])
  expect lines([known, with_files([("a", file(9))])]).is_empty()
  expect lines([with_files([("a", file(9))]), known]).is_empty()
}

test "what has gone gives its size then, or its kind, and the look that missed it" {
  before = with_files([("a", file(9, 1500)), ("b", Entry { kind: :file }), ("c", other(:link))])
  expect lines([
    before,
    Folder { ..with_files([("a", edited(9, 1))]), outcome: :unsettled },
    folder(1),
    folder(1),
  ])
    == [
      "gone  drive/a  [1,500 bytes; cy]",
      "gone  drive/b  [unknown size; cy]",
      "gone  drive/c  [link; cy]",
    ]
}

test "what came and went in between has no line" {
  expect lines([folder(1), folder(1, [("clinic", clinic)], [("a", file(8))]), folder(1)]).is_empty()
}

test "a moved folder's contents have lines only for their own changes" {
  before = folder(2, files: [("a", file(7)), ("b", file(8)), ("c", file(9))])
  after = folder(2, files: [("a", file(7)), ("b", file(8, 1))]).changed_at(5)
  expect lines([folder(1, [("funds", before)]), folder(1, [("money", after)])]) == [
    "moved  drive/funds/  [to drive/money/; bo]",
    "changed  drive/money/b  [10 to 1 byte; bo]",
    "gone  drive/money/c  [10 bytes; bo]",
  ]
}

test "a folder that moves twice has one line, and none if it comes back" {
  (a, b, c) = (folder(1, [("a", clinic)]), folder(1, [("b", clinic)]), folder(1, [("c", clinic)]))
  expect lines([a, b, c]) == ["moved  drive/a/  [to drive/c/; cy]"]
  expect lines([a, b, a]).is_empty()
}

test "a folder that's found after it went missing has moved to a piece of its own" {
  var surveys = samples.in_turn([folder(1, [("clinic", clinic)]), folder(1).changed_at(1)])
  surveys.push(samples.survey("cy", 20, clinic, mount: "/ward"))
  expect lines_for(surveys) == ["moved  drive/clinic/  [to ward/; cy]"]
}

test "what's new is added if an earlier listing was complete, and otherwise found" (
  outcome: Outcome,
) {
  word = if outcome is :listed | :names_only { "added" } else { "found" }
  expect lines([folder(1, outcome: outcome), with_files([("a", file(9))])])
    == ["{word}  drive/a  [10 bytes; bo]"]
}

test "a later listing that lacked a new entry doesn't make it added" {
  expect lines([folder(1, outcome: :refused), folder(1), with_files([("a", file(9))])])
    == ["found  drive/a  [10 bytes; cy]"]
}

test "what was only hidden is found, even if its folder has changed since it was first seen" {
  shown = with_files([("a", file(9))])
  expect lines_for(samples.in_turn([folder(1), shown])) == ["found  drive/a  [10 bytes; bo]"]
  expect lines_for(samples.in_turn([folder(1), shown, shown.changed_at(5)]))
    == ["found  drive/a  [10 bytes; cy]"]
}

test "what a later survey saw in an older state of its folder is found" {
  expect lines_for(samples.in_turn([folder(1).changed_at(5), with_files([("a", file(9))])]))
    == ["found  drive/a  [10 bytes; bo]"]
}

test "what had gone by then and is back is added" {
  shown = with_files([("a", file(9))])
  expect lines([shown, folder(1), shown], earlier: 2) == ["added  drive/a  [10 bytes; cy]"]
}

test "another kind replaces an entry, by the first look that showed it to have gone" {
  before = Folder { ..with_files([("a", file(9))]), outcome: each(:listed, :unsettled) }
  after = with_files([("a", other(:link))])
  expect lines([before, each(folder(1), after), after])
    == ["gone  drive/a  [10 bytes; bo]", "added  drive/a  [link; cy]"]
  expect lines([before, with_files([("a", edited(8, 1))]), after, after])
    == ["gone  drive/a  [10 bytes; cy]", "added  drive/a  [link; di]"]
}

test "a start that's replaced by a link is added there, though nobody had listed its parent" {
  expect lines([
    folder(1, [("clinic", clinic)], outcome: :passed),
    folder(1, [("ward", clinic)], [("clinic", other(:link))]),
  ])
    == [
      "found  drive/  [0 files, 0 bytes; bo]",
      "moved  drive/clinic/  [to drive/ward/; bo]",
      "added  drive/clinic  [link; bo]",
    ]
}

test "a folder's line stands for what's in it, and counts each file once" {
  link = linked(9)
  inner = folder(3, files: [
    ("a", link),
    ("b", file(8, 5)),
    ("c", other(:link)),
    ("d", Entry { kind: :file }),
  ])
  full = folder(1, [("photos", folder(2, [("inner", inner)], [("a", link)]))])
  expect lines([folder(1), full]) == ["added  drive/photos/  [3 files, 15 bytes; bo]"]
  expect lines([full, folder(1)]) == ["gone  drive/photos/  [3 files, 15 bytes; bo]"]
  expect lines([full], earlier: 0) == ["found  drive/  [3 files, 15 bytes; ann]"]
}

test "a folder's line doesn't stand for one that was moved into it, or for what's new in that" {
  grown = Folder { ..clinic, files: [("list", file(9)), ("new", file(8, 1))], changed: 5 }
  expect lines([
    folder(1, [("clinic", clinic)]),
    folder(1, [("all", folder(3, [("clinic", grown)]))]),
  ])
    == [
      "added  drive/all/  [0 files, 0 bytes; bo]",
      "added  drive/all/clinic/new  [1 byte; bo]",
      "moved  drive/clinic/  [to drive/all/clinic/; bo]",
    ]
}

test "a folder that's replaced by another comes before it" {
  expect lines([
    folder(1, [("a", clinic)]),
    folder(1, [("a", folder(3, files: [("list", edited(8, 1))]))]),
  ]) == ["gone  drive/a/  [1 file, 10 bytes; bo]", "added  drive/a/  [1 file, 1 byte; bo]"]
}

test "a folder that moved and then went is gone from where it was, with what it held then" {
  grown = Folder { ..clinic, files: [("list", file(9)), ("new", file(8))], changed: 5 }
  expect lines([folder(1, [("clinic", clinic)]), folder(1, [("ward", grown)]), folder(1)])
    == ["gone  drive/clinic/  [1 file, 10 bytes; cy]"]
}

test "two folders that changed places and then went still have a line" {
  swapped = folder(3, [("outer", folder(2).changed_at(5))]).changed_at(5)
  expect lines_for([
    samples.survey("ann", 0, folder(2, [("inner", folder(3))]), mount: "/outer"),
    samples.survey("bo", 10, folder(1, [("inner", swapped)])),
    samples.survey("cy", 20, folder(1).changed_at(9)),
  ]).filter(line => line.starts_with("gone")).size == 1
}

fn linked(inode: Int) -> Entry {
  Entry { kind: :file, details: survey.Details { ..details(inode, 10), links: 2 } }
}

// The file as it is after a move, which sets its change time.
fn renamed(take entry: Entry) -> Entry {
  if edit entry.details is some(seen) { seen.changed = details(0, second: 5).changed }
  entry
}

test "a file that's moved has one line, and one that's also edited has two" {
  before = with_files([("a", file(9))])
  expect lines([before, with_files([("b", renamed(file(9)))])])
    == ["moved  drive/a  [to drive/b; bo]"]
  expect lines([before, with_files([("b", edited(9, 15))])])
    == ["gone  drive/a  [10 bytes; bo]", "added  drive/b  [15 bytes; bo]"]
}

test "whole seconds can't show that a file has moved, unless both sightings show a link" {
  entry = each(file(9), linked(9))
  surveys = [
    samples.survey("ann", 0, with_files([("a", entry)])),
    samples.survey("ann", 10, with_files([("b", entry)]).changed_at(1)),
  ]
  expect lines_for(surveys.map(taken => samples.in_whole_seconds(taken)))
    == if entry == linked(9) {
      ["moved  drive/a  [to drive/b; ann]"]
    } else {
      ["gone  drive/a  [10 bytes; ann]", "added  drive/b  [10 bytes; ann]"]
    }
}

test "a file whose old name hasn't gone has moved only if neither sighting shows a link" {
  (first, second) = (each(file(9), linked(9)), each(file(9), linked(9)))
  after = Folder { ..with_files([("b", renamed(second))]), outcome: :unsettled }
  expect lines([with_files([("a", first)]), after])
    == if first == file(9) and second == file(9) {
      ["moved  drive/a  [to drive/b; bo]"]
    } else {
      ["added  drive/b  [10 bytes; bo]"]
    }
}

test "a second name that a survey finds beside the first is a link, even if the mount shows none" {
  expect lines_for(samples.in_turn([
    folder(1, [("hr", folder(2, outcome: :refused))], [("a", file(9))]),
    folder(1, [("hr", folder(2, files: [("b", file(9))]))], [("a", file(9))]),
  ])) == ["found  drive/hr/b  [10 bytes; bo]"]
}

test "a second name that's only found, with the same change time as before, isn't a move" {
  before = folder(1, [("hr", folder(2, outcome: :refused))], [("a", file(9))])
  (entry, line) = each(
    (file(9), "found  drive/hr/b  [10 bytes; bo]"),
    (renamed(file(9)), "moved  drive/a  [to drive/hr/b; bo]"),
  )
  after = folder(1, [("hr", folder(2, files: [("b", entry)]))], outcome: :passed)
  expect lines([before, after]) == [line]
}

test "a file is moved when its folder has moved and changed, and has no birth time" {
  (funds, shut) = (Folder { inode: 3, files: [("a", file(9))] }, folder(2, outcome: :refused))
  after = folder(2, [("money", funds.changed_at(5))])
  expect lines([
    folder(1, [("funds", funds), ("hr", shut)]),
    folder(1, [("hr", after)], outcome: :passed),
  ])
    == [
      "moved  drive/funds/a  [to drive/hr/money/a; bo]",
      "found  drive/hr/money/  [0 files, 0 bytes; bo]",
    ]
}

test "nothing has moved between pieces that haven't been joined" {
  expect lines_for([
    samples.survey("ann", 0, clinic, mount: "/clinic"),
    samples.survey("bo", 10, Folder { ..clinic, inode: 3, created: 3 }, mount: "/ward"),
  ]) == ["found  ward/  [1 file, 10 bytes; bo]"]
}

test "a start that's reached another way hasn't moved, unless its change time has" {
  (start, count) = each((clinic, 0), (clinic.changed_at(5), 1))
  expect lines([
    folder(1, [("clinic", clinic)], outcome: :passed),
    folder(1, [("ward", start)], outcome: :passed),
  ]).count(line => line == "moved  drive/clinic/  [to drive/ward/; bo]") == count
}

test "several names are paired in order, and the rest have gone or are added" {
  three = with_files([("a", linked(9)), ("b", linked(9)), ("c", linked(9)), ("k", linked(9))])
  two = with_files([("k", linked(9)), ("x", linked(9)), ("y", linked(9))])
  expect lines([three, two]) == [
    "moved  drive/a  [to drive/x; bo]",
    "moved  drive/b  [to drive/y; bo]",
    "gone  drive/c  [10 bytes; bo]",
  ]
  expect lines([two, three]) == [
    "added  drive/c  [10 bytes; bo]",
    "moved  drive/x  [to drive/a; bo]",
    "moved  drive/y  [to drive/b; bo]",
  ]
}

test "a name that has gone is paired before one that's only out of date" {
  shut = folder(2, outcome: :refused).changed_at(5)
  expect lines(
    [
      folder(1, [("a", folder(2, files: [("map", file(9))]))]),
      folder(1, [("a", shut)], [("b", file(9))]),
      folder(1, [("a", shut)], [("c", file(9))]),
    ],
    earlier: 2,
  ) == ["moved  drive/b  [to drive/c; cy]"]
}

test "two files that change names have both moved, though they look alike" {
  expect lines([
    with_files([("a", file(8)), ("b", file(9))]),
    with_files([("a", renamed(file(9))), ("b", renamed(file(8)))]),
  ]) == ["moved  drive/a  [to drive/b; bo]", "moved  drive/b  [to drive/a; bo]"]
}

test "files haven't changed names if only a mount's inode numbers differ" {
  expect lines([
    with_files([("a", file(8)), ("b", file(9))]),
    with_files([("a", file(9)), ("b", file(10))]),
  ]).is_empty()
}

test "a log that's rotated has moved, the new one is added, and the one written over has gone" {
  after = with_files([("log", edited(7, 1)), ("log.1", renamed(file(8, 20)))])
  expect lines([with_files([("log", file(8, 20)), ("log.1", file(9, 30))]), after, after]) == [
    "moved  drive/log  [to drive/log.1; cy]",
    "added  drive/log  [1 byte; cy]",
    "gone  drive/log.1  [30 bytes; bo]",
  ]
}

test "a file that's moved out of a folder that has gone, or into a new one, isn't counted there" {
  (before, after) =
    (folder(2, files: [("a", file(8)), ("b", file(9))]), folder(3, files: [("b", file(9))]))
  expect lines([folder(1, [("old", before)]), folder(1, [("new", after)])]) == [
    "added  drive/new/  [0 files, 0 bytes; bo]",
    "gone  drive/old/  [1 file, 10 bytes; bo]",
    "moved  drive/old/b  [to drive/new/b; bo]",
  ]
}

// Ann and Bo have surveyed one folder, and only Cy's mount shows that their pieces are the same.
fn overlapping(ann: Folder, bo: Folder, cy: Folder) -> List<Survey> {
  [
    samples.survey("ann", 0, Folder { ..ann, inode: 1, created: none }, mount: "/a/drive"),
    samples.survey("bo", 10, Folder { ..bo, inode: 1, created: 1, changed: 5 }, mount: "/b/drive"),
    samples.survey("cy", 20, Folder { ..cy, inode: 1, created: 1, changed: 6 }, mount: "/a/drive"),
  ]
}

test "an entry of two pieces that turn out to be one has one line, by its last details" {
  surveys = overlapping(
    with_files([("a", file(7)), ("b", file(8)), ("c", file(9))]),
    with_files([("a", edited(7, 15)), ("b", edited(8, 15)), ("c", file(9))]),
    with_files([("a", edited(7, 15)), ("b", edited(8, 20))]),
  )
  expect Picture.of(copy surveys[..2]).rows.size == 8
  expect lines_for(surveys, earlier: 2)
    == ["changed  drive/b  [15 to 20 bytes; cy]", "gone  drive/c  [10 bytes; cy]"]
}

test "an entry of two pieces that turn out to be one has one line, even if one had only its name" {
  surveys = overlapping(
    folder(1, [("a", clinic)]),
    names_only([("a", Entry { kind: :folder })]),
    with_files([("a", file(7))]),
  )
  expect lines_for(surveys, earlier: 2)
    == ["gone  drive/a/  [1 file, 10 bytes; cy]", "added  drive/a  [10 bytes; cy]"]
}

test "a folder that turns out to have moved, when its name seemed to be its own, takes its files along" {
  funds = Folder { inode: 2, changed: 2, files: [("ledger", file(9))] }
  shut = samples.refused(3).changed_at(3)
  expect lines(
    [
      folder(1, [("funds", funds)]),
      folder(1, [("funds", shut)]),
      folder(1, [("funds", shut), ("money", funds)]),
    ],
    earlier: 2,
  ) == ["moved  drive/funds/  [to drive/money/; cy]"]
}

test "an old entry also comes before what's in the one that has its path now" {
  before = folder(1, [("a", folder(3)), ("b", clinic)])
  expect lines([before, folder(1, [("a", folder(2).changed_at(5))])]) == [
    "gone  drive/a/  [0 files, 0 bytes; bo]",
    "gone  drive/a/list  [10 bytes; bo]",
    "moved  drive/b/  [to drive/a/; bo]",
  ]
}

test "a folder that was already kept is no change, until listing the new one shows that it has gone" {
  funds = Folder { inode: 2, changed: 2, files: [("ledger", file(9))] }
  (before, shut) =
    (folder(1, [("funds", funds)]), folder(1, [("money", samples.refused(2).changed_at(7))]))
  expect lines([before, shut, shut], earlier: 2).is_empty()
  expect lines([before, shut, folder(1, [("money", funds.changed_at(7))])], earlier: 2) == [
    "gone  drive/funds/  [0 files, 0 bytes; bo]",
    "moved  drive/funds/ledger  [to drive/money/ledger; cy]",
  ]
}

test "what a later survey skipped hasn't changed, and what an earlier one skipped is found" {
  whole = folder(1, [("clinic", clinic)], [("a", file(8))])
  skipping = whole.skipping(["a", "clinic"])
  expect lines([whole, skipping]).is_empty()
  expect lines([skipping, whole])
    == ["found  drive/a  [10 bytes; bo]", "found  drive/clinic/  [1 file, 10 bytes; bo]"]
}

test "a listing that skipped one name still shows what's added or gone beside it" {
  (before, after) = (with_files([("b", file(8))]), with_files([("c", file(9, 5))]))
  expect lines([before.skipping(["a"]), after.skipping(["a"])])
    == ["gone  drive/b  [10 bytes; bo]", "added  drive/c  [5 bytes; bo]"]
}

test "a replacement isn't credited to a look that skipped the name" {
  before = with_files([("a", file(9))])
  expect lines([before, before.skipping(["a"]), with_files([("a", other(:link))])])
    == ["gone  drive/a  [10 bytes; cy]", "added  drive/a  [link; cy]"]
}

test "skipping one name of a file and then the other isn't a move, though no link shows" {
  linked = with_files([("a", file(9)), ("b", file(9))])
  expect lines([linked.skipping(["b"]), linked.skipping(["a"])])
    == ["found  drive/b  [10 bytes; bo]"]
}
