import ./samples { file, folder, refused }
import ./survey { Entry }

// Each row's path and who saw it, and what has become of it. The top changes between surveys.
fn rows(tops: [samples.Folder]) -> List<Text> {
  var surveys = samples.in_turn(tops)
  for at in 0..surveys.size { surveys[at].visits[0].details.changed.seconds += 10 * at }
  picture = Picture.of(surveys)
  picture.rows.map(row => {
    var line = "{row.path} {picture.name_of(row.seen)}"
    if row.missed() is some(gone) { line.add(", gone says {picture.name_of(gone)}") }
    if row.folder_elsewhere() is some(moved) { line.add(", now {picture.path_of(moved) else "?"}") }
    line
  })
}

fn with_map(inode: Int) -> samples.Folder { folder(inode, files: [("map", file(9))]) }

test "a refusal leaves what someone else saw, even under a new name" {
  name = each("north", "renamed")
  found = rows([folder(1, [("north", with_map(2))]), folder(1, [(Text(name), refused(2))])])
  expect found.has("drive/{name} bo") and found.has("drive/{name}/map ann")
}

test "a refusal leaves what was seen, on a mount with birth times that renumbers all but its top" {
  north = samples.Folder { ..folder(2, [("camp", refused(13))]), inode: 12 }
  found = rows([
    folder(1, [("north", folder(2, [("camp", with_map(3))]))]),
    folder(1, [("north", north)]),
  ])
  expect found == ["drive bo", "drive/north bo", "drive/north/camp bo", "drive/north/camp/map ann"]
}

test "a refusal leaves what was seen without birth times, under an older folder's name and number" {
  unborn = samples.Folder { ..with_map(2), created: none, changed: 8 }
  shut = samples.Folder { ..refused(2), created: 7, changed: 9 }
  found = rows([folder(2), unborn, shut].map(north => folder(1, [("north", north)])))
  expect found.has("drive/north/map bo")
}

test "what was in a removed folder is gone with it" {
  expect rows([folder(1, [("north", with_map(2))]), folder(1)])
    == ["drive bo", "drive/north ann, gone says bo", "drive/north/map ann, gone says bo"]
}

test "a folder that was replaced is gone, and the new one has its name" {
  replaced = each(folder(1, [("north", folder(3))]), folder(1, files: [("north", file(3))]))
  expect rows([folder(1, [("north", with_map(2))]), replaced])[1..]
    == ["drive/north bo", "drive/north ann, gone says bo", "drive/north/map ann, gone says bo"]
}

test "a replaced folder is gone by the look that shows it, and not by an earlier one" {
  unsure = each(
    folder(1, outcome: each(:refused, :failed, :unsettled, :passed)),
    folder(1, files: [("north", Entry { kind: each(:unknown, :folder) })], outcome: :names_only),
    folder(1, [("north", refused(2))]),
  )
  found = rows([folder(1, [("north", with_map(2))]), unsure, folder(1, [("north", folder(3))])])
  expect found.last() == "drive/north/map ann, gone says cy"
}

test "a replaced folder is gone by the listing that first lacked its name" {
  emptied = folder(1, outcome: each(:listed, :names_only))
  found = rows([folder(1, [("north", with_map(2))]), emptied, folder(1, [("north", folder(3))])])
  expect found.last() == "drive/north/map ann, gone says bo"
}

test "a folder isn't gone by a look at an older state, whatever that found under the name" {
  older = each(folder(1, [("north", folder(3))]), folder(1, files: [("north", file(3))]))
  expect rows([folder(1, [("north", with_map(2))]).changed_at(99), older]).last()
    == "drive/north/map ann"
}

test "a replaced folder isn't gone by a listing that only hid its name" {
  name_only = folder(1, files: [("north", Entry { kind: :folder })], outcome: :names_only)
  found = rows([
    folder(1, [("north", with_map(2))]),
    name_only.changed_at(20),
    folder(1),
    folder(1, [("north", folder(3))]).changed_at(20),
  ])
  expect found.last() == "drive/north/map ann, gone says di"
}

test "two folders that were seen under one name at the same time both stay" {
  ann = samples.survey("ann", 0, folder(1, [("north", with_map(2))]))
  bo = samples.survey("bo", each(0, 1), folder(1, [("north", folder(3))]))
  cy = samples.survey("cy", 10, refused(1))
  picture = Picture.of([ann, bo, cy])
  expect picture.rows.size == 4 and picture.rows.all(row => row.is_present())
}

test "a folder is where it was last seen" {
  before = folder(1, [("a", folder(2, [("x", with_map(4))])), ("b", refused(3))])
  after = folder(1, [("a", refused(2)), ("b", folder(3, [("x", refused(4))]))])
  expect rows([before, after])[1..] == [
    "drive/a bo",
    "drive/a/x ann, now drive/b/x",
    "drive/b bo",
    "drive/b/x bo",
    "drive/b/x/map ann",
  ]
}

// Ann's look at a/x is the last to end, and Bo finds it in b at this second.
fn path_after_race(second: Int, last: samples.Folder) -> Text? {
  x: List<(Text, samples.Folder)> = [("x", with_map(4))]
  ann = samples.survey("ann", 10, folder(1, [("a", folder(2, x)), ("b", refused(3))]))
  bo = samples.survey("bo", second, folder(1, [("a", refused(2)), ("b", folder(3, x))]))
  picture = Picture.of([bo, ann, samples.survey("cy", 20, last)])
  picture.rows.first_where(row => row.kind is :file and row.is_present()).map(row => copy row.path)
}

test "a folder that was seen in two places at once, and has gone from one, is in the other" {
  last = each(
    folder(1, [("a", folder(2).changed_at(5)), ("b", refused(3))]),
    folder(1, [("b", refused(3))]).changed_at(5),
  )
  expect path_after_race(9, last) == "drive/b/x/map"
  expect path_after_race(8, last) is none
  expect path_after_race(9, folder(1).changed_at(5)) is none
}

test "a name that's seen again isn't taken for the folder that has left it" {
  before = folder(1, [("a", folder(2)), ("x", folder(3))])
  moved = folder(1, [("a", folder(2, [("x", folder(3))]))], outcome: :passed)
  names: List<(Text, Entry)> = [("a", Entry { kind: :unknown }), ("x", Entry { kind: :unknown })]
  unchanged = folder(1, files: names, outcome: :names_only)
  changed = samples.Folder { ..unchanged, changed: 5 }
  expect rows([before, moved, changed])[3..] == ["drive/x cy", "drive/x ann, now drive/a/x"]
  expect rows([before, changed, moved])[3..] == ["drive/x bo", "drive/x ann, now drive/a/x"]
  expect rows([before, unchanged, moved])[3..] == ["drive/x ann, now drive/a/x"]
}

test "two folders that changed places aren't inside each other" {
  before = folder(1, [("a", folder(2, [("b", folder(3))]))])
  after = folder(1, [("b", folder(3, [("a", refused(2))]))])
  expect rows([before, after])[1..] == [
    "drive/a ann, gone says bo, now drive/b/a",
    "drive/b bo",
    "drive/b/a bo",
    "drive/b/a/b ann, now drive/b",
  ]
}

test "a folder that's surveyed after it went missing is a piece of its own" {
  whole = folder(1, [("north", with_map(2))])
  expect rows([whole, folder(1), with_map(2)]) == [
    "drive bo",
    "drive/north ann, gone says bo, now drive (2)",
    "drive (2) cy",
    "drive (2)/map cy",
  ]
  expect rows([whole, with_map(2), folder(1)])[2] == "drive/north/map bo, gone says cy"
}

test "a failure to open a missing folder doesn't bring it back" {
  failure = samples.Folder { inode: 2, outcome: :failed }
  expect rows([folder(1, [("north", with_map(2))]), folder(1), failure])
    == ["drive bo", "drive/north ann, gone says bo", "drive/north/map ann, gone says bo"]
}

test "what's seen in a folder after it went missing stays, even if that look then failed" {
  cut_short = folder(2, files: [("map", file(9))], outcome: :failed)
  expect rows([folder(1, [("north", with_map(2))]), folder(1), cut_short])[2..]
    == ["drive (2) cy", "drive (2)/map cy"]
}

test "what's seen in a folder at the same time as it's missed stays" {
  ann = samples.survey("ann", 0, folder(1, [("north", with_map(2))]))
  bo = samples.survey("bo", 10, folder(1).changed_at(5))
  cy = samples.survey("cy", each(9, 10, 11), with_map(2))
  expect Picture.of([ann, bo, cy]).rows.any(row => row.kind is :file and row.is_present())
}

test "the picture begins at the lowest folder that's above every start" {
  tops = [("a", 3), ("b", 4)].map(((name, inode)) => {
    folder(
      1,
      [("teams", folder(2, [(Text(name), folder(inode))], outcome: :passed))],
      outcome: :passed,
    )
  })

  expect rows(tops) == ["teams bo", "teams/a ann", "teams/b bo"]
  expect rows(tops[..1]) == ["a ann"]
}

test "no surveys make an empty picture" { expect rows([]).is_empty() }

test "skipping leaves what someone else saw, and an entry that's missing beside it is still gone" {
  before = folder(1, [("north", with_map(2))], [("note", file(7)), ("old", file(8))])
  expect rows([before, folder(1).skipping(["north", "note"])]) == [
    "drive bo",
    "drive/north ann",
    "drive/north/map ann",
    "drive/note ann",
    "drive/old ann, gone says bo",
  ]
}

test "a skipped name neither adds an entry nor brings one back" {
  skipping = folder(1).skipping(["north"])
  expect rows([skipping]) == ["drive ann"]
  expect rows([folder(1, [("north", folder(2))]), folder(1), skipping])
    == ["drive cy", "drive/north ann, gone says bo"]
}

test "a folder whose name was used again goes by the look that showed that, and not by a skip" {
  (first, second) = (folder(1, [("north", folder(2))]), folder(1, [("north", folder(3))]))
  expect rows([first, first.skipping(["north"]), second])
    == ["drive cy", "drive/north cy", "drive/north ann, gone says cy"]
}

fn holding_old(take old_one: samples.Folder) -> samples.Folder { folder(1, [("old", old_one)]) }

// Bo finds `old` missing at second 10, while Ann is still on her way to old/b, which she lists at
// second 20. This says whether the map there is still in the picture after the later surveys.
fn is_left_after(later: [survey.Survey]) -> Bool {
  var ann =
    samples.survey("ann", 0, holding_old(folder(2, [("b", folder(3, [("c", with_map(4))]))])))
  for edit visit in ann.visits[2..] {
    visit.span = Span { began: samples.at(20), ended: samples.at(21) }
  }

  surveys = [ann, samples.survey("bo", 10, folder(1).changed_at(5))] + later
  Picture.of(surveys).rows.any(row => row.kind is :file and row.is_present())
}

fn by_cy(second: Int, take top: samples.Folder) -> survey.Survey {
  samples.survey("cy", second, top.changed_at(5))
}

test "a piece that a walk came upon goes by a complete listing, and no other look" (
  outcome: survey.Outcome,
) {
  expect is_left_after([by_cy(30, folder(1, outcome: outcome))]) == not outcome.is_complete
}

test "a piece that a walk came upon goes only by a listing that began after its last sighting" {
  expect is_left_after([]) and is_left_after([by_cy(each(15, 21), folder(1))])
  expect not is_left_after([by_cy(22, folder(1))])
}

test "a piece goes when something else has its place, but not by a skip or an older state" {
  expect not is_left_after([
    by_cy(30, each(holding_old(folder(7)), folder(1, files: [("old", Entry { kind: :link })]))),
  ])
  expect is_left_after([by_cy(30, folder(1).skipping(["old"]))])
  expect is_left_after([samples.survey("cy", 30, folder(1))])
}

test "a piece stays if a survey has started anywhere in it since it went missing" {
  start = each(
    folder(3, outcome: :refused),
    with_map(4),
    folder(3, [("c", with_map(4))], outcome: :passed),
  )
  expect is_left_after([samples.survey("di", 25, start), by_cy(30, folder(1))])
  expect not is_left_after([samples.survey("di", 5, start), by_cy(30, folder(1))])
}
