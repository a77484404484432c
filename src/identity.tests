// Checks that folders aren't mistaken for one another, when Ann's mount can tell them apart and
// Bo's may not.
import ./changes
import ./comparison { Comparison }
import ./totals
import ./world { History, Mount, Mounts, Node, Style, Who, World, present_paths }

// Cy's mount is like Ann's.
fn empty_drive(ann: Style, bo: Style, has_own_path: Bool) -> World {
  (usual, other) = (Mount { style: ann }, Mount { style: bo, has_own_path })
  World { mounts: Mounts { of: [usual, other, usual] }, avoids_chance_matches: true }
}

fn drive_with(bo: Style, files: [(Str, Int)]) -> World {
  var drive = empty_drive(:with_births, bo, each(false, true))
  for (path, size) in files { drive.write("drive/{path}", size) }
  drive
}

// What the last survey has changed.
fn World.news(self) -> List<Text> {
  compared = Comparison.of(copy @surveys, @surveys[@surveys.size - 1].started)
  changes.find(compared).map(change => "{change.word} {compared.now.rows[change.place_row].path}")
}

fn World.sums(self) -> (Int, Int, i128) {
  sums = totals.add_up(@picture().rows)
  (sums.folders, sums.files, sums.bytes)
}

fn after_a_rename() -> World {
  var drive = drive_with(each(:unnumbered, :made_up), [("funds/ledger", 10), ("camp/a", 2)])
  drive.survey(:ann)
  drive.rename("drive/funds", "drive/money")
  drive.survey(:ann)
  drive
}

test "a folder that was once renamed counts once, when Bo's mount makes up inode numbers" {
  var drive = after_a_rename()
  for _ in 0..10 { drive.add_a_byte("drive/money/ledger") }
  drive.survey(:bo)
  expect drive.sums() == (3, 2, 22) and drive.news() == ["changed drive/money/ledger"]
}

test "a folder that was once renamed counts once, when Bo is refused there with made-up numbers" {
  var drive = after_a_rename()
  drive.survey(:bo, refused: ["drive/money"])
  expect drive.sums() == (3, 2, 12) and drive.news() == []
}

// Bo's survey, and the files that grow just before it.
data Return { style: Style, has_own_path: Bool, refused: List<u8>, edits: List<u8> }

// Ann surveys the whole drive after some of its changes, and after the last. One folder's entries
// are like no other's, or Bo's mount might give nothing to go by.
fn known_to_ann(steps: [world.Step], ann_has_births: Bool, visit: Return) -> World {
  ann: Style = if ann_has_births { :with_births } else { :birthless }
  var drive = empty_drive(ann, visit.style, visit.has_own_path)
  for path in ["a/a/a", "a/a/b", "a/b", "b/a", "b/c/a"] { drive.write("drive/{path}", 1) }
  drive.survey(:ann)
  for step in steps {
    if step is :look(_) { drive.survey(:ann) } else { drive.apply(step) }
  }

  drive.write("drive/notes/map", 1)
  drive.survey(:ann)
  drive
}

fn chosen(nodes: [Node], choices: [u8]) -> List<Node> {
  if nodes.is_empty() { return [] }
  choices.first_items(3).map(choice => copy nodes[Int(choice) % nodes.size])
}

// He finds the notes as Ann did, and may be refused anywhere else below the top.
fn expect_bo_only_finds_edits(take drive: World, visit: Return) {
  others = drive.nodes.filter(node => node.id != 0 and not world.is_under(node.path, "drive/notes"))
  for node in chosen(others, visit.edits) { drive.add_a_byte(node.path) }
  shut = chosen(others.filter(node => node.size is none), visit.refused)
  drive.survey(:bo, shut.map(node => node.path[..]))
  expect present_paths(drive.picture()) == drive.paths()
  expect drive.news().all(line => line.starts_with("changed "))
}

test "wherever a folder has been, it counts once when Bo finds it where Ann last did" (
  history: History,
  ann_has_births: Bool,
  visit: Return,
) {
  expect_bo_only_finds_edits(known_to_ann(history.list(), ann_has_births, visit), visit)
}

test "a folder that's moved to the top doesn't put the drive inside itself" {
  camp: List<(Str, Int)> = [("teams/camp/a", 2), ("teams/camp/b", 2), ("teams/camp/c", 2)]
  rest: List<(Str, Int)> = [("readme", 2), ("funds/ledger", 10), ("teams/rota", 2)]
  var drive = drive_with(each(:unnumbered, :made_up, :coarse), rest + camp)
  drive.survey(:ann)
  drive.rename("drive/teams/camp", "drive/camp")
  drive.survey(:bo)
  expect drive.sums() == (4, 6, 20)
  expect drive.news().all(line => line.contains("/camp"))
}

// He has mounted the drive or a folder in it, and only the notes there are sure to be left alone.
test "Bo's mount is put in its place, whatever has been moved into, out of or within it" (
  history: History,
  style: Style,
  has_mounted_all: Bool,
) {
  var drive = empty_drive(:with_births, style, has_own_path: true)
  drive.mounts.has_submounts = true
  for folder in ["a", "a/a", "b/a", "b/c", "b/c/b", "c"] {
    for name in ["x", "y", "z"] { drive.write("drive/{folder}/{name}", 1) }
  }

  top = if has_mounted_all { "drive" } else { "drive/b" }
  drive.write("{top}/notes/map", 1)
  notes = drive.nodes.filter(node => world.is_under(node.path, "{top}/notes"))
  drive.survey(:ann)
  for step in history.list() {
    if step is :look(_) { continue }
    var changed = copy drive
    changed.apply(step)
    if notes.all(node => changed.nodes.has(node)) { drive = changed }
  }

  drive.survey_submount(:bo, top)
  expect present_paths(drive.picture()).filter(path => world.is_under(path, top))
    == drive.paths().filter(path => world.is_under(path, top))
}

// Each folder has a name of its own, and only those with nothing else in them have files.
test "Bo's mount is put in its place, even if moves to or from the top are all there is to go by" (
  parents: [u8; 5],
  moved: List<u8>,
  style: Style,
  is_undone: Bool,
) {
  var drive = empty_drive(:with_births, style, has_own_path: false)
  for number, choice in parents {
    drive.make("{drive.nodes[Int(choice) % drive.nodes.size].path}/{number}")
  }

  for node in drive.nodes.filter(node => drive.inside(node).is_empty()) {
    for name in ["x", "y"] { drive.write("{node.path}/{name}", 1) }
  }

  if not is_undone { drive.survey(:ann) }
  var moves = List<(Text, Text)>()
  for choice in moved.first_items(3) {
    folder = copy drive.nodes[1 + Int(choice) % parents.size]
    moves.push((folder.path, "drive/{folder.name()}"))
    drive.rename(folder.path, "drive/{folder.name()}")
  }

  if is_undone {
    drive.survey(:ann)
    for (from, to) in reverse moves { drive.rename(to, from) }
  }

  drive.survey(:bo)
  expect present_paths(drive.picture()) == drive.paths()
}

test "Bo's mount is put in its place, when Cy's mount of a moved folder connects it to Ann's" {
  var drive = drive_with(:unnumbered, [("teams/camp/a", 2), ("teams/camp/b", 2), ("readme", 2)])
  drive.mounts.has_submounts = true
  drive.mounts.of[Int(Who.cy)].style = :made_up
  drive.survey(:ann)
  drive.rename("drive/teams/camp", "drive/camp")
  drive.survey(:bo)
  drive.survey_submount(:cy, "drive/camp")
  expect present_paths(drive.picture()) == drive.paths()
}

test "after a folder is restored from a copy, a refusal in it changes nothing" {
  var drive = drive_with(each(:made_up, :coarse), [("clinic/a", 2), ("clinic/private/2026/old", 4)])
  drive.survey(:ann)
  drive.restore("drive/clinic")
  drive.delete("drive/clinic/private/2026/old")
  drive.write("drive/clinic/private/2026/new", 4)
  drive.survey(:ann)
  drive.survey(:bo, refused: ["drive/clinic/private"])
  expect present_paths(drive.picture()).filter(path => path.contains("2026/"))
    == ["drive/clinic/private/2026/new"]
  expect drive.news() == []
}

test "whatever has been replaced by a copy, Bo's folders are the ones that Ann last saw" (
  history: History,
  restored: [u8; 2],
  ann_has_births: Bool,
  visit: Return,
) {
  var drive = known_to_ann(history.list(), ann_has_births, visit)
  for turn, choice in restored {
    for folder in chosen(drive.nodes.filter(node => node.id != 0 and node.size is none), [choice]) {
      drive.restore(folder.path)
      drive.write("{folder.path}/new {turn}", 1)
    }

    drive.survey(:ann)
  }

  expect_bo_only_finds_edits(drive, visit)
}

test "Bo's folder is the one that Ann last saw, though it replaced one with the same change time" {
  history = History {
    steps: :seeded(34359739367, 5, 4),
    has_birth_times: false,
    has_overlaps: false,
  }

  visit = Return { style: :coarse, has_own_path: false, refused: [1], edits: [] }
  expect_bo_only_finds_edits(
    known_to_ann(history.list(), ann_has_births: false, visit: visit),
    visit,
  )
}

// The clinic may be restored, the one file in its private folder is swapped, and someone surveys.
data Turn { is_restored: Bool, is_bos: Bool, is_refused: Bool }

test "whoever sees a copy first, a refusal neither erases a file nor brings one back" (
  turns: [Turn; 6],
  style: Style,
) {
  var drive = empty_drive(:with_births, style, has_own_path: false)

  // A copy that gets an earlier copy's inode numbers looks just like that one put back, to a mount
  // without birth times (README.md).
  drive.has_fresh_inodes = true
  for path in ["notes/map", "clinic/a", "clinic/private/2026/0"] { drive.write("drive/{path}", 1) }
  drive.survey(:ann)
  var last_seen = 0, is_same_folder = true
  for at, turn in turns {
    if turn.is_restored { drive.restore("drive/clinic") }
    drive.delete("drive/clinic/private/2026/{at}")
    drive.write("drive/clinic/private/2026/{at + 1}", 1)
    drive.survey(
      if turn.is_bos { :bo } else { :ann },
      if turn.is_refused { ["drive/clinic/private"] } else { [] },
    )

    if not turn.is_refused { last_seen = at + 1 }
    is_same_folder = not turn.is_refused or is_same_folder and not turn.is_restored
    files =
      present_paths(drive.picture()).filter(path => path.starts_with("drive/clinic/private/2026/"))
    expect files == ["drive/clinic/private/2026/{last_seen}"] or files == [] and not is_same_folder
  }
}

test "a new folder with an old one's name and inode number counts once when it's renamed" {
  var drive = drive_with(:birthless, [("notes/map", 1), ("draft/outline", 1)])
  drive.survey(:ann)
  drive.delete("drive/draft")
  drive.write("drive/draft/ledger", 10)
  drive.survey(:bo)
  drive.rename("drive/draft", "drive/final")
  drive.survey(:bo)
  drive.delete("drive/final/ledger")
  drive.write("drive/final/summary", 5)
  drive.survey(:ann)
  expect drive.sums() == (3, 2, 6)
  expect drive.news() == ["gone drive/final/ledger", "added drive/final/summary"]
}

// What becomes of the only folder beside the notes, before someone lists everything.
data Round { is_replaced: Bool, name: world.Name, has_grown: Bool, is_bos: Bool }

test "a full survey shows a folder once, however often its name and inode number are used again" (
  rounds: [Round; 5],
  has_own_path: Bool,
) {
  var drive = empty_drive(:with_births, :birthless, has_own_path), name = "a"
  for path in ["notes/map", "a/first"] { drive.write("drive/{path}", 1) }
  for at, round in rounds {
    if round.is_replaced { drive.delete("drive/{name}") }
    if round.is_replaced or round.has_grown { drive.write("drive/{name}/{at}", 1) }
    drive.rename("drive/{name}", "drive/{round.name}")
    name = round.name.name
    drive.survey(if round.is_bos { :bo } else { :ann })
    expect present_paths(drive.picture()) == drive.paths()
  }
}

test "one untouched file places a mount, against all that's in a folder that was moved into it" {
  files: List<(Str, Int)> = [("readme", 2), ("funds/a", 2), ("funds/b", 2), ("teams/rota", 2)]
  var drive = drive_with(each(:unnumbered, :made_up, :coarse), files)
  drive.mounts.has_submounts = true
  drive.survey(:ann)
  drive.rename("drive/funds", "drive/teams/funds")
  drive.survey_submount(:bo, "drive/teams")
  expect drive.news().all(line => line.contains("/funds"))
  expect present_paths(drive.picture()).has("drive/teams/funds/a")
}
