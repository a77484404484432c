// Checks that folders aren't mistaken for one another, when Ann's mount can tell them apart and
// Bo's may not.
import ./changes
import ./comparison { Comparison }
import ./totals
import ./world { History, Mount, Mounts, Style, Trip, Who, World }

// With submounts, no made-up inode number matches a real one by chance.
fn mounts_for(ann: Style, bo: Style, has_own_path: Bool) -> Mounts {
  (usual, other) = (Mount { style: ann }, Mount { style: bo, has_own_path })
  Mounts { of: [usual, other, usual], has_submounts: true }
}

// Makes the folders that lead to it too.
fn World.write(edit self, path: Str, size: Int) {
  var reached = "drive"
  for name in path.split('/') {
    reached.add("/{name}")
    @tick += 1
    @add(reached, if reached == "drive/{path}" { size } else { none })
  }
}

fn drive_with(bo: Style, files: [(Str, Int)]) -> World {
  var drive = World { mounts: mounts_for(:with_births, bo, each(false, true)) }
  for (path, size) in files { drive.write(path, size) }
  drive
}

fn World.node_choice(self, path: Str) -> u8 {
  u8(@nodes.find_where(node => node.path == path) else panic("there's no {path}"))
}

fn World.folder_choice(self, path: Str) -> u8 {
  folders = @nodes.filter(node => node.size is none)
  u8(folders.find_where(node => node.path == path) else panic("there's no {path}"))
}

fn World.rename(edit self, from: Str, to: Str) {
  @tick += 1
  @move(from, to)
}

fn World.survey(edit self, who: Who, refused: [Str] = []) {
  troubles = refused.map(path => (@folder_choice(path), world.Trouble.refused))
  @apply(:look(Trip { who, troubles }))
}

// What the last survey has changed.
fn World.news(self) -> List<Text> {
  compared = Comparison.of(copy @surveys, @surveys[@surveys.size - 1].started)
  changes.find(compared).map(change => "{change.word} {compared.now.rows[change.place].path}")
}

fn World.sums(self) -> (Int, Int, i128) {
  sums = totals.add_up(@picture().rows)
  (sums.folders, sums.files, sums.bytes)
}

fn after_a_rename() -> World {
  var drive = drive_with(each(:unnumbered, :made_up), [("funds/ledger", 10), ("camp/a", 2)])
  drive.survey(:ann)
  drive.rename("drive/funds", "drive/money")
  drive.survey(:ann)
  drive
}

test "a folder that was once renamed counts once, when Bo's mount makes up inode numbers" {
  var drive = after_a_rename()
  for _ in 0..10 { drive.apply(:grow(drive.node_choice("drive/money/ledger"))) }
  drive.survey(:bo)
  expect drive.sums() == (3, 2, 22) and drive.news() == ["changed drive/money/ledger"]
}

test "or when he's just refused there" {
  var drive = after_a_rename()
  drive.survey(:bo, refused: ["drive/money"])
  expect drive.sums() == (3, 2, 12) and drive.news() == []
}
