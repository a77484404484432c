import system { FakeDisk }
import unix { FakeProcess, FileControl }

fn drive() -> FakeDisk {
  var disk = FakeDisk.new()
  for path in ["drive/north/map", "drive/north/camp/beds", "drive/south/list"] {
    disk.write_file(path, "12345")
  }

  disk
}

with Fs, Disk, FileInfo, FileControl = drive(), Process = FakeProcess.new()

fn surveyed(folder: Path, skips: [Text] = []) -> List<Text> {
  taken = take_survey("ann", folder, skips)
  expect taken.is_well_formed()
  taken.visits.map(visit => "{visit.outcome.name}: {visit.entries.keys().join(" ")}")
}

test "a survey has the way down, and all that's below the start" {
  expect surveyed("drive/north")
    == ["passed: here", "passed: drive", "passed: north", "listed: camp map", "listed: beds"]
  expect take_survey("ann", "drive/north").visits[3].entries["map"].details?.size == 5
}

test "a refusal is recorded, and the walk goes on" {
  file_details.chmod("drive/north", each(0o000, 0o100))
  expect surveyed("drive")[2..] == ["listed: north south", "refused: ", "listed: list"]
  expect surveyed("drive/north")[3..] == ["refused: "]
}

test "a refused folder is recorded as it is then, and not as its parent's listing found it" {
  start = step_at("/here/drive", "drive")
  earlier = file_details.metadata("drive/north", false) else panic("it exists")
  file_details.chmod("drive/north", 0)
  FileInfo.stat.answer_next(:ok(earlier))
  var visits = List<Visit>()
  walk(edit visits, start, Set())
  expect visits[0].entries["north"].details == details_of(earlier)
  expect visits[1].outcome == :refused and visits[1].details.permissions.mode == 0
}

test "a folder that can be read but not entered gives its names" {
  file_details.chmod("drive/north", 0o400)
  expect surveyed("drive")[3..] == ["names_only: camp map", "listed: list"]
}

test "a link is recorded and not followed" {
  file_details.make_symlink("../north", "drive/south/shortcut")
  expect surveyed("drive/south")[3..] == ["listed: list shortcut"]
}

test "the way down begins at the top of the file system" {
  io.make_folders("usb/a")
  Fs.mount("usb")
  expect surveyed("usb/a") == ["passed: a", "listed: "]
  expect take_survey("ann", "usb/a").mount == "/here/usb"
}

test "a listing that fails isn't taken for an empty folder" {
  FileInfo.read_names.answer_next(:failed(:other))
  expect surveyed("drive/south")[3..] == ["failed: "]
}

test "a folder that changes while it's read is read again, up to a limit" {
  stale = Metadata {
    ..file_details.metadata("drive/south", false) else panic("it exists"),
    changed: system.FileTime.from_seconds(5),
  }

  folder = io.Folder.open_to_read("drive/south")
  FileInfo.stat_of.answer_next(:ok(stale))
  expect read_once(folder, Set()).outcome == :unsettled
  FileInfo.stat_of.answer_next(:ok(stale))
  expect read_until_settled(folder, Set()).outcome == :listed

  for second in 0..2 * max_readings {
    FileInfo.stat_of.answer_next(:ok(Metadata {
      ..stale,
      changed: system.FileTime.from_seconds(second),
    }))
  }

  expect read_until_settled(folder, Set()).outcome == :unsettled
}

test "the start has to be a folder" {
  expect take_survey("ann", "nowhere") fails io.Error { reason: :missing, .. }
  expect take_survey("ann", "drive/north/map") fails io.Error { reason: :not_folder, .. }
}

test "a skipped entry of any kind, at any depth, leaves just its name" {
  file_details.make_symlink("../north", "drive/south/camp")
  skips: List<Text> = ["camp", "map", "camp", "List", "lis"]
  expect surveyed("drive", skips)[2..] == ["listed: north south", "listed: ", "listed: list"]
  expect take_survey("ann", "drive", skips).visits[2..].map(visit => visit.skipped?.join(" "))
    == [none, "camp map", "camp"]
}

test "a skipped folder isn't refused, and a listing of just names skips too" {
  file_details.chmod("drive/north/camp", 0)
  expect take_survey("ann", "drive", ["camp"]).summary() == "3 folders listed, 0 refused, 1 skipped"
  file_details.chmod("drive/north", 0o400)
  expect surveyed("drive", ["camp"])[3..] == ["names_only: map", "listed: list"]
  expect take_survey("ann", "drive", ["camp"]).summary() == "2 folders listed, 1 refused, 1 skipped"
}

test "the start and the folders above it aren't skipped, though a namesake below is" {
  io.make_folders("drive/north/north")
  expect surveyed("drive/north", ["drive", "north"])
    == ["passed: here", "passed: drive", "passed: north", "listed: camp map", "listed: beds"]
}

test "a folder that's read again counts its skipped entries once" {
  stale = Metadata {
    ..file_details.metadata("drive/north", false) else panic("it exists"),
    changed: system.FileTime.from_seconds(5),
  }

  folder = io.Folder.open_to_read("drive/north")
  FileInfo.stat_of.answer_next(:ok(stale))
  expect read_until_settled(folder, Set.of(["map"])).skipped == ["map"]
}

type Part = a | ab | north

// Each entry's path and details, unless a skipped name is on the way from the start.
fn entries_outside(taken: Survey, skips: [Text]) -> List<(Text, Details?)> {
  var found = List<(Text, Details?)>()
  for at, folder in taken.paths() {
    for name, entry in taken.visits[at].entries {
      path = survey.join_path(folder, name)
      below = path.strip_prefix(taken.start) else ""
      if not skips.any(skip => below.split('/').has(skip)) { found.push((path, entry.details)) }
    }
  }

  found
}

test "a survey that skips is a full one without the paths that have those names" (
  paths: [[Part; 3]; 5],
  parts: List<Part>,
) {
  for [first, second, third] in paths {
    io.make_folders("drive/north/{first.name}/{second.name}")
    io.save("drive/north/{first.name}/{second.name}/{third.name}", "123")
  }

  skips = parts.map(part => Text(part.name))
  expect entries_outside(take_survey("ann", "drive/north", skips), [])
    == entries_outside(take_survey("ann", "drive/north"), skips)
}
