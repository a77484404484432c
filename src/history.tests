// Plays random histories of a drive, with partial surveys along the way, and compares the picture
// with what really happened.
import ./contradictions
import ./inventory
import ./picture { Picture }
import ./totals
import ./world { History, Trip, Witness, World, moment, paths_of, present_paths }

// If the drive changes during a survey, the picture may not be able to tell where something is.
test "whatever has been seen where it is now is in the picture" (history: History) {
  drive = history.play()
  present = drive.picture().rows.filter(row => row.is_present())
  for node in drive.nodes {
    if drive.was_seen(node) {
      expect present.any(row => row.path == node.path or drive.truth_of(row)?.id == node.id)
    }
  }
}

// This history breaks the test above, by one of README.md's limits. While two walks are paused,
// drive/a moves to drive/c, and they go on into a new drive/a. That's taken for the old one, so its
// empty listing removes a file. Once that's mended, expect the file to be there.
test "known limit: a folder that takes a moved one's name during a walk can be taken for it" {
  steps: world.Steps = :seeded(9982835636509411344, 5, 3)
  drive = History { steps, has_birth_times: false, has_overlaps: true }.play()
  expect drive.was_seen(drive.at("drive/c/b") else panic("it's still on the drive"))
  expect not present_paths(drive.picture()).has("drive/c/b")
}

test "if the surveys took turns, what has been seen where it is now is at its path, once" (
  history: History,
) {
  drive = History { ..history, has_overlaps: false }.play()
  present = present_paths(drive.picture())
  for node in drive.nodes {
    if drive.was_seen(node) { expect present.count(path => path == node.path) == 1 }
  }
}

// A folder that a survey started in as it went missing stays as a piece of its own.
test "a full survey puts the drive's own piece right" (history: History) {
  var drive = history.play()
  drive.survey(:cy)
  picture = drive.picture()
  expect present_paths(picture).filter(path => world.is_under(path, "drive")) == drive.paths()
  expect contradictions.find(picture).all(found => found.conflict is :simultaneous | :two_places(_))
}

test "if every survey started at the top, a full survey leaves no piece but the drive's" (
  steps: world.Steps,
  has_birth_times: Bool,
) {
  history = History { steps, has_birth_times, has_overlaps: true }
  var drive = history.with_each_trip(trip => Trip { ..trip, start: 0 }).play()
  drive.survey(:cy)
  expect present_paths(drive.picture()) == drive.paths()
}

// Whether a survey started in this folder, or passed through it on the way to its start.
fn was_started_in(drive: World, folder: world.Node) -> Bool {
  drive.surveys.any(taken => {
    start = taken.visits.find_where(visit => visit.outcome is not :passed) else return false
    drive.witnesses.any(witness => {
      witness.folder.id == folder.id
        and taken.visits[..=start].any(visit => visit.span == witness.visit.span)
    })
  })
}

test "a full survey leaves a missing piece only if a survey has started in it" (history: History) {
  var drive = history.play()
  drive.survey(:cy)
  picture = drive.picture()
  for place in picture.rows.filter(row => world.is_under(row.path, "drive")) {
    top = picture.rows[picture.row_of[place.folder_elsewhere() else continue]]
    expect top.parent is not none or picture.rows.any(row => {
      world.is_under(row.path, top.path)
        and was_started_in(drive, drive.truth_of(row) else return false)
    })
  }
}

test "if the surveys took turns, a full survey leaves just what's there" (history: History) {
  var drive = History { ..history, has_overlaps: false }.play()
  drive.survey(:cy)
  picture = drive.picture()
  expect present_paths(picture) == drive.paths()
  expect contradictions.find(picture).is_empty()

  sums = totals.add_up(picture.rows)
  files = world.files_among(drive.nodes)
  expect sums.files == files.size and sums.bytes == files.sum(node => node.size else 0)
  expect sums.files + sums.repeats == drive.nodes.count(node => node.size is not none)
  expect sums.folders == drive.nodes.count(node => node.size is none)
}

// Moving a folder leaves the change times of those inside it, which may be older than the ones that
// they replace.
test "a full survey leaves just what's there, after a tree is replaced by an older, unseen one" (
  has_birth_times: Bool,
) {
  var drive = History { steps: :these([]), has_birth_times, has_overlaps: false }.play()
  for path in ["b/b", "a/c", "b/b/c"] { drive.make("drive/{path}") }
  drive.make("drive/a/c/a", 1)
  drive.survey(:ann, refused: ["drive/b"])
  drive.delete("drive/a")
  drive.rename("drive/b/b", "drive/a")
  drive.survey(:bo)
  expect present_paths(drive.picture()) == drive.paths()
  expect contradictions.find(drive.picture()).is_empty()
}

test "surveys of a drive that stays as it is add up to all that they saw" (history: History) {
  drive = history.without_changes().play()
  picture = drive.picture()
  seen = drive.nodes.filter(node => drive.was_seen(node))
  expect picture.rows.map(row => copy row.path).sorted() == paths_of(seen)
  measured = seen.filter(node => drive.witnesses.any(witness => witness.has_measured(node)))
  expect totals.add_up(picture.rows).bytes
    == world.files_among(measured).sum(node => node.size else 0)
  expect contradictions.find(picture).is_empty()
}

fn names_below(picture: Picture, path: Str) -> List<Text> {
  above = picture.rows.find_where(row => row.path == path and row.is_present())
  picture.rows.filter(row => row.parent == above and row.is_present()).map(row => copy row.path)
}

test "a folder that's as it was listed holds just what's there, whatever was refused since" (
  history: History,
) {
  drive = History { ..history, has_overlaps: false }.play()
  picture = drive.picture()
  for folder in drive.nodes {
    visits = drive.witnesses.filter(witness => witness.folder.id == folder.id)
    is_located = visits.any(witness => witness.tick > folder.placed)
    is_listed = visits.any(witness => {
      witness.tick > folder.modified and witness.visit.outcome is :listed | :names_only
    })

    if is_located and is_listed {
      expect names_below(picture, folder.path) == paths_of(drive.inside(folder))
    }
  }
}

test "with birth times, a folder that anyone got to keeps what was seen in it, however it changed" (
  steps: world.Steps,
) {
  drive = History.with_every_birth_time(steps).play()
  present = present_paths(drive.picture())
  for folder in drive.nodes {
    visits = drive.witnesses.filter(witness => witness.folder.id == folder.id)
    if not visits.any(witness => witness.tick > folder.placed) { continue }
    for node in drive.inside(folder) {
      was_seen_here = visits.any(witness => {
        witness.tick > node.named and witness.found.any(other => other.id == node.id)
      })

      if was_seen_here { expect present.has(node.path) }
    }
  }
}

// A line of the inventory, read back. `gone_by` is the visit that it says the entry is missing for.
data Line { state: Text, seen_by: Witness, bytes: Text, path: Text, gone_by: Witness? }

fn printed(drive: World) -> List<Line> {
  today = drive.tick + 2
  inventory.render(drive.picture(), moment(today)).lines()[1..].map(line => {
    [state, age, "ago", who, bytes, path, ..] = line.words().list() else panic("a short line")
    gone_by = line.cut_text("missing for ").1.map(credit => {
      (other, some(when)) = credit.cut_text(", ") else panic("a credit has an age")
      credited(drive, other, when, today)
    })

    seen_by = credited(drive, who, age, today)
    Line { state, seen_by, bytes, path: path.trim_suffix("/"), gone_by }
  })
}

fn credited(drive: World, who: Str, age: Str, today: Int) -> Witness {
  days = age.cut('d').0.to_int() else panic("ages are in days")
  drive.witnesses.first_where(witness => {
    witness.who.name == who and witness.visit.span.began == moment(today, days)
  }) else panic("{who} made no visit {age} ago")
}

test "each line credits someone who saw just that, at that time" (history: History) {
  drive = history.play()
  for line in printed(drive) {
    (_, some(name)) = line.path.cut_last('/') else continue
    entry = line.seen_by.visit.entries.get(name) else panic("{line.path} wasn't seen by that visit")
    expect line.state == entry.kind.word or line.state is "gone" | "moved"
    if entry.kind is :file {
      expect line.bytes == (entry.details.map(details => "{details.size}") else "?")
    }

    expect (line.gone_by is not none) == (line.state == "gone")
    if line.gone_by is some(later) {
      expect line.seen_by.visit.span.ended < later.visit.span.began
      expect later.visit.outcome is :listed | :names_only or not later.found.is_empty()
    }
  }
}

test "what's there is credited to the last one who saw its details" (history: History) {
  drive = history.play()
  for line in printed(drive) {
    node = drive.at(line.path) else continue
    latest = drive.witnesses.last_where(witness => witness.has_measured(node)) else continue
    if line.state is not "gone" | "moved" and drive.was_seen(node) and latest.tick > node.placed {
      (shown, last) = (line.seen_by.visit.span, latest.visit.span)
      expect shown.began <= last.ended and last.began <= shown.ended
    }
  }
}

// Ann has listed `old` when it's moved to the trash and Bo surveys the drive. She then goes on.
fn thrown_away_during_a_walk() -> World {
  var drive = World { mounts: world.Mounts { of: [world.Mount { style: :with_births }; 3] } }
  for path in ["live", "trash", "live/old", "live/old/a"] { drive.make("drive/{path}") }
  drive.write("drive/live/old/b/ledger", 10)
  start = drive.folder_choice("drive/live")
  drive.apply(:look(Trip { who: :ann, start, pause_after: 2 }))
  drive.rename("drive/live/old", "drive/trash/old")
  drive.apply(:look(Trip { who: :bo, start }))
  drive.apply(:resume(7))
  drive
}

test "what a walk came upon after it was thrown away goes when its place is listed again" {
  var drive = thrown_away_during_a_walk()
  expect present_paths(drive.picture()) == ["a", "b", "b/ledger", "live"]

  drive.delete("drive/trash/old")
  drive.survey(:cy)
  expect present_paths(drive.picture()) == ["drive", "drive/live", "drive/trash"]
  ledger = printed(drive).first_where(line => line.path == "drive/live/old/b/ledger")
  expect ledger?.gone_by?.who == :cy
}
