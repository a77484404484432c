// Plays random histories of a drive, with partial surveys along the way, and compares the picture
// with what really happened.
import ./contradictions
import ./inventory
import ./picture { Picture }
import ./totals
import ./world { Step, Trip, Witness, World, moment, played }

fn present_paths(picture: Picture) -> List<Text> {
  picture.rows.filter(row => row.is_present()).map(row => copy row.path).sorted()
}

test "whatever has been seen where it is now is in the picture, once" (
  steps: List<Step>,
  has_birth_times: Bool,
) {
  drive = played(steps, has_birth_times)
  present = present_paths(drive.picture())
  for node in drive.nodes {
    if drive.was_seen(node) { expect present.count(path => path == node.path) == 1 }
  }
}

test "a full survey leaves just what's there" (steps: List<Step>, has_birth_times: Bool) {
  drive = played(steps + [:look(Trip { who: :cy })], has_birth_times)
  picture = drive.picture()
  expect present_paths(picture) == drive.nodes.map(node => copy node.path).sorted()
  expect contradictions.find(picture).is_empty()

  sums = totals.add_up(picture.rows)
  expect sums.files == drive.nodes.count(node => node.size is not none)
  expect sums.bytes == drive.nodes.sum(node => node.size else 0)
}

test "surveys of a drive that stays as it is add up to all that they saw" (
  trips: List<Trip>,
  has_birth_times: Bool,
) {
  drive = played(trips.map(trip => Step.look(trip)), has_birth_times)
  picture = drive.picture()
  seen = drive.nodes.filter(node => drive.was_seen(node))
  expect picture.rows.map(row => copy row.path).sorted()
    == seen.map(node => copy node.path).sorted()
  measured = seen.filter(node => drive.witnesses.any(witness => witness.has_measured(node)))
  expect totals.add_up(picture.rows).bytes == measured.sum(node => node.size else 0)
  expect contradictions.find(picture).is_empty()
}

fn names_below(picture: Picture, path: Str) -> List<Text> {
  above = picture.rows.find_where(row => row.path == path and row.is_present())
  picture.rows.filter(row => row.parent == above and row.is_present()).map(row => copy row.path)
}

test "a folder that's as it was listed holds just what's there, whatever was refused since" (
  steps: List<Step>,
  has_birth_times: Bool,
) {
  drive = played(steps, has_birth_times)
  picture = drive.picture()
  for folder in drive.nodes {
    visits = drive.witnesses.filter(witness => witness.folder.id == folder.id)
    is_located = visits.any(witness => witness.tick > folder.placed)
    is_listed = visits.any(witness => {
      witness.tick > folder.modified and witness.visit.outcome is :listed | :names_only
    })

    if is_located and is_listed {
      expect names_below(picture, folder.path)
        == drive.inside(folder).map(node => copy node.path).sorted()
    }
  }
}

// A line of the inventory, read back. `gone_by` is the visit that it says the entry is missing for.
data Line { state: Text, seen_by: Witness, bytes: Text, path: Text, gone_by: Witness? }

fn printed(drive: World) -> List<Line> {
  today = drive.tick + 2
  inventory.render(drive.picture(), moment(today)).lines()[1..].map(line => {
    [state, age, "ago", who, bytes, path, ..] = line.words().list() else panic("a short line")
    gone_by = line.cut_text("missing for ").1.map(credit => {
      (other, some(when)) = credit.cut_text(", ") else panic("a credit has an age")
      credited(drive, other, when, today)
    })

    seen_by = credited(drive, who, age, today)
    Line { state, seen_by, bytes, path: path.trim_suffix("/"), gone_by }
  })
}

fn credited(drive: World, who: Str, age: Str, today: Int) -> Witness {
  days = age.cut('d').0.to_int() else panic("ages are in days")
  drive.witnesses.first_where(witness => {
    witness.who.name == who and witness.visit.span.began == moment(today - days)
  }) else panic("{who} made no visit {age} ago")
}

test "each line credits someone who saw just that, at that time" (
  steps: List<Step>,
  has_birth_times: Bool,
) {
  drive = played(steps, has_birth_times)
  for line in printed(drive) {
    (_, some(name)) = line.path.cut_last('/') else continue
    entry = line.seen_by.visit.entries.get(name) else panic("{line.path} wasn't seen by that visit")
    expect line.state == entry.kind.word or line.state is "gone" | "moved"
    if entry.kind is :file {
      expect line.bytes == (entry.details.map(details => "{details.size}") else "?")
    }

    expect (line.gone_by is not none) == (line.state == "gone")
    if line.gone_by is some(later) {
      expect line.seen_by.visit.span.ended < later.visit.span.began
      expect later.visit.outcome is :listed | :names_only or not later.found.is_empty()
    }
  }
}

test "what's there is credited to the last one who saw its details" (
  steps: List<Step>,
  has_birth_times: Bool,
) {
  drive = played(steps, has_birth_times)
  for line in printed(drive) {
    node = drive.at(line.path) else continue
    latest = drive.witnesses.last_where(witness => witness.has_measured(node)) else continue
    if line.state is not "gone" | "moved" and latest.tick > node.placed {
      expect line.seen_by.tick == latest.tick
    }
  }
}
