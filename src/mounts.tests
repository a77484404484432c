// Plays the random histories for people who have mounted the drive in different ways. Their surveys
// may then have too little in common to be joined, and each piece counts in the totals.
import ./contradictions
import ./inventory
import ./picture { Picture }
import ./report
import ./samples
import ./survey { Span, Survey }
import ./totals
import ./world { History, Mount, Mounts, Node, Who, World, paths_of, present_paths }

fn is_one_piece(picture: Picture) -> Bool { picture.rows.count(row => row.parent is none) == 1 }

fn rows_of(drive: World, picture: Picture, node: Node) -> Int {
  picture.rows.count(row => row.is_present() and drive.truth_of(row)?.id == node.id)
}

// Whether it has been recorded where it is. A piece leaves out the folders above every start.
fn was_recorded(drive: World, node: Node) -> Bool {
  drive.witnesses.any(witness => {
    witness.visit.outcome is not :passed
      and witness.tick > node.placed
      and (witness.folder.id == node.id or witness.found.any(other => other.id == node.id))
  })
}

test "on a drive that stays as it is, nothing that anyone saw is lost" (
  history: History,
  mounts: Mounts,
) {
  drive = history.without_changes().play(mounts)
  picture = drive.picture()
  expect picture.rows.all(row => row.missed() is none)
  for node in drive.nodes {
    expect rows_of(drive, picture, node) > 0 or not was_recorded(drive, node)
  }
}

test "if the surveys of an unchanged drive are joined, each entry has one row and no dispute" (
  history: History,
  mounts: Mounts,
) {
  drive = history.without_changes().play(mounts)
  picture = drive.picture()
  if not is_one_piece(picture) { return }
  expect picture.rows.all(row => row.is_present())
  expect contradictions.find(picture).is_empty()
  for node in drive.nodes { expect rows_of(drive, picture, node) <= 1 }
}

// The drive is built by the history's changes, and then stays as it is. One folder's entries are
// like no other's, or a mount that makes up inode numbers might give nothing to go by.
test "people who all list the top have one picture, however they've mounted it" (
  history: History,
  mounts: Mounts,
) {
  var drive = World { mounts }
  for step in history.changes() { drive.apply(step) }
  drive.write("drive/notes/map", 1)
  for who in Who.all { drive.survey(who) }

  picture = drive.picture()
  expect picture.rows.map(row => row.path[..].cut('/').1 else "").sorted()
    == drive.nodes.map(node => node.path[..].cut('/').1 else "").sorted()
}

// However badly the surveys align, no folder's entries are lost or laid out twice.
test "each folder has one row, unless everybody only passed through it" (
  history: History,
  mounts: Mounts,
) {
  picture = history.play(mounts).picture()
  for number, folder in picture.atlas.folders {
    rows = picture.rows.count(row => row.folder == number)
    expect rows == 1 or rows == 0 and folder.looks.all(look => look.visit.outcome is :passed)
  }
}

// Everyone has mounted the whole drive, and is given its real inode numbers and exact times.
fn with_true_inodes(mounts: Mounts) -> Mounts {
  var kept = Mounts { ..mounts, has_submounts: false }
  for edit mount in kept.of {
    if mount.style is :made_up | :unnumbered | :coarse { mount.style = :birthless }
    if mount.style is :renumbered { mount.style = :with_births }
  }

  kept
}

// A name that's seen without details keeps its earlier ones, so the row is found by its folder.
fn expect_seen_are_kept(drive: World) {
  picture = drive.picture()
  for folder in drive.nodes {
    for node in drive.inside(folder) {
      if not drive.was_seen(node) or not was_recorded(drive, node) { continue }
      expect rows_of(drive, picture, node) > 0 or picture.rows.any(row => {
        above = picture.rows[row.parent else return false]
        row.is_present()
          and row.path.ends_with("/{node.name()}")
          and (row.path == node.path or drive.truth_of(above)?.id == folder.id)
      })
    }
  }
}

test "with true inode numbers, what has been seen where it is now is kept, through any change" (
  history: History,
  mounts: Mounts,
) {
  expect_seen_are_kept(History { ..history, has_overlaps: false }.play(with_true_inodes(mounts)))
}

// The only folder below the top may be replaced, and then gains a file and is surveyed.
data Turn { is_replaced: Bool, added: world.Name, who: Who, is_refused: Bool }

test "what's seen is kept in a folder that's replaced again and again, when Bo's mount can't tell" (
  turns: [Turn; 5],
) {
  (born, unborn) = (Mount { style: :with_births }, Mount { style: :birthless })
  var drive = World { mounts: Mounts { of: [born, unborn, born] } }
  drive.make("drive/a")
  for turn in turns {
    if turn.is_replaced {
      drive.delete("drive/a")
      drive.make("drive/a")
    }

    drive.make("drive/a/{turn.added}", 1)
    drive.survey(turn.who, refused: if turn.is_refused { ["drive/a"] } else { [] })
    expect_seen_are_kept(drive)
  }
}

// Made-up inode numbers can't show that a folder was moved or replaced. Nor can they tell it from
// one with the same entries, which matters if it has links to the other's files, or is mounted by
// itself.
test "with made-up inode numbers, what has been seen is kept as the drive grows" (
  history: History,
  mounts: Mounts,
) {
  expect_seen_are_kept(history.only_growing().play(Mounts { ..mounts, has_submounts: false }))
}

test "a full survey that joins all the mounts leaves just what's there" (
  history: History,
  mounts: Mounts,
) {
  var drive = History { ..history, has_overlaps: false }.play(with_true_inodes(mounts))
  drive.survey(:cy)
  picture = drive.picture()
  if not is_one_piece(picture) { return }
  expect present_paths(picture) == drive.paths()
  files = world.files_among(drive.nodes)
  sums = totals.add_up(picture.rows)
  expect sums.files == files.size and sums.bytes == files.sum(node => node.size else 0)
}

// Ann sees everything, and then a folder goes to a new name, anywhere, and may gain a file.
test "a refusal at a folder's new name loses nothing, and listing it leaves just what's there" (
  history: History,
  styles: [world.Style; 2],
  choices: [u8; 2],
  has_grown: Bool,
  has_names: Bool,
) {
  (ann, bo) = (Mount { style: styles[0] }, Mount { style: styles[1] })
  var drive =
    History { ..history, has_overlaps: false }.play(with_true_inodes(Mounts { of: [ann, bo, ann] }))
  drive.survey(:ann)
  seen = world.files_among(drive.nodes)
  folders = drive.nodes.filter(node => node.size is none)
  (at, to) = (Int(choices[0]) % folders.size, Int(choices[1]) % folders.size)
  (moved, parent) = (folders[at], folders[to])
  if world.is_under(parent.path, moved.path) { return }

  drive.rename(moved.path, "{parent.path}/renamed")
  if has_grown { drive.make("{parent.path}/renamed/new", 0) }
  trouble: world.Trouble = if has_names { :names_only(true) } else { :refused }
  drive.apply(:look(world.Trip { who: :bo, troubles: [(u8(at), trouble)] }))
  picture = drive.picture()

  // It isn't a new folder if Bo's mount recognizes it from before an earlier move that Ann's
  // missed.
  renamed = picture.rows.first_where(row => row.path == "{parent.path}/renamed")?.folder
  looks = picture.atlas.folders[renamed else panic("Bo found it")].looks
  if looks.size == 1 or looks.any(look => look.survey == drive.surveys.size - 2) {
    for file in seen {
      expect picture.rows.any(row => row.is_present() and row.details?.inode == file.inode)
    }

    expect totals.add_up(picture.rows).bytes == seen.sum(node => node.size else 0)
  }

  drive.survey(:cy)
  expect present_paths(drive.picture()) == drive.paths()
}

test "nothing is gone from a drive that only grows, whoever's clock is wrong" (
  history: History,
  mounts: Mounts,
  days_ahead: [i16; 3],
) {
  var drive = history.only_growing().play(Mounts { ..mounts, has_submounts: false })
  drive.survey(:cy)
  for edit taken in drive.surveys {
    error = 24h * days_ahead[Int(Who.from_name(taken.by.name) else panic("it's one of them"))]
    taken.started += error
    for edit visit in taken.visits {
      visit.span = Span { began: visit.span.began + error, ended: visit.span.ended + error }
    }
  }

  expect drive.picture().rows.all(row => row.missed() is none)
}

// Whole seconds can't show that nothing has changed.
test "what's hidden from someone on an unchanged drive stays, and is disputed" (
  history: History,
  mounts: Mounts,
  hidden: world.Name,
) {
  var drive = World { mounts: Mounts { ..mounts.with_exact_times(), has_submounts: false } }
  for step in history.changes() { drive.apply(step) }
  for who in [Who.ann, :bo] { drive.survey(who) }
  drive.hide(hidden, drive.surveys.size - 1)
  picture = drive.picture()
  if not is_one_piece(picture) { return }
  expect picture.rows.size == drive.nodes.size and picture.rows.all(row => row.is_present())
  unseen = drive.nodes.filter(node => node.size is not none and node.name() == hidden.name)

  // A mount that shows no links can make a linked file seem to have moved.
  disputed = contradictions.find(picture).filter(found => found.conflict is not :two_places(_))
  expect disputed.map(found => copy found.path).sorted() == paths_of(unseen)
}

fn all_output(surveys: [Survey], now: Moment) -> Text {
  picture = Picture.of(surveys.sorted_by(taken => taken.started))
  inventory.render(picture, now) + report.render(picture, now, 3, none)
}

// A file is hidden from one listing, so that there's something to contradict.
test "nothing that's printed depends on whether someone's mount gives nanoseconds" (
  history: History,
  mounts: Mounts,
  who: Who,
  hidden: world.Name,
) {
  var drive = history.play(mounts)
  drive.survey(who)
  drive.hide(hidden, drive.surveys.size - 1)
  mixed = drive.surveys.map(taken => {
    if taken.by.name == who.name { samples.coarsened(taken) } else { copy taken }
  })

  now = world.moment(drive.tick + 8)
  expect all_output(mixed, now) == all_output(drive.surveys, now)
}
