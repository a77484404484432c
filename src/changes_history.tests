// Checks `changes` on the random histories, with partial surveys and any mounts, by asking what has
// changed since some point in them. changes_model.tests has the exact answers for full surveys.
import ./changes { Change }
import ./comparison { Comparison }
import ./folding
import ./picture { Picture, Row, source_of }
import ./survey { Kind, are_different_kinds }
import ./world { History, Mounts, Trip, World }

// The drive is built by the history's changes, and its surveys are all taken afterward. Their
// only troubles are refusals, since a failed look can't show that its folder held still (NOTES.md).
fn settled(history: History, mounts: Mounts) -> World {
  var drive = History { ..history, steps: :these([]) }.play(mounts)
  drive.surveys.clear()
  for step in history.changes() { drive.apply(step) }
  drive.wait()
  for step in history.list() {
    :look(trip) = step else continue
    troubles = trip.troubles.filter(((_, trouble)) => trouble is :refused | :names_only(_))
    drive.apply(:look(Trip { ..trip, troubles, pause_after: none }))
  }

  drive.survey(:cy)
  drive
}

test "on a drive that stays as it is, things are only ever found" (
  history: History,
  mounts: Mounts,
  choice: u8,
) {
  drive = history.without_changes().play(mounts)
  expect changes.find(drive.compare_from(choice)).all(change => change.word is :found)
}

// Made-up inode numbers can match by chance, and then the inventory itself is wrong (README.md).
fn mixes_up_folders(drive: World, picture: Picture) -> Bool {
  if drive.mounts.of.all(mount => mount.style.has_true_inodes) { return false }
  picture.atlas.folders.any(folder => {
    visits = drive.witnesses.filter(
      witness => folder.looks.any(look => look.visit.span == witness.visit.span)
    )
    visits.any(witness => witness.folder.id != visits[0].folder.id)
  })
}

// Whole seconds can't show that nothing has changed.
test "on a drive that stays as it is, things are only found, even if a survey had files hidden" (
  history: History,
  mounts: Mounts,
  choices: [u8; 2],
  hidden: world.Name,
) {
  var drive = settled(history, mounts.with_exact_times())
  drive.hide(hidden, Int(choices[0]) % drive.surveys.size)
  compared = drive.compare_from(choices[1])
  if mixes_up_folders(drive, compared.now) { return }
  expect changes.find(compared).all(change => change.word is :found)
}

// The folder that an earlier entry was seen in, and the one that it is, by the present numbers.
data Identity { holder: Size?, name: Text, kind: Kind, folder: Size? }

fn identity(compared: Comparison, at: Size) -> Identity {
  (then, now, row) = (compared.then, compared.now.atlas, compared.then.rows[at])
  viewed = then.rows[row.parent else at].folder else panic("it's a folder")
  look = then.atlas.folders[viewed].looks.last_where(look => source_of(look) == row.seen)
    else panic("somebody saw it")
  (name, kind) = (row.name(), row.kind)
  if row.parent is none {
    return Identity { holder: none, name, kind, folder: now.folder_of(look) }
  }

  Identity { holder: now.folder_of(look), name, kind, folder: now.folder_at(look, name) }
}

// Earlier pieces can turn out to overlap, and what's in both is one entry.
fn is_about(compared: Comparison, change: Change, at: Size) -> Bool {
  (rows, before) = (compared.then.rows, change.before else return false)
  is_bare = rows[at].details is none or rows[before].details is none
  if is_bare and before != at and rows[before].parent == rows[at].parent { return false }
  (entry, other) = (identity(compared, at), rows[before])
  if entry.folder is not none and change.folder != entry.folder { return false }
  if entry.holder is none { return true }
  above = compared.now.rows[change.place_row].parent else return false
  compared.now.rows[above].folder == entry.holder
    and compared.now.rows[change.place_row].name() == entry.name
    and not are_different_kinds(entry.kind, other.kind)
}

// The row for the place that an entry had. A piece's place is wherever it is now.
fn same_place(now: Picture, entry: Identity) -> Size? {
  holder = now.row_of.get(entry.holder else return now.row_of.get(try entry.folder))
    else return now.row_of.get(try entry.folder)
  now.rows.find_where(row => {
    row.parent == holder
      and row.name() == entry.name
      and (entry.folder is none or row.which_folder() == entry.folder)
  })
}

// The row that an entry with no word has now. A folder may be shown elsewhere, but only if it's
// untouched and nobody has missed it.
fn unchanged_row(now: Picture, entry: Identity) -> Size? {
  place = try same_place(now, entry)
  row = now.rows[place]
  shown = now.row_of[row.folder_elsewhere() else return place]
  expect row.missed() is none
  expect row.details?.changed.seconds == now.rows[shown].details?.changed.seconds
  shown
}

// Whether the earlier inventory had this folder, if only as a namesake that it couldn't tell apart.
fn was_there(compared: Comparison, row: Row) -> Bool {
  compared.now.atlas.folders[row.folder else return false].looks.any(look => {
    if not compared.is_earlier(look) { return false }
    at = compared.then.row_of.get(compared.then.atlas.folder_of(look)) else return false
    compared.then.rows[at].is_present()
  })
}

// Whether the earlier surveys took this folder for several.
fn is_merged(compared: Comparison, folder: Size?) -> Bool {
  looks = compared.now.atlas.folders[folder else return false].looks.filter(
    look => compared.is_earlier(look)
  )
  Set.of(looks.map(look => compared.then.atlas.folder_of(look))).size > 1
}

test "an entry has one word if it has come, gone, moved or changed, and its line has that word" (
  history: History,
  mounts: Mounts,
  choice: u8,
) {
  drive = history.play(mounts)
  compared = drive.compare_from(choice)
  (then, now, found) = (compared.then, compared.now, changes.find(compared))
  is_new = Set.of(found.filter(change => change.before is none).map(change => change.place_row))
  var stayed = Set<Size>()
  for at, row in then.rows {
    if not row.is_present() { continue }
    entry = identity(compared, at)
    words = found.count(change => is_about(compared, change, at))

    // A piece may have been at several places, and a bare name may be any of another piece's
    // folders.
    is_covered = row.details is none and found.all(change => change.before != at)
    expect words <= 1 or entry.holder is none or is_covered
    if words > 0 { continue }

    // A piece's top may now be just on the way down to another's.
    shown = unchanged_row(now, entry)
    expect shown is not none or entry.folder is not none
    place = shown else continue
    stayed.add(place)
    after = now.rows[place]
    if row.details is none and is_merged(compared, entry.holder) { continue }
    expect after.is_present() and not is_new.has(place)
    expect not are_different_kinds(row.kind, after.kind)
    is_in_new_folder =
      entry.holder is some(holder) and is_new.has(now.row_of.get(holder) else place)
    expect not is_in_new_folder or mixes_up_folders(drive, then) or mixes_up_folders(drive, now)
  }

  for at, row in now.rows {
    words = found.count(change => change.after == at)
    is_left_behind = found.any(change => change.word is :moved and change.place_row == at)
    is_known = stayed.has(at) or is_left_behind or was_there(compared, row)
    expect if row.is_present() { words > 0 or is_known } else { words == 0 }
    expect words <= 1 or row.kind is :folder and not is_new.has(at)
  }

  leaders = folding.leaders_of(now.rows, found)
  for at, leader in leaders {
    expect leaders[leader] == leader and found[leader].word == found[at].word
  }
}
