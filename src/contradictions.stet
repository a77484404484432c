// Finds what the surveys say that ordinary changes to the drive don't explain.
import ./atlas { Atlas }
import ./evidence { Look }
import ./picture { Picture, Source, source_of }
import ./survey { Details, Entry }
import ./totals

pub type Conflict =
  | simultaneous      // two looks at the same time disagree
  | unexplained       // two looks disagree, though the drive recorded no change between them
  | backwards         // the later look saw the older state
  | two_places(Text)  // it was also seen at this other path, and can't be at both

// `said` is what each of the two sources found.
pub data Contradiction { path: Text, conflict: Conflict, sources: [Source; 2], said: [Text; 2] }

pub fn find(picture: Picture) -> List<Contradiction> {
  var found = List<Contradiction>()
  for at, original in totals.originals(picture.rows) {
    row = picture.rows[at]
    if row.missed() is not none { continue }
    if row.folder is some(number) { found.append(in_folder(picture.atlas, number, row.path)) }

    other = picture.rows[other_place(picture, at, original) else continue]
    found.push(Contradiction {
      path: row.path,
      conflict: :two_places(other.path),
      sources: [row.seen, other.seen],
      said: ["saw it here", "saw it there"],
    })
  }

  found
}

// The other row of a folder, or of a file that has no hard link, if both are still believed.
fn other_place(picture: Picture, at: Size, original: Size?) -> Size? {
  row = picture.rows[at]
  if row.folder_elsewhere() is some(folder) { return picture.row_of.get(folder) }
  other = picture.rows[try original]
  has_one_name = row.details?.links == 1 and other.details?.links == 1
  if has_one_name and row.seen.survey != other.seen.survey { original } else { none }
}

fn in_folder(atlas: Atlas, number: Size, path: Str) -> List<Contradiction> {
  var found = List<Contradiction>()
  folder = atlas.folders[number]
  looks = folder.looks
  if looks.size < 2 { return found }
  if about_folder(looks, path) is some(contradiction) { found.push(contradiction) }
  for name in folder.names() {
    if about_name(atlas, looks, path, name) is some(contradiction) { found.push(contradiction) }
  }

  found
}

// This and `about_name` compare every two looks, since one between them may say less than they do.
// Each returns the latest contradiction.
fn about_folder(looks: [Look], path: Str) -> Contradiction? {
  for at, second in reverse looks {
    if not second.visit.got_in() { continue }
    first = looks[..at].last_where(look => {
      look.is_before(second) and went_back(look.visit.details, second.visit.details)
    }) else continue

    return Contradiction {
      path,
      conflict: :backwards,
      sources: [source_of(first), source_of(second)],
      said: ["saw a newer state", "saw an older one"],
    }
  }

  none
}

// What a look found under a name. With no entry, it shows that the name wasn't there.
data Testimony { look: read Look, entry: read Entry? }

fn about_name(atlas: Atlas, looks: [Look], path: Str, name: Str) -> Contradiction? {
  var testimonies = List<Testimony>()
  for look in looks {
    entry = look.visit.entries.get(name)
    if entry is not none or look.missed(name) { testimonies.push(Testimony { look, entry }) }
  }

  // Most entries never change, and there may be hundreds of looks.
  if testimonies.all(other => other.entry == testimonies[0].entry) { return none }
  for at, second in reverse testimonies {
    for first in reverse testimonies[..at] {
      conflict =
        (conflict_between(first, second) else overruled(atlas, first, second, name)) else continue
      return Contradiction {
        path: survey.join_path(path, name),
        conflict,
        sources: [source_of(first.look), source_of(second.look)],
        said: [first.words(), second.words()],
      }
    }
  }

  none
}

// `later` ended no earlier than `earlier`.
fn conflict_between(earlier: Testimony, later: Testimony) -> Conflict? {
  (first, second) = (earlier.look, later.look)
  one = earlier.entry else {
    return if later.entry is not none { unless_changed(first, second) } else { none }
  }

  other = later.entry else return unless_changed(first, second)
  if one.kind is :unknown or other.kind is :unknown { return none }
  if one.kind != other.kind { return unless_changed(first, second) }

  // A folder's own state is compared in its own looks.
  if one.kind is :folder { return none }
  (before, after) = (try one.details, try other.details)
  is_edited = survey.is_edited(before, after)
  if not first.is_before(second) {
    return if is_edited { :simultaneous } else { none }
  }

  if went_back(before, after) { return :backwards }
  if is_edited and survey.is_surely_unchanged(before, after) { :unexplained } else { none }
}

// The two looks disagree about what has a name, which takes a change to the folder between them.
fn unless_changed(first: Look, second: Look) -> Conflict? {
  if not first.is_before(second) { return :simultaneous }
  if first.held_still() and survey.is_surely_unchanged(first.visit.details, second.visit.details) {
    :unexplained
  } else {
    none
  }
}

// An entry that a later look lacks, and that the folder's change time keeps from being gone, is
// always disputed. That includes mounts whose inode numbers differ.
fn overruled(atlas: Atlas, earlier: Testimony, later: Testimony, name: Str) -> Conflict? {
  (first, second) = (earlier.look, later.look)
  one = try earlier.entry

  // With the same inode number, it was at most replaced between the listing and the visit to it.
  if later.entry is some(other) and one.details?.inode == other.details?.inode { return none }
  if not first.is_before(second) or not second.is_no_newer_than(first) { return none }
  if later.entry is not none
      and not atlas.rules_out(second, name, try atlas.folder_at(first, name)) {
    return none
  }

  // `about_folder` reports this one.
  (before, after) = (first.visit.details, second.visit.details)
  if went_back(before, after) { return none }
  if survey.change_times_agree(before, after) { :unexplained } else { :backwards }
}

// Change times come from the drive's clock, and users can't set them back.
fn went_back(before: Details, after: Details) -> Bool {
  before.inode == after.inode and survey.compare_times(before.changed, after.changed) > 0
}

fn Testimony.words(self) -> Text {
  entry = @entry else return "found nothing"
  match entry {
    Entry { kind: :file, details: some(details), .. } => {
      "saw a file of {details.size.with_noun("byte", "bytes")}"
    }
    Entry { kind: :unknown | :special, .. } => "saw something"
    else => "saw a {entry.kind.word}"
  }
}
