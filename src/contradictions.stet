// Finds what the surveys say that ordinary changes to the drive don't explain.
import ./atlas { Folder }
import ./evidence { Look }
import ./picture { Picture, Source, source_of }
import ./survey { Details, Entry }
import ./totals

pub type Conflict =
  | simultaneous      // two looks at the same time disagree
  | unexplained       // two looks disagree, though the drive recorded no change between them
  | backwards         // the later look saw the older state
  | two_places(Text)  // it was also seen at this other path, and can't be at both

// `said` is what each of the two sources found.
pub data Contradiction { path: Text, conflict: Conflict, sources: [Source; 2], said: [Text; 2] }

pub fn find(picture: Picture) -> List<Contradiction> {
  var found = List<Contradiction>()
  for at, original in totals.originals(picture.rows) {
    row = picture.rows[at]
    if row.gone is not none { continue }
    if row.folder is some(number) {
      found.append(in_folder(picture.atlas.folders[number], row.path))
    }

    other = picture.rows[other_place(picture, at, original) else continue]
    found.push(Contradiction {
      path: row.path,
      conflict: :two_places(other.path),
      sources: [row.seen, other.seen],
      said: ["saw it here", "saw it there"],
    })
  }

  found
}

// The other row of a folder, or of a file that has no hard link, if both are still believed.
fn other_place(picture: Picture, at: Size, original: Size?) -> Size? {
  row = picture.rows[at]
  if row.moved_to is some(folder) { return picture.row_of.get(folder) }
  other = picture.rows[try original]
  has_one_name = row.details?.links == 1 and other.details?.links == 1
  if has_one_name and row.seen.survey != other.seen.survey { original } else { none }
}

fn in_folder(folder: Folder, path: Str) -> List<Contradiction> {
  var found = List<Contradiction>()
  looks = folder.looks
  if looks.size < 2 { return found }
  for at in 1..looks.size {
    (first, second) = (looks[at - 1].visit, looks[at].visit)
    is_later = second.got_in() and first.span.is_before(second.span)
    if is_later and went_back(first.details, second.details) {
      found.push(Contradiction {
        path,
        conflict: :backwards,
        sources: [source_of(looks[at - 1]), source_of(looks[at])],
        said: ["saw a newer state", "saw an older one"],
      })
    }
  }

  for name in folder.names() {
    if about_name(looks, path, name) is some(contradiction) { found.push(contradiction) }
  }

  found
}

// Compares each look that says something about the name with the one before it, and returns the
// latest contradiction.
fn about_name(looks: [Look], path: Str, name: Str) -> Contradiction? {
  var next: Size? = none
  for at, first in reverse looks {
    if not first.saw(name) and not first.missed(name) { continue }
    second = looks[replace(edit next, at) else continue]
    conflict = conflict_between(first, second, name) else continue
    return Contradiction {
      path: survey.join_path(path, name),
      conflict,
      sources: [source_of(first), source_of(second)],
      said: [testimony(first, name), testimony(second, name)],
    }
  }

  none
}

// `second` ended no earlier than `first`.
fn conflict_between(first: Look, second: Look, name: Str) -> Conflict? {
  one = first.visit.entries.get(name) else {
    return if second.saw(name) { unless_changed(first, second) } else { none }
  }

  other = second.visit.entries.get(name) else return unless_changed(first, second)
  if one.kind is :unknown or other.kind is :unknown { return none }
  if one.kind != other.kind { return unless_changed(first, second) }

  // A folder's own state is compared in its own looks.
  if one.kind is :folder { return none }
  (before, after) = (try one.details, try other.details)
  differs = before.size != after.size or survey.compare_times(before.modified, after.modified) != 0
  if not first.is_before(second) {
    return if differs { :simultaneous } else { none }
  }

  if went_back(before, after) { return :backwards }
  if differs and is_unchanged(before, after) { :unexplained } else { none }
}

// The two looks disagree about what has a name, which takes a change to the folder between them.
fn unless_changed(first: Look, second: Look) -> Conflict? {
  if not first.is_before(second) { return :simultaneous }
  is_settled = first.visit.outcome is not :unsettled | :failed
  if is_settled and is_unchanged(first.visit.details, second.visit.details) {
    :unexplained
  } else {
    none
  }
}

// Change times come from the drive's clock, and users can't set them back.
fn went_back(before: Details, after: Details) -> Bool {
  before.inode == after.inode and survey.compare_times(before.changed, after.changed) > 0
}

fn is_unchanged(before: Details, after: Details) -> Bool {
  before.inode == after.inode
    and survey.is_exact(before.changed)
    and survey.is_exact(after.changed)
    and survey.compare_times(before.changed, after.changed) == 0
}

fn testimony(look: Look, name: Str) -> Text {
  entry = look.visit.entries.get(name) else return "found nothing"
  match entry {
    Entry { kind: :file, details: some(details), .. } => {
      "saw a file of {details.size.with_noun("byte", "bytes")}"
    }
    Entry { kind: :unknown | :special, .. } => "saw something"
    else => "saw a {entry.kind.word}"
  }
}
