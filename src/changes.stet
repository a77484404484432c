// Gives a word to each entry that differs between the two inventories.
import ./comparison { Comparison }
import ./evidence { Look }
import ./picture { Picture, Row, Source, source_of }
import ./renames { Guess }
import ./survey { Details }
import ./traces { Trace, are_different_kinds }

pub type Word = moved | gone | changed

pub data Change {
  word: Word,
  place: Size,    // the present row whose path it's reported at
  folder: Size?,  // the folder that it is
  before: Size?,  // its row then
  after: Size?,   // its row now
  source: Source,
}

fn change_of(trace: Trace, word: Word, after: Size?, source: Source) -> Change {
  Change { word, place: trace.place, folder: trace.folder, before: trace.row, after, source }
}

fn is_edited(before: Details, after: Details) -> Bool {
  before.size != after.size or survey.compare_times(before.modified, after.modified) != 0
}

// Returns none if the folder is where it was.
fn change_to_folder(now: Picture, trace: Trace, folder: Size) -> Change? {
  at = now.row_of.get(folder)
    else return change_of(trace, :moved, none, source_of(now.atlas.folders[folder].latest()))
  row = now.rows[at]
  if row.gone is some(missed) { return change_of(trace, :gone, none, missed) }
  if at == trace.place { return none }
  change_of(trace, :moved, at, guess_for(row)?.missed else row.seen)
}

// Why this row's own folder is kept, if it is.
pub fn guess_for(row: Row) -> Guess? {
  if row.parent is none { row.kept } else { none }
}

// The looks at the folder that a row is in.
fn looks_around(now: Picture, row: Row) -> [Look] {
  parent = row.parent else return []
  now.atlas.folders[now.rows[parent].folder else panic("a parent is a folder")].looks
}

// The look that first missed an entry or found something else there, on the way to what `row`
// shows.
fn replaced_by(now: Picture, before: Row, row: Row) -> Source {
  var first = row.seen
  for look in reverse looks_around(now, row) {
    if look.visit.span.ended > row.seen.span.ended { continue }
    if look.visit.entries.get(row.name()) is some(entry) {
      if not are_different_kinds(before.kind, entry.kind) { break }
    } else if not look.visit.outcome.is_complete {
      continue
    }

    first = source_of(look)
  }

  first
}

// This is for an entry that's known only by its place.
fn change_in_place(comparison: Comparison, trace: Trace) -> Change? {
  (before, row) = (comparison.then.rows[trace.row], comparison.now.rows[trace.place])
  if are_different_kinds(before.kind, row.kind) {
    return change_of(trace, :gone, none, replaced_by(comparison.now, before, row))
  }

  if row.gone is some(missed) { return change_of(trace, :gone, none, missed) }
  if before.kind is not :file or not is_edited(try before.details, try row.details) { return none }
  change_of(trace, :changed, trace.place, row.seen)
}

// Returns them in the order of the present inventory.
pub fn find(comparison: Comparison) -> List<Change> {
  traces.find(comparison).filter_map(trace => {
    if trace.folder is some(folder) {
      change_to_folder(comparison.now, trace, folder)
    } else {
      change_in_place(comparison, trace)
    }
  })
}
