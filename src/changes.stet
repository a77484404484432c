// Gives a word to each entry that differs between the two inventories.
import ./comparison { Comparison }
import ./moves
import ./picture { Picture, Row, Source, missed_by, source_of }
import ./survey { are_different_kinds }
import ./traces { Place, Trace, place_of }

pub type Word = moved | gone | added | found | changed

pub data Change {
  word: Word,
  place_row: Size,  // the present row whose path it's reported at
  folder: Size?,    // the folder that it is
  before: Size?,    // its row then
  after: Size?,     // its row now
  source: Source,
}

fn change_of(trace: Trace, word: Word, after: Size?, source: Source) -> Change {
  Change {
    word,
    place_row: trace.place_row,
    folder: trace.folder,
    before: trace.row,
    after,
    source,
  }
}

// Returns none if the folder is where it was.
fn change_to_folder(comparison: Comparison, trace: Trace, folder: Size) -> Change? {
  now = comparison.now
  at = now.row_of.get(folder)
    else return change_of(trace, :moved, none, source_of(now.atlas.folders[folder].latest()))
  row = now.rows[at]
  if row.missed() is some(missed) { return change_of(trace, :gone, none, missed) }
  if at == trace.place_row or moves.may_both_hold(comparison, trace.place_row, at) { return none }
  change_of(trace, :moved, at, row.kept_as_top()?.missed else row.seen)
}

// The look that first missed an entry or found something else there, on the way to what `row`
// shows.
fn replaced_by(now: Picture, before: Row, row: Row) -> Source {
  is_overwritten = not are_different_kinds(before.kind, row.kind)
  var first = row.seen
  for look in reverse now.looks_around(row) {
    if look.visit.span.ended > row.seen.span.ended { continue }
    if look.visit.entries.get(row.name()) is some(entry) {
      is_other = are_different_kinds(before.kind, entry.kind)
        or is_overwritten and moves.is_another_file(before.details, entry.details)
      if not is_other { break }
    } else if not look.missed(row.name()) {
      continue
    }

    first = source_of(look)
  }

  first
}

// Times are compared to the microsecond, or to the second if either is no finer.
spec fn differ(before: Row, after: Row) -> Bool {
  (some(one), some(other)) = (before.details, after.details) else return false
  (first, second) = (one.modified.subsecond_nanos, other.modified.subsecond_nanos)
  one.size != other.size
    or one.modified.seconds != other.modified.seconds
    or first != 0 and second != 0 and first / 1000 != second / 1000
}

// This is for an entry that's known only by its place, and that nothing has replaced.
fn change_in_place(trace: Trace, before: Row, row: Row) -> Change? {
  claim (result?.word == :gone) == (missed_by(row) is not none)
  claim (result?.word == :changed)
    == (missed_by(row) is none and before.kind is :file and differ(before, row))
  claim result is none or result?.word == :gone or result?.word == :changed

  if row.missed() is some(missed) { return change_of(trace, :gone, none, missed) }
  if before.kind is not :file or not survey.is_edited(before.details, row.details) { return none }
  change_of(trace, :changed, trace.place_row, row.seen)
}

spec fn is_new(rows: [Row], known: Set<Size>, at: Int) -> Bool {
  rows.get(at) is some(row) and row.fate is :present and not known.has(at)
}

// The changes for what's there now, apart from the `known` rows.
fn arrivals(comparison: Comparison, known: Set<Size>, departures: [Change]) -> List<Change> {
  claim result.map(change => change.place_row)
    == range_list(0, comparison.now.rows.size).filter(at => is_new(comparison.now.rows, known, at))

  rows = comparison.now.rows
  vacated = Set.of(departures.filter_map(change => {
    if change.word is :moved | :gone { place_of(rows[change.place_row]) } else { none }
  }))

  var added = Set<Size>(), found = List<Change>()
  for at, row in rows {
    invariant found.map(change => change.place_row)
      == range_list(0, at).filter(done => is_new(rows, known, done))

    if not row.is_present() or known.has(at) { continue }
    is_added = row.parent is some(parent) and added.has(parent)
      or vacated.has(place_of(row))
      or comparison.was_absent(row)
    if is_added { added.add(at) }
    word: Word = if is_added { :added } else { :found }
    found.push(Change {
      word,
      place_row: at,
      folder: row.folder,
      before: none,
      after: at,
      source: row.seen,
    })
  }

  found
}

// The inventory has a name's present entry first, and the changes have its old one first.
fn in_order(rows: [Row], take found: List<Change>) -> List<Change> {
  var firsts = Map.of(found, change => (place_of(rows[change.place_row]), change.place_row))
  for at, row in reverse rows {
    if edit firsts.get(place_of(row)) is some(first) { first = at }
  }

  found.sort_by(change => {
    if change.word is not :moved | :gone { return (change.place_row, 1) }
    (firsts[place_of(rows[change.place_row])], 0)
  })

  found
}

// Returns them in the order of the present inventory.
pub fn find(comparison: Comparison) -> List<Change> {
  (then, now) = (comparison.then, comparison.now)
  traced = traces.find(comparison)
  moved = moves.find(comparison, traced)
  new_names = Map.of_pairs(moved.map((at, trace) => (trace.row, at)))

  // `known` has the present rows of the entries that were there then.
  var departures = List<Change>(), known = Set.of(moved.keys())
  for trace in traced {
    (before, row) = (then.rows[trace.row], now.rows[trace.place_row])
    var change: Change? = none
    if trace.folder is some(folder) {
      change = change_to_folder(comparison, trace, folder)
      if now.row_of.get(folder) is some(at) { known.add(at) }
    } else if new_names.get(trace.row) is some(at) {
      change = change_of(trace, :moved, at, now.rows[at].seen)

      // The old name stays in the inventory until its folder is listed again.
      if not moves.has_left(before, row) and not survey.is_edited(before.details, row.details) {
        known.add(trace.place_row)
      }
    } else if are_different_kinds(before.kind, row.kind) or moved.has(trace.place_row) {
      change = change_of(trace, :gone, none, replaced_by(now, before, row))
    } else {
      change = change_in_place(trace, before, row)
      known.add(trace.place_row)
    }

    departures.push(change else continue)
  }

  in_order(now.rows, departures + arrivals(comparison, known, departures))
}
