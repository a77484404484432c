// Finds where each entry of the earlier inventory stood, among the rows of the present one. The two
// may align their folders differently, so this goes by the visits, which they share.
import ./comparison { Comparison }
import ./evidence { Look }
import ./picture { Picture, Row, source_of }
import ./survey { are_different_kinds }

// `row` is an entry's row then. `place_row` is the row that stands for its place now,
// and `folder` is the folder that it is, by the present numbers.
pub data Trace { row: Size, place_row: Size, folder: Size? }

// A name in a folder, which is given by its row. Several rows may have had one place in turn.
pub data Place { parent: Size?, path: Str }

pub fn place_of(row: Row) -> Place { Place { parent: row.parent, path: row.path } }

// A picture's rows, by their parent's row, their name and the folder that they stand for. With no
// folder, it's the first row that has the name. `missing` has the old place of each kept folder.
type RowIndex {
  picture: read Picture,
  rows: Map<(Size, Str, Size?), Size>,
  missing: Map<Size, Size>,
}

fn RowIndex.of(picture: Picture) -> RowIndex {
  var rows = Map<(Size, Str, Size?), Size>(), missing = Map<Size, Size>()
  for at, row in reverse picture.rows {
    parent = row.parent else continue
    rows[(parent, row.name(), none)] = at
    folder = row.which_folder() else continue
    rows[(parent, row.name(), folder)] = at
    if row.fate is :may_be_renamed(_, _) { missing[folder] = at }
  }

  RowIndex { picture, rows, missing }
}

// Traces what this look saw under the name.
fn RowIndex.trace(self, at: Size, look: Look, name: Str) -> Trace? {
  folder = @picture.atlas.folder_at(look, name)
  parent =
    @picture.row_of.get(@picture.atlas.folder_of(look)) else return @trace_piece(at, try folder)
  place_row = @rows.get((parent, name, folder)) else panic("everything that was seen has a row")
  row = @picture.rows[place_row]

  // A bare name is taken to have been whatever has it now.
  if are_different_kinds(look.visit.entries[name].kind, row.kind) {
    Trace { row: at, place_row, folder: none }
  } else {
    Trace { row: at, place_row, folder: row.which_folder() }
  }
}

// A piece had no place, so wherever it has turned up is where it was, unless it has gone missing
// from there. There's no trace if it's now just on the way down to a piece.
fn RowIndex.trace_piece(self, at: Size, folder: Size, was_kept: Bool = false) -> Trace? {
  lost_from = if was_kept { none } else { @missing.get(folder) }
  Trace { row: at, place_row: try (lost_from else @picture.row_of.get(folder)), folder }
}

// For each folder whose parent is left out of the picture, the last look that passed down to it.
fn ways_down(picture: Picture) -> Map<Size, (read Look, Str)> {
  var ways = Map<Size, (read Look, Str)>()
  for number, folder in picture.atlas.folders {
    if picture.row_of.has(number) { continue }
    for look in folder.looks {
      for name, _ in look.visit.entries {
        ways[picture.atlas.folder_at(look, name) else continue] = (look, name)
      }
    }
  }

  ways
}

// Returns the position of the look that a row shows, among those at its parent. A folder may have
// turned out to be several that had its name in turn. So there's also a look for each other one
// that's among the `holders` of what was there.
fn sightings(comparison: Comparison, looks: [Look], row: Row, holders: Set<Size>) -> List<Size> {
  (then, now, name) = (comparison.then.atlas, comparison.now.atlas, row.name())
  shown = looks.find_last_where(look => source_of(look) == row.seen and look.saw(name))
    else panic("a row's source saw it")
  var found: List<Size> = [shown]
  if row.folder is none { return found }
  for at, look in reverse looks {
    folder = now.folder_at(look, name) else continue
    if then.folder_at(look, name) != row.folder or not holders.has(folder) { continue }
    if found.all(other => now.folder_at(looks[other], name) != folder) { found.push(at) }
  }

  found
}

// The top of a piece may have turned out to be several folders in the same way.
fn trace_top(
  comparison: Comparison,
  index: RowIndex,
  at: Size,
  way: (read Look, Str)?,
  holders: Set<Size>,
) -> List<Trace?> {
  (row, now) = (comparison.then.rows[at], comparison.now.atlas)
  top = comparison.then.atlas.folders[row.folder_number()]
  was_kept = row.kept is not none
  shown = if way is some((look, name)) {
    index.trace(at, look, name)
  } else {
    index.trace_piece(at, now.folder_of(top.latest()), was_kept)
  }

  var traces: List<Trace?> = [shown]
  for look in top.looks {
    other = now.folder_of(look)
    if other != shown?.folder and holders.has(other) {
      traces.push(index.trace_piece(at, other, was_kept))
    }
  }

  traces
}

// This goes backward, so that it has met a folder's contents before the folder.
fn trace_all(comparison: Comparison) -> List<Trace> {
  (then, now) = (comparison.then, comparison.now)
  (index, ways) = (RowIndex.of(now), ways_down(then))
  var traces = List<Trace?>(), holders = Set<Size>()
  for at, row in reverse then.rows {
    if not row.is_present() { continue }
    if row.parent is none {
      way = ways.get(row.folder_number())
      traces.append(trace_top(comparison, index, at, way, holders))
      continue
    }

    looks = then.looks_around(row)
    for position in sightings(comparison, looks, row, holders) {
      look = looks[position]
      holders.add(now.atlas.folder_of(look))
      traces.push(index.trace(at, look, row.name()))
    }
  }

  traces.filter_map(trace => trace)
}

// Returns them in the order of their places. Pieces that have turned out to overlap can both have
// an entry, and then the last sight of its details stands for it.
pub fn find(comparison: Comparison) -> List<Trace> {
  (then, now) = (comparison.then.rows, comparison.now.rows)
  var traces = trace_all(comparison)
  measured = Map.of_pairs(traces.filter_map(trace => {
    if then[trace.row].details is none { none } else { (place_of(now[trace.place_row]), trace.row) }
  }))

  traces.retain(trace => {
    row = then[trace.row]
    if row.details is not none { return true }
    twin = then[measured.get(place_of(now[trace.place_row])) else return true]
    twin.parent == row.parent or are_different_kinds(twin.kind, row.kind)
  })

  traces.sort_by(trace => {
    row = then[trace.row]
    is_replaced = are_different_kinds(row.kind, now[trace.place_row].kind)
    (trace.place_row, is_replaced, row.details is none, -row.seen.span.ended.micros())
  })

  traces.dedup_by(trace => {
    (trace.place_row, are_different_kinds(then[trace.row].kind, now[trace.place_row].kind))
  })

  traces
}
