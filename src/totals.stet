// Counts what's in the picture. Overlapping surveys already share their rows, so what's left to
// find is a file with two rows: it has a hard link, or it was seen both before and after a move.
import system { FileTime }
import ./picture { Row }
import ./survey { Details }

// Linking or moving a file keeps all three.
pub data FileId { inode: Int, size: Int, modified: FileTime }

// Returns none if the row isn't a file that's there, or if it can only be told by its path.
pub fn file_id(row: Row) -> FileId? {
  claim if row.fate is :present
      and row.kind is :file
      and row.details is some(seen)
      and (seen.links > 1 or has_fine_time(seen)) {
    result is some(id)
      and id.inode == seen.inode
      and id.size == seen.size
      and id.modified.seconds == seen.modified.seconds
      and id.modified.subsecond_nanos == seen.modified.subsecond_nanos / 1000 * 1000
  } else {
    result is none
  }

  if not row.is_present() or row.kind is not :file { return none }
  details = try row.details

  // With whole seconds and made-up inode numbers, two files could match by chance.
  if details.links <= 1 and not is_finely_timed(row) { return none }
  FileId { inode: details.inode, size: details.size, modified: survey.to_micros(details.modified) }
}

// Unzipping sets a modification time in whole seconds, but it can't set the change time.
fn is_finely_timed(row: Row) -> Bool {
  details = row.details else return false
  survey.is_exact(details.modified) or survey.is_exact(details.changed)
}

// Gives two rows the same key if they're one file. A hard link that was seen in whole seconds is
// only known to be a finely timed file if that was seen with a link too.
fn file_keys(rows: [Row]) -> List<(FileId, Bool)?> {
  claim result.size == rows.size
  claim every a in 0..rows.size {
    every b in 0..rows.size {
      (result[a] is not none and result[a] == result[b]) == are_one_file(rows, rows[a], rows[b])
    }
  }

  linked = Set.of(rows.filter_map(row => {
    if is_finely_timed(row) and (row.details?.links else 0) > 1 { file_id(row) } else { none }
  }))

  rows.map(row => file_id(row).map(id => (id, is_finely_timed(row) or linked.has(id))))
}

// For each row that repeats a file, returns the first row that has it.
pub fn originals(rows: [Row]) -> List<Size?> {
  claim result.size == rows.size
  claim every at in 0..rows.size { is_original_of(rows, at, result[at]) }

  keys = file_keys(rows)
  var first_rows = Map<(FileId, Bool), Size>(), found = List<Size?>()
  for at, key in keys {
    invariant found.size == at
    invariant every done in 0..at { is_original_of(rows, done, found[done]) }
    invariant every id, first in first_rows {
      first < at and keys[first] == id and is_first(rows, first)
    }

    invariant every done in 0..at {
      if keys[done] is some(id) { first_rows.has(id) }
    }

    var original: Size? = none
    if key is some(id) {
      original = first_rows.get(id)
      if original is none { first_rows[id] = at }
    }

    found.push(original)
  }

  found
}

spec fn has_fine_time(seen: Details) -> Bool {
  seen.modified.subsecond_nanos != 0 or seen.changed.subsecond_nanos != 0
}

spec fn is_file_there(row: Row) -> Bool { row.kind is :file and row.fate is :present }

// These restate rule 4 of NOTES.md for files, without the code's helpers.
spec fn are_alike(a: Row, b: Row) -> Bool {
  (some(one), some(other)) = (a.details, b.details) else return false
  is_file_there(a)
    and is_file_there(b)
    and one.inode == other.inode
    and one.size == other.size
    and one.modified.seconds == other.modified.seconds
    and one.modified.subsecond_nanos / 1000 == other.modified.subsecond_nanos / 1000
    and (has_fine_time(one) and has_fine_time(other) or one.links > 1 and other.links > 1)
}

// They're alike, or are both like a third.
spec fn are_one_file(rows: [Row], a: Row, b: Row) -> Bool {
  any row in rows { are_alike(a, row) and are_alike(row, b) }
}

spec fn is_first(rows: [Row], at: Int) -> Bool {
  0 <= at < rows.size and every earlier in 0..at { not are_one_file(rows, rows[earlier], rows[at]) }
}

spec fn is_original_of(rows: [Row], at: Int, original: Size?) -> Bool {
  first = original else return is_first(rows, at)
  first < at < rows.size and is_first(rows, first) and are_one_file(rows, rows[first], rows[at])
}

// `unsized` of the files were seen only by name. `repeats` are further names of counted files.
pub data Totals {
  folders: Int = 0,
  files: Int = 0,
  others: Int = 0,
  bytes: i128 = 0,
  unsized: Int = 0,
  repeats: Int = 0,
}

spec fn is_counted_file(rows: [Row], at: Int) -> Bool {
  is_first(rows, at) and is_file_there(rows[at])
}

spec fn files_before(rows: [Row], end: Int) -> Int {
  range_list(0, end).count(at => is_counted_file(rows, at))
}

spec fn bytes_before(rows: [Row], end: Int) -> Int {
  range_list(0, end)
    .sum(at => if is_counted_file(rows, at) { rows[at].details?.size else 0 } else { 0 })
}

spec fn is_counted_folder(row: Row) -> Bool { row.kind is :folder and row.fate is :present }

pub fn add_up(rows: [Row]) -> Totals {
  // Each file that's there counts at its first row, and at no other.
  claim result.files == files_before(rows, rows.size)
  claim result.bytes == bytes_before(rows, rows.size)

  // A folder doesn't count at a place that it has left.
  claim result.folders == rows.count(row => is_counted_folder(row))

  var totals = Totals {}
  for at, original in originals(rows) {
    invariant totals.files == files_before(rows, at) and totals.bytes == bytes_before(rows, at)
    invariant totals.folders == rows[..at].count(done => is_counted_folder(done))

    row = rows[at]
    if not row.is_present() { continue }
    match row.kind {
      :folder => totals.folders += 1
      :link | :special | :unknown => totals.others += 1
      :file if original is not none => totals.repeats += 1
      :file => {
        totals.files += 1
        if row.details is some(details) {
          totals.bytes += details.size
        } else {
          totals.unsized += 1
        }
      }
    }
  }

  totals
}
