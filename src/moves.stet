// Tells what has moved: it pairs the names that files had with the ones that they've gained.
import ./comparison { Comparison }
import ./picture { Picture, Row }
import ./survey { Details, are_different_kinds }
import ./totals
import ./traces { Trace }

// Whether a name has passed from one file to another. A different inode number alone doesn't show
// that, since some mounts make them up.
pub fn is_another_file(before: Details?, after: Details?) -> Bool {
  (some(one), some(other)) = (before, after) else return false
  one.inode != other.inode
    and (survey.is_edited(one, other) or not survey.change_times_agree(one, other))
}

// Whether the name that an entry had is no longer its own. `row` stands for its place now.
pub fn has_left(before: Row, row: Row) -> Bool {
  not row.is_present()
    or are_different_kinds(before.kind, row.kind)
    or is_another_file(before.details, row.details)
}

fn has_one_name(file: Row) -> Bool { (file.details?.links else 0) <= 1 }

fn top_of(rows: [Row], inner: Size) -> Size {
  var at = inner
  while rows[at].parent is some(parent) { at = parent }
  at
}

// Whether an earlier listing shows that this row is new, or that a folder above it is.
fn is_known_to_be_new(comparison: Comparison, at: Size) -> Bool {
  var row = at
  while not comparison.was_absent(comparison.now.rows[row]) {
    looks = comparison.now.looks_around(comparison.now.rows[row])
    if looks.any(look => comparison.is_earlier(look)) { return false }
    row = comparison.now.rows[row].parent else return false
  }

  true
}

// Without a birth time, a folder that has moved and changed is shown twice, with one inode number.
fn are_in_twin_folders(picture: Picture, a: Size, b: Size) -> Bool {
  rows = picture.rows
  (some(one), some(other)) = (rows[a].parent, rows[b].parent) else return false
  one != other
    and [a, b].any(at => picture.looks_around(rows[at]).all(look => look.visit.created is none))
    and rows[one].details?.inode == rows[other].details?.inode
    and top_of(rows, one) == top_of(rows, other)
}

// Whether a drive that stayed as it was could give an entry both these rows, through links that a
// mount doesn't show, a start that's mounted in two places, or pieces that haven't been joined.
// Moving the entry itself would have set its change time.
pub fn may_both_hold(comparison: Comparison, stale: Size, fresh: Size) -> Bool {
  rows = comparison.now.rows
  (some(one), some(other)) = (rows[stale].details, rows[fresh].details) else return false
  if rows[stale].missed() is not none or rows[stale].kept is not none { return false }
  if not survey.change_times_agree(one, other) { return false }
  rows[stale].seen.survey == rows[fresh].seen.survey
    or not is_known_to_be_new(comparison, fresh)
      and not are_in_twin_folders(comparison.now, stale, fresh)
}

// The names that one file had, and may have left. Those that are `lingering` are still in the
// inventory, and showed no hard link.
type OldNames { left: Deque<Trace> = Deque(), lingering: Deque<Trace> = Deque() }

fn OldNames.next_for(edit self, comparison: Comparison, at: Size) -> Trace? {
  if @left.pop_front() is some(trace) { return trace }
  stale = try @lingering.first()
  if not has_one_name(comparison.now.rows[at]) or may_both_hold(comparison, stale.place_row, at) {
    return none
  }

  @lingering.pop_front()
}

// For the row that each moved file has now, returns the trace of its old name.
pub fn find(comparison: Comparison, traced: [Trace]) -> Map<Size, Trace> {
  (then, now) = (comparison.then.rows, comparison.now.rows)

  var unmoved = List.filled(now.size, false)
  for trace in traced {
    if not has_left(then[trace.row], now[trace.place_row]) { unmoved[trace.place_row] = true }
  }

  // A file is known by its first row among both inventories, so the totals' rule decides.
  firsts = totals.originals(then + now)
  var new_names = List<(Size, Size)>(), files = Map<Size, OldNames>()
  for at, is_unmoved in unmoved {
    if is_unmoved { continue }
    file = firsts[then.size + at] else continue
    new_names.push((at, file))
    files[file] = OldNames {}
  }

  for trace in traced {
    edit names = files.get(firsts[trace.row] else trace.row) else continue
    if has_left(then[trace.row], now[trace.place_row]) {
      names.left.push_back(trace)
    } else if has_one_name(then[trace.row]) {
      names.lingering.push_back(trace)
    }
  }

  var moves = Map<Size, Trace>()
  for (at, file) in new_names {
    trace = files[file].next_for(comparison, at) else continue
    moves[at] = trace
  }

  moves
}
