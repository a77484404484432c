// Pairs the names that files had with the ones that they've gained.
import ./comparison { Comparison }
import ./picture { Row }
import ./survey { Details }
import ./totals
import ./traces { Trace, are_different_kinds }

pub fn is_edited(before: Details?, after: Details?) -> Bool {
  (some(one), some(other)) = (before, after) else return false
  one.size != other.size or survey.compare_times(one.modified, other.modified) != 0
}

// Whether a name has passed from one file to another. A different inode number alone doesn't show
// that, since some mounts make them up.
pub fn is_another_file(before: Details?, after: Details?) -> Bool {
  (some(one), some(other)) = (before, after) else return false
  one.inode != other.inode
    and (is_edited(one, other) or survey.compare_times(one.changed, other.changed) != 0)
}

// Whether the name that an entry had is no longer its own. `row` is its place now.
pub fn has_left(before: Row, row: Row) -> Bool {
  not row.is_present()
    or are_different_kinds(before.kind, row.kind)
    or is_another_file(before.details, row.details)
}

fn has_one_name(file: Row) -> Bool { (file.details?.links else 0) <= 1 }

// Some mounts show no links. A move between the two sightings would have set the change time.
fn are_seen_together(one: Row, other: Row) -> Bool {
  (some(first), some(second)) = (one.details, other.details) else return false
  one.seen.survey == other.seen.survey and first.changed == second.changed
}

// The names that one file had, and may have left. Those that are `lingering` are still in the
// inventory, and showed no hard link.
type OldNames { left: Deque<Trace> = Deque(), lingering: Deque<Trace> = Deque() }

fn OldNames.next_for(edit self, rows: [Row], file: Row) -> Trace? {
  if @left.pop_front() is some(trace) { return trace }
  stale = rows[(try @lingering.first()).place]
  if has_one_name(file) and not are_seen_together(stale, file) {
    @lingering.pop_front()
  } else {
    none
  }
}

// For the row that each moved file has now, returns the trace of its old name.
pub fn find(comparison: Comparison, traced: [Trace]) -> Map<Size, Trace> {
  (then, now) = (comparison.then.rows, comparison.now.rows)

  var unmoved = List.filled(now.size, false)
  for trace in traced {
    if not has_left(then[trace.row], now[trace.place]) { unmoved[trace.place] = true }
  }

  // A file is known by its first row among both inventories, so the totals' rule decides.
  firsts = totals.originals(then + now)
  var new_names = List<(Size, Size)>(), files = Map<Size, OldNames>()
  for at, is_unmoved in unmoved {
    if is_unmoved { continue }
    file = firsts[then.size + at] else continue
    new_names.push((at, file))
    files[file] = OldNames {}
  }

  for trace in traced {
    edit names = files.get(firsts[trace.row] else trace.row) else continue
    if has_left(then[trace.row], now[trace.place]) {
      names.left.push_back(trace)
    } else if has_one_name(then[trace.row]) {
      names.lingering.push_back(trace)
    }
  }

  var moves = Map<Size, Trace>()
  for (at, file) in new_names {
    trace = files[file].next_for(now, now[at]) else continue
    moves[at] = trace
  }

  moves
}
