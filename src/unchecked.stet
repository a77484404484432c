// Finds the folders where silence doesn't mean that nothing has changed.
import ./comparison { Comparison }
import ./picture { Row }

fn is_unchecked(comparison: Comparison, row: Row) -> Bool {
  if row.kind is not :folder or not row.is_present() or row.kept is not none { return false }
  looks = comparison.now.atlas.folders[row.folder else return true].looks
  looks.all(look => comparison.is_earlier(look) or look.visit.outcome is not :listed)
}

// Returns the row of each topmost one, in order, with the number of folders that it stands for.
pub fn find(comparison: Comparison) -> Map<Size, Int> {
  var tops = Map<Size, Size>(), counts = Map<Size, Int>()
  for at, row in comparison.now.rows {
    if not is_unchecked(comparison, row) { continue }
    top = if row.parent is some(parent) { tops.get(parent) else at } else { at }
    tops[at] = top
    counts.increment(top)
  }

  counts
}
