// Finds the folders where silence doesn't mean that nothing has changed.
import ./comparison { Comparison }
import ./picture { Row }

// This restates the rule, without the code's helpers.
spec fn is_unvouched(comparison: Comparison, row: Row) -> Bool {
  if row.kind is not :folder or row.fate is not :present or row.kept is not none { return false }

  number = row.folder else return true
  number < comparison.now.atlas.folders.size
    and every look in comparison.now.atlas.folders[number].looks {
      if look.visit.outcome is :listed { look.survey < comparison.then.atlas.origins.size }
    }
}

fn is_unchecked(comparison: Comparison, row: Row) -> Bool {
  claim result == is_unvouched(comparison, row)

  if row.kind is not :folder or not row.is_present() or row.kept is not none { return false }
  looks = comparison.now.atlas.folders[row.folder else return true].looks
  looks.all(look => comparison.is_earlier(look) or look.visit.outcome is not :listed)
}

// Returns the row of each topmost one, in order, with the number of folders that it stands for.
pub fn find(comparison: Comparison) -> Map<Size, Int> {
  claim result.values().sum() == comparison.now.rows.count(row => is_unvouched(comparison, row))
  claim every top, _ in result {
    top < comparison.now.rows.size and is_unvouched(comparison, comparison.now.rows[top])
  }

  var tops = Map<Size, Size>(), counts = Map<Size, Int>()
  for at, row in comparison.now.rows {
    invariant every _, top in tops { counts.has(top) }

    if not is_unchecked(comparison, row) { continue }
    top = if row.parent is some(parent) { tops.get(parent) else at } else { at }
    tops[at] = top
    counts.increment(top)
  }

  counts
}
