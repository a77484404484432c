// Lets a folder's line stand for the entries in it that have the same word.
import ./changes { Change, Word }
import ./picture { Row }

// `leaders` has, for each change, one that stands for it. They lead to one that stands for itself.
fn topmost(leaders: [Size], inner: Size) -> Size {
  var at = inner
  while leaders[at] != at { at = leaders[at] }
  at
}

// For each change, returns the position of the one whose line accounts for it.
pub fn leaders_of(rows: [Row], found: [Change]) -> List<Size> {
  var folders = Map<(Word, Size), Size>()
  for at, change in found {
    if change.word is :added | :found | :gone {
      folders[(change.word, change.folder else continue)] = at
    }
  }

  // Two folders that changed places before they went can each be in the other. Following the first
  // one up then leads back to the second, which keeps its line.
  var leaders = List.filled_by(found.size, at => Size(at))
  for at, change in found {
    above = rows[rows[change.place].parent else continue].folder else panic("a parent is a folder")
    leaders[at] = topmost(leaders, folders.get((change.word, above)) else continue)
  }

  List.filled_by(found.size, at => topmost(leaders, at))
}
