// Lets a folder's line stand for the entries in it that have the same word.
import ./changes { Change, Word }
import ./picture { Row }

// A line has the word of all that it stands for. A move or an edit has a line of its own.
spec fn may_stand_for(found: [Change], leader: Int, at: Int) -> Bool {
  0 <= leader < found.size
    and 0 <= at < found.size
    and found[leader].word == found[at].word
    and (leader == at or found[at].word is :added | :found | :gone)
}

spec fn are_alike(found: [Change], leaders: [Size]) -> Bool {
  leaders.size == found.size and every at, leader in leaders { may_stand_for(found, leader, at) }
}

// `leaders` has, for each change, one that stands for it. They lead to one that stands for itself.
fn topmost(found: ProofOnly<[Change]>, leaders: [Size], inner: Size) -> Size {
  proved require are_alike(found, leaders) and inner < leaders.size
  claim result < leaders.size and leaders[result] == result and may_stand_for(found, result, inner)
  claim if leaders[inner] == inner { result == inner }

  var at = inner
  while leaders[at] != at { at = leaders[at] }

  at
}

// For each change, returns the position of the one whose line accounts for it.
pub fn leaders_of(rows: [Row], found: [Change]) -> List<Size> {
  claim are_alike(found, result) and every leader in result { result[leader] == leader }

  var folders = Map<(Word, Size), Size>()
  for at, change in found {
    invariant every key, other in folders {
      other < found.size and found[other].word == key.0 and key.0 is :added | :found | :gone
    }

    if change.word is :added | :found | :gone {
      folders[(change.word, change.folder else continue)] = at
    }
  }

  // Two folders that changed places before they went can each be in the other. Following the first
  // one up then leads back to the second, which keeps its line.
  all: ProofOnly<[Change]> = proof_only(found)
  var leaders = List.filled_by(found.size, at => Size(at))
  for at, change in found {
    invariant are_alike(found, leaders)

    above = rows[rows[change.place_row].parent else continue].folder_number()
    leaders[at] = topmost(all, leaders, folders.get((change.word, above)) else continue)
  }

  List.filled_by(found.size, at => topmost(all, leaders, at))
}
