// Works out which visits, in different surveys, were to the same folder.
//
// Paths can't say, since people mount the drive in different places and folders get moved. So
// visits are joined by evidence, the strongest first: birth times and inode numbers, then contents,
// which only say where a mount's top is, and then names, from the top down.
part alignment/visits, alignment/joiner, alignment/inodes, alignment/mounts, alignment/names

import graph { UnionFind }
import system { FileTime }
import ./survey { Details, Survey, Visit }

// Numbers the folders from 0. `result[s][v]` is the folder that visit v of survey s was to. The
// surveys come oldest first.
pub fn align(surveys: [Survey]) -> List<List<Size>> {
  visits = visits_of(surveys)
  var joiner = Joiner.new(visits)
  joiner.join_by_inodes(visits, surveys)
  joiner.join_by_names_and_inodes(visits)

  // Contents are slow to compare, and add nothing to birth times once all the tops have met.
  if surveys.any(taken => lacks_birth_times(taken)) or Set.of(joiner.tops(visits)).size > 1 {
    joiner.mount_by_contents(visits)
    joiner.mount_by_meetings(visits)
  }

  // A name alone comes last, since it's taken for the latest folder that's known to have had it.
  joiner.join_by_names_alone(visits)

  var folders = Map<Size, Size>()
  var numbers = List.filled(surveys.size, List<Size>())
  for at, visit in visits {
    numbers[visit.survey].push(folders.get_or_insert(joiner.sets.find(at), folders.size))
  }

  numbers
}
