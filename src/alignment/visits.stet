// Numbers the visits of all the surveys, and compares two of them.
part of alignment

// One visit, and where it stands in its survey. Spots are numbered through all the surveys in
// order.
type Spot {
  survey: Size,
  visit: read Visit,
  parent: Size? = none,
  name: Str = "",
  children: List<Size> = [],
  route: Text = "",  // from the survey's mount, such as /north/camp
}

fn Spot.inode(self) -> Int { @visit.details.inode }

fn Spot.has_exact_times(self) -> Bool { survey.is_exact(@visit.details.changed) }

fn spots_of(surveys: [Survey]) -> List<Spot> {
  var spots = List<Spot>()
  for number, taken in surveys {
    first = spots.size
    for visit in taken.visits { spots.push(Spot { survey: number, visit }) }
    for at, visit in taken.visits {
      for name, entry in visit.entries {
        child = first + (entry.visit else continue)
        route = "{spots[first + at].route}/{name}"
        spots[child] = Spot {
          survey: number,
          visit: spots[child].visit,
          parent: first + at,
          name,
          route,
        }

        spots[first + at].children.push(child)
      }
    }
  }

  spots
}

fn parent_of(spots: [Spot], spot: Spot) -> read Spot {
  spots[spot.parent else panic("a namesake is in a folder")]
}

fn top_above(spots: [Spot], number: Size) -> Size {
  var top = number
  while spots[top].parent is some(parent) { top = parent }
  top
}

fn surveys_of(a: Spot, b: Spot) -> (Size, Size) {
  (min(a.survey, b.survey), max(a.survey, b.survey))
}

// Whether one route may be the other, seen from a mount that's further down.
fn routes_agree(a: Spot, b: Spot) -> Bool {
  a.route.ends_with(b.route) or b.route.ends_with(a.route)
}

// Evidence that fits two folders in one survey, as it does a snapshot's, says nothing about either.
fn unambiguous(spots: [Spot], numbers: [Size]) -> List<Size> {
  numbers.chunks_by(number => spots[number].survey).filter_map(run => {
    if run.size == 1 { run[0] } else { none }
  })
}

fn is_untouched(a: Details, b: Details) -> Bool { survey.compare_times(a.changed, b.changed) == 0 }

// How many entries have the same name and change time in both. Moving or copying one sets that.
fn untouched_entries(a: Spot, b: Spot) -> Int {
  a.visit.entries.count((name, entry) => {
    (some(one), some(other)) = (entry.details, b.visit.entries.get(name)?.details) else return false
    is_untouched(one, other)
  })
}

fn lacks_birth_times(taken: Survey) -> Bool { taken.visits.all(visit => visit.created is none) }
