// Numbers the visits of all the surveys, and compares two of them.
part of alignment

// A visit's `record`, and where it stands in its survey's tree. Visits are numbered through all the
// surveys in order.
type TreeVisit {
  survey: Size,
  record: read Visit,
  parent: Size? = none,
  name: Str = "",
  children: List<Size> = [],
  route: Text = "",  // from the survey's mount, such as /north/camp
}

fn TreeVisit.inode(self) -> Int { @record.details.inode }

fn TreeVisit.has_exact_times(self) -> Bool { survey.is_exact(@record.details.changed) }

fn visits_of(surveys: [Survey]) -> List<TreeVisit> {
  var visits = List<TreeVisit>()
  for number, taken in surveys {
    first = visits.size
    for record in taken.visits { visits.push(TreeVisit { survey: number, record }) }
    for at, record in taken.visits {
      for name, entry in record.entries {
        child = first + (entry.visit else continue)
        route = "{visits[first + at].route}/{name}"
        visits[child] = TreeVisit {
          survey: number,
          record: visits[child].record,
          parent: first + at,
          name,
          route,
        }

        visits[first + at].children.push(child)
      }
    }
  }

  visits
}

fn parent_of(visits: [TreeVisit], visit: TreeVisit) -> read TreeVisit {
  visits[visit.parent else panic("a namesake is in a folder")]
}

fn top_above(visits: [TreeVisit], number: Size) -> Size {
  var top = number
  while visits[top].parent is some(parent) { top = parent }
  top
}

fn surveys_of(a: TreeVisit, b: TreeVisit) -> (Size, Size) {
  (min(a.survey, b.survey), max(a.survey, b.survey))
}

// Whether one route may be the other, seen from a mount that's further down.
fn routes_agree(a: TreeVisit, b: TreeVisit) -> Bool {
  a.route.ends_with(b.route) or b.route.ends_with(a.route)
}

// Evidence that fits two folders in one survey, as it does a snapshot's, says nothing about either.
fn unambiguous(visits: [TreeVisit], numbers: [Size]) -> List<Size> {
  numbers.chunks_by(number => visits[number].survey).filter_map(run => {
    if run.size == 1 { run[0] } else { none }
  })
}

// How many entries have the same name and change time in both. Moving or copying one sets that.
fn untouched_entries(a: TreeVisit, b: TreeVisit) -> Int {
  a.record.entries.count((name, entry) => {
    (some(one), some(other)) =
      (entry.details, b.record.entries.get(name)?.details) else return false
    survey.change_times_agree(one, other)
  })
}

fn lacks_birth_times(taken: Survey) -> Bool { taken.visits.all(visit => visit.created is none) }
