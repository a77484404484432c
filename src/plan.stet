// Says who should look next, and which blind spots that would leave.
import ./access { Person, Prospect }
import ./blind_spots { BlindSpot }
import ./cover
import ./picture { Picture }
import ./survey { Surveyor }

// Surveys from `starts`, on the person's own machine, would take in all of `folders`.
pub data Errand { who: Surveyor, starts: List<Text>, folders: List<Prospect> }

// `over_limit` could be covered by asking more people, and `out_of_reach` by nobody known.
pub data Plan { errands: List<Errand>, over_limit: List<BlindSpot>, out_of_reach: List<BlindSpot> }

pub fn make(picture: Picture, spots: [BlindSpot], max_people: Int) -> Plan {
  people = access.people_in(picture.atlas)
  prospects = people.map(person => {
    var found = Map<Size, Prospect>()
    for at, spot in spots {
      if person.prospect(picture, spot.row) is some(prospect) { found[at] = prospect }
    }

    found
  })

  var plan = Plan { errands: [], over_limit: [], out_of_reach: [] }, assigned = Set<Size>()
  for pick in cover.choose(prospects.map(found => found.keys()), max_people) {
    folders = pick.spots.map(at => prospects[pick.person][at])
    starts = starting_folders(picture, people[pick.person], pick.spots.map(at => spots[at].row))
    plan.errands.push(Errand { who: people[pick.person].account, starts, folders })
    assigned.extend(pick.spots)
  }

  for at, spot in spots {
    if assigned.has(at) { continue }
    is_reachable = prospects.any(found => found.has(at))
    if is_reachable { plan.over_limit.push(spot) } else { plan.out_of_reach.push(spot) }
  }

  plan
}

// One survey covers all the rows that are joined by folders that the person can list. It starts at
// the lowest folder that's above them all.
fn starting_folders(picture: Picture, person: Person, rows: [Size]) -> List<Text> {
  var can_list = Map<Size, Bool>(), start_below = Map<Size, Size>()
  for row in rows {
    var top = row
    while picture.rows[top].parent is some(parent) {
      if not can_list.get_or_insert_by(parent, () => person.prospect(picture, parent) is not none) {
        break
      }

      top = parent
    }

    edit start = start_below.get_or_insert(top, row)
    start = common_ancestor(picture, start, row)
  }

  start_below.values().map(start => {
    (person.prospect(picture, start) else panic("they can list every folder up to the top")).path
  })
}

// A row comes after its parent, so the later of two rows is never above the other.
fn common_ancestor(picture: Picture, a: Size, b: Size) -> Size {
  var first = a, second = b
  while first != second {
    parent = picture.rows[max(first, second)].parent else panic("the rows are in one piece")
    (first, second) = (min(first, second), parent)
  }

  first
}
