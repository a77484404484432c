// Says who should look next, and which blind spots that would leave.
import ./access { Prospect }
import ./blind_spots { BlindSpot }
import ./cover
import ./picture { Picture }
import ./survey { Surveyor }

pub data Errand { who: Surveyor, folders: List<Prospect> }

// `over_limit` could be covered by asking more people, and `out_of_reach` by nobody known.
pub data Plan { errands: List<Errand>, over_limit: List<BlindSpot>, out_of_reach: List<BlindSpot> }

pub fn make(picture: Picture, spots: [BlindSpot], max_people: Int) -> Plan {
  people = access.people_in(picture.atlas)
  prospects = people.map(person => {
    var found = Map<Size, Prospect>()
    for at, spot in spots {
      if person.prospect(picture, spot.row) is some(prospect) { found[at] = prospect }
    }

    found
  })

  var plan = Plan { errands: [], over_limit: [], out_of_reach: [] }, assigned = Set<Size>()
  for pick in cover.choose(prospects.map(found => found.keys()), max_people) {
    folders = pick.spots.map(at => prospects[pick.person][at])
    plan.errands.push(Errand { who: people[pick.person].account, folders })
    assigned.extend(pick.spots)
  }

  for at, spot in spots {
    if assigned.has(at) { continue }
    is_reachable = prospects.any(found => found.has(at))
    if is_reachable { plan.over_limit.push(spot) } else { plan.out_of_reach.push(spot) }
  }

  plan
}
