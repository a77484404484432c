// Says who should look next, and which blind spots that would leave.
import ./access { Person, Prospect, is_known, may_be_sent }
import ./blind_spots { BlindSpot, are_in_order }
import ./cover
import ./picture { Picture }
import ./skipping { Skippers, are_all_known, skips }
import ./survey { Surveyor }

// Surveys from `starts` would take in all of `folders`.
pub data Errand { who: Surveyor, starts: List<Prospect>, folders: List<Prospect> }

// `over_limit` could be covered by asking more people, and `out_of_reach` by nobody known.
pub data Plan {
  errands: List<Errand>,
  over_limit: List<BlindSpot>,
  out_of_reach: List<BlindSpot>,
  skippers: Skippers,
}

// The row is `start` or is below it, and they may be sent to both and to every folder between.
spec fn leads_to(picture: Picture, who: Surveyor, start: Int, row: Int) -> Bool {
  claim if result {
    0 <= start <= row < picture.rows.size and may_be_sent(picture, who, start)
  }

  decreases row

  if not may_be_sent(picture, who, row) { return false }
  if row == start { return true }
  parent = picture.rows[row].parent else return false
  parent < row and leads_to(picture, who, start, parent)
}

spec fn is_doable(picture: Picture, errand: Errand) -> Bool {
  errand.folders.size > 0
    and (every start in errand.starts { may_be_sent(picture, errand.who, start.row) })
    and every folder in errand.folders {
      any start in errand.starts { leads_to(picture, errand.who, start.row, folder.row) }
    }
}

spec fn keeps_out(picture: Picture, who: Surveyor, folders: [Prospect]) -> Bool {
  every folder in folders { not skips(picture, who.name, folder.row) }
}

spec fn is_asked(errand: Errand, row: Size) -> Bool {
  any folder in errand.folders { folder.row == row }
}

spec fn times_asked(errands: [Errand], row: Size) -> Int {
  errands.count(errand => is_asked(errand, row))
}

spec fn are_among(errand: Errand, spots: [BlindSpot]) -> Bool {
  every folder in errand.folders {
    any spot in spots { spot.row == folder.row }
  }
}

pub fn make(picture: Picture, spots: [BlindSpot], max_people: Int) -> Plan {
  proved require are_in_order(spots)

  // Everyone who's asked has a blind spot to cover, and their surveys reach all that they have.
  claim every errand in result.errands { are_among(errand, spots) and is_doable(picture, errand) }

  // Nobody is asked to look at or inside a folder that they skip, or to start there.
  claim every errand in result.errands {
    keeps_out(picture, errand.who, errand.folders) and keeps_out(picture, errand.who, errand.starts)
  }

  // Each blind spot is in just one part of the plan.
  claim every spot in spots {
    times_asked(result.errands, spot.row)
        + result.over_limit.count_of(spot)
        + result.out_of_reach.count_of(spot)
      == 1
  }

  // Nobody is asked beyond the limit, and only the limit holds anyone back.
  claim result.errands.size <= max_people
  claim result.errands.size == max_people or result.over_limit.is_empty()

  people = access.people_in(picture.atlas)
  skippers = skipping.find(picture)
  prospects = people.map(person => prospects_for(picture, person, spots, skippers))
  picks = cover.choose(prospects.map(found => found.keys()), max_people)
  var errands = List<Errand>(), assigned = Set<Size>()
  for number, pick in picks {
    invariant errands.size == number
    invariant every errand in errands { are_among(errand, spots) and is_doable(picture, errand) }
    invariant every errand in errands {
      keeps_out(picture, errand.who, errand.folders)
        and keeps_out(picture, errand.who, errand.starts)
    }

    invariant every at: Size {
      assigned.has(at) == any done in 0..number { picks[done].spots.has(at) }
    }

    invariant every at in 0..spots.size {
      times_asked(errands, spots[at].row) == if assigned.has(at) { 1 } else { 0 }
    }

    person = people[pick.person]
    folders = pick.spots.map(at => prospects[pick.person][at])
    starts = starting_folders(picture, person, folders)
    errand = Errand { who: person.account, starts, folders }
    prove every at in 0..spots.size { is_asked(errand, spots[at].row) == pick.spots.has(at) }
    errands.push(errand)
    assigned.extend(pick.spots)
  }

  var over_limit = List<BlindSpot>(), out_of_reach = List<BlindSpot>()
  for at, spot in spots {
    invariant errands.size == max_people or over_limit.is_empty()
    invariant every other in 0..spots.size {
      over_limit.count_of(spots[other]) + out_of_reach.count_of(spots[other])
        == if other < at and not assigned.has(other) { 1 } else { 0 }
    }

    if assigned.has(at) { continue }
    is_reachable = prospects.any(found => found.has(at))
    if is_reachable { over_limit.push(spot) } else { out_of_reach.push(spot) }
  }

  Plan { errands, over_limit, out_of_reach, skippers }
}

// The keys are positions among the spots.
fn prospects_for(
  picture: Picture,
  person: Person,
  spots: [BlindSpot],
  skippers: Skippers,
) -> Map<Size, Prospect> {
  proved require is_known(picture.atlas, person) and are_all_known(picture, skippers)
  claim every at, found in result {
    at < spots.size
      and found.row == spots[at].row
      and may_be_sent(picture, person.account, found.row)
      and not skips(picture, person.account.name, found.row)
  }

  var prospects = Map<Size, Prospect>()
  for at, spot in spots {
    if skippers.has(spot.row, person.account.name) { continue }
    if person.prospect(picture, spot.row) is some(prospect) { prospects[at] = prospect }
  }

  prospects
}

// One survey covers all the rows that are joined by folders that the person can list. It starts at
// the lowest folder that's above them all.
fn starting_folders(picture: Picture, person: Person, folders: [Prospect]) -> List<Prospect> {
  proved require is_known(picture.atlas, person)
  proved require every folder in folders { may_be_sent(picture, person.account, folder.row) }
  proved require keeps_out(picture, person.account, folders)
  claim every start in result { may_be_sent(picture, person.account, start.row) }
  claim keeps_out(picture, person.account, result)
  claim every folder in folders {
    any start in result { leads_to(picture, person.account, start.row, folder.row) }
  }

  who = person.account
  var can_list = Map<Size, Bool>(), start_below = Map<Size, Size>()
  for at, Prospect { row, .. } in folders {
    invariant every other, is_open in can_list {
      if is_open { may_be_sent(picture, who, other) }
    }

    invariant every highest, lowest in start_below { leads_to(picture, who, highest, lowest) }
    invariant every _, lowest in start_below { not skips(picture, who.name, lowest) }
    invariant every done in folders[..at] {
      any _, lowest in start_below { leads_to(picture, who, lowest, done.row) }
    }

    var top = row
    while picture.rows[top].parent is some(parent) {
      invariant leads_to(picture, who, top, row)

      if not can_list.get_or_insert_by(parent, () => person.prospect(picture, parent) is not none) {
        break
      }

      proof leads_on(picture, who, parent, top, row)
      top = parent
    }

    before = start_below.get(top) else row
    start = common_ancestor(picture, before, row, proof_only(who), proof_only(top))
    prove every done in folders[..at] {
      if leads_to(picture, who, before, done.row) { leads_to(picture, who, start, done.row) }
    }

    proof skipped_below(picture, who, start, row)
    start_below[top] = start
  }

  start_below.values().map(start => {
    person.prospect(picture, start) else panic("they can list every folder up to the top")
  })
}

proof fn leads_on(picture: Picture, who: Surveyor, start: Int, middle: Int, row: Int) {
  require leads_to(picture, who, start, middle), leads_to(picture, who, middle, row)
  claim leads_to(picture, who, start, row)
  decreases row

  if row != middle and picture.rows[row].parent is some(parent) {
    leads_on(picture, who, start, middle, parent)
  }
}

proof fn skipped_below(picture: Picture, who: Surveyor, start: Int, row: Int) {
  require leads_to(picture, who, start, row)
  claim if skips(picture, who.name, start) { skips(picture, who.name, row) }
  decreases row

  if row != start and picture.rows[row].parent is some(parent) {
    skipped_below(picture, who, start, parent)
  }
}

// A row comes after its parent, so the later of two rows is never above the other.
fn common_ancestor(
  picture: Picture,
  a: Size,
  b: Size,
  who: ProofOnly<Surveyor>,
  top: ProofOnly<Size>,
) -> Size {
  proved require leads_to(picture, who, top, a) and leads_to(picture, who, top, b)
  claim leads_to(picture, who, top, result)
  claim leads_to(picture, who, result, a) and leads_to(picture, who, result, b)

  var first = a, second = b
  while first != second {
    invariant leads_to(picture, who, top, first) and leads_to(picture, who, top, second)

    // Each stays above the row that it came from.
    invariant leads_to(picture, who, first, a) and leads_to(picture, who, second, b)

    if first > second {
      parent = picture.rows[first].parent else panic("the rows are in one piece")
      proof leads_on(picture, who, parent, first, a)
      first = parent
    } else {
      parent = picture.rows[second].parent else panic("the rows are in one piece")
      proof leads_on(picture, who, parent, second, b)
      second = parent
    }
  }

  first
}
