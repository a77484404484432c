// Works out which visits, in different surveys, were to the same folder.
//
// Paths can't say, since people mount the drive in different places and folders get moved. So
// visits are joined by evidence, the strongest first, and the overlaps are then followed up and
// down.
import graph { UnionFind }
import ./survey { Details, Survey, Visit }

// One visit, and where it stands in its survey. Spots are numbered through all the surveys in
// order.
type Spot {
  survey: Size,
  visit: read Visit,
  parent: Size? = none,
  name: Str = "",
  route: Text = "",  // from the survey's mount, such as /north/camp
}

// An inode number may be used again, but not with the same birth time.
data Identity { inode: Int, created: Int }

fn Spot.identity(self) -> Identity? {
  Identity { inode: @visit.details.inode, created: try @visit.created }
}

// What's known about the spots that have been joined into one folder.
type Group { surveys: List<Size>, identity: Identity? }

// A survey visits each folder once, so two of its visits are never to the same one.
fn may_be_same(a: Group, b: Group) -> Bool {
  if a.identity is not none and b.identity is not none and a.identity != b.identity { return false }
  not a.surveys.any(number => b.surveys.has(number))
}

// `groups` is up to date at each set's root. `matches` has the pairs that were joined by evidence.
type Joiner { sets: UnionFind, groups: List<Group>, matches: List<(Size, Size)> = [] }

// Returns whether the two are now one folder.
fn Joiner.join(edit self, a: Size, b: Size) -> Bool {
  (first, second) = (@sets.find(a), @sets.find(b))
  if first == second { return true }
  if not may_be_same(@groups[first], @groups[second]) { return false }

  joined = Group {
    surveys: @groups[first].surveys + @groups[second].surveys,
    identity: @groups[first].identity else @groups[second].identity,
  }

  _ = @sets.union(first, second)
  for root in [first, second] { @groups[root].surveys = [] }
  @groups[@sets.find(first)] = joined
  true
}

// Joins each of these spots to the latest one before it that it may be.
fn Joiner.join_in_turn(edit self, alike: [Size]) {
  for at, spot in alike {
    for earlier in reverse alike[..at] {
      if @join(earlier, spot) {
        @matches.push((earlier, spot))
        break
      }
    }
  }
}

fn Joiner.join_by<K: Key + Copy>(edit self, spots: [Spot], key: fn(Spot) -> K?) {
  var alike = Map<K, List<Size>>()
  for number, spot in spots {
    if key(spot) is some(found) { alike.get_or_insert(found, []).push(number) }
  }

  for _, numbers in alike { @join_in_turn(unambiguous(spots, numbers)) }
}

// Evidence that fits two folders in one survey, as it does a snapshot's, says nothing about either.
fn unambiguous(spots: [Spot], numbers: [Size]) -> List<Size> {
  numbers.chunks_by(number => spots[number].survey).filter_map(run => {
    if run.size == 1 { run[0] } else { none }
  })
}

// Whether one route may be the other, seen from a mount that's further down.
fn routes_agree(a: Spot, b: Spot) -> Bool {
  a.route.ends_with(b.route) or b.route.ends_with(a.route)
}

// If a folder hasn't moved, the folders above it are the same too. Equal routes go first, so that a
// move from /x to /north/x isn't taken for a different mount.
fn Joiner.follow_up(edit self, spots: [Spot]) {
  var pairs = @matches.filter(((a, b)) => routes_agree(spots[a], spots[b]))
  pairs.sort_by(((a, b)) => spots[a].route.size != spots[b].route.size)
  for (a, b) in pairs {
    var first = a, second = b
    while spots[first].parent is some(one) and spots[second].parent is some(other) {
      if @sets.find(one) == @sets.find(other) or not @join(one, other) { break }
      (first, second) = (one, other)
    }
  }
}

// The same name in the same folder is the same folder, unless something shows otherwise. Parents
// come first, so one pass nearly always does it all. Returns whether this pass joined anything.
fn Joiner.follow_down(edit self, spots: [Spot]) -> Bool {
  var named = Map<(Size, Str), List<Size>>(), has_joined = false
  for number, spot in spots {
    parent = spot.parent else continue
    edit namesakes = named.get_or_insert((@sets.find(parent), spot.name), [])
    for earlier in reverse namesakes {
      if @sets.find(earlier) == @sets.find(number) { break }
      if @join(earlier, number) {
        has_joined = true
        break
      }
    }

    namesakes.push(number)
  }

  has_joined
}

fn Joiner.follow(edit self, spots: [Spot]) {
  @follow_up(spots)
  while @follow_down(spots) {}
}

// An entry, as it looks from every kind of mount.
data Landmark { name: Str, size: Int, modified_second: Int }

fn landmarks(spots: [Spot]) -> Map<Landmark, List<Size>> {
  var holders = Map<Landmark, List<Size>>()
  for number, spot in spots {
    for name, entry in spot.visit.entries {
      Details { size, modified, .. } = entry.details else continue
      landmark = Landmark { name, size, modified_second: modified.seconds }
      holders.get_or_insert(landmark, []).push(number)
    }
  }

  holders
}

// A copy can keep a file's name, size and modification time, but not its change time. That only
// tells if both mounts give it exactly.
fn is_copy(a: Spot, b: Spot, name: Str) -> Bool {
  first = a.visit.entries[name].details else panic("a landmark has details")
  second = b.visit.entries[name].details else panic("a landmark has details")
  survey.is_exact(first.changed)
    and survey.is_exact(second.changed)
    and survey.compare_times(first.changed, second.changed) != 0
}

// Joins folders that have most of their entries in common, for mounts that make up their own inode
// numbers. This is too weak to show that a folder has moved, so their routes have to agree.
fn Joiner.join_by_contents(edit self, spots: [Spot]) {
  var shared = Map<(Size, Size), Int>()
  for landmark, holders in landmarks(spots) {
    alike = unambiguous(spots, holders)
    for at, b in alike {
      for a in alike[..at] {
        if @sets.find(a) != @sets.find(b) and not is_copy(spots[a], spots[b], landmark.name) {
          shared.increment((a, b))
        }
      }
    }
  }

  for pair in shared.entry_list().sorted_by(pair => -pair.value) {
    (a, b) = pair.key
    is_most = [a, b].all(number => {
      visit = spots[number].visit
      not visit.outcome.is_complete or 2 * pair.value > visit.entries.size
    })

    if is_most and routes_agree(spots[a], spots[b]) { @join_in_turn([a, b]) }
  }
}

fn spots_of(surveys: [Survey]) -> List<Spot> {
  var spots = List<Spot>()
  for number, taken in surveys {
    first = spots.size
    for visit in taken.visits { spots.push(Spot { survey: number, visit }) }
    for at, visit in taken.visits {
      for name, entry in visit.entries {
        child = first + (entry.visit else continue)
        route = "{spots[first + at].route}/{name}"
        spots[child] = Spot { ..spots[child], parent: first + at, name, route }
      }
    }
  }

  spots
}

// Numbers the folders from 0. `result[s][v]` is the folder that visit v of survey s was to. The
// surveys come oldest first.
pub fn align(surveys: [Survey]) -> List<List<Size>> {
  spots = spots_of(surveys)
  groups = spots.map(spot => Group { surveys: [spot.survey], identity: spot.identity() })
  var joiner = Joiner { sets: UnionFind.new(), groups }

  joiner.join_by(spots, spot => spot.identity())

  // A folder that can't be opened has no birth time, and nor do some file systems' folders.
  joiner.join_by(spots, spot => {
    taken = surveys[spot.survey]
    some((taken.by.host[..], taken.mount[..], copy spot.route, spot.visit.details.inode))
  })

  // Renaming a folder keeps both of these. The mounts that give only whole seconds also tend to
  // make up their inode numbers, and there the pair could match by chance.
  joiner.join_by(spots, spot => {
    Details { inode, modified, .. } = spot.visit.details
    if survey.is_exact(modified) { (inode, modified) } else { none }
  })

  joiner.follow(spots)
  if surveys.any(taken => taken.visits.all(visit => visit.created is none)) {
    joiner.join_by_contents(spots)
    joiner.follow(spots)
  }

  var folders = Map<Size, Size>()
  var numbers = List.filled(surveys.size, List<Size>())
  for at, spot in spots {
    numbers[spot.survey].push(folders.get_or_insert(joiner.sets.find(at), folders.size))
  }

  numbers
}
