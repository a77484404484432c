// Works out which visits, in different surveys, were to the same folder.
//
// Paths can't say, since people mount the drive in different places and folders get moved. So
// visits are joined by evidence, the strongest first: birth times and inode numbers, then contents,
// which only say where a mount's top is, and then names, from the top down.
import graph { UnionFind }
import system { FileTime }
import ./survey { Details, Survey, Visit }

// One visit, and where it stands in its survey. Spots are numbered through all the surveys in
// order.
type Spot {
  survey: Size,
  visit: read Visit,
  parent: Size? = none,
  name: Str = "",
  children: List<Size> = [],
  route: Text = "",  // from the survey's mount, such as /north/camp
}

fn Spot.inode(self) -> Int { @visit.details.inode }

fn Spot.has_exact_times(self) -> Bool { survey.is_exact(@visit.details.changed) }

// One spot, and the inode number that its survey found.
data Member { spot: Size, survey: Size, inode: Int }

// What's known about the spots that have been joined into one folder. They may have different
// inode numbers, since some mounts make those up, but not different birth times.
type Group { members: List<Member>, birth: FileTime? }

// A survey meets a folder twice only if it's moved meanwhile. A snapshot looks just the same, so
// that takes other evidence, which `may_repeat` says that there is.
fn may_be_same(a: Group, b: Group, may_repeat: Bool = false) -> Bool {
  if a.birth is not none and b.birth is not none and a.birth != b.birth { return false }

  // `b` is usually the later, and a survey that saw both is then among its first.
  b.members.all(other => {
    a.members.all(one => one.survey != other.survey or may_repeat and one.inode == other.inode)
  })
}

fn surveys_of(a: Spot, b: Spot) -> (Size, Size) {
  (min(a.survey, b.survey), max(a.survey, b.survey))
}

// A folder often has the same change time as one that was made in it, and may take that one's path.
fn differ_in_size(a: Visit, b: Visit) -> Bool {
  a.outcome.is_complete and b.outcome.is_complete and a.entries.size != b.entries.size
}

// Returns the pairs of surveys that give different inode numbers to most of the folders that both
// found in the same place and state. Between those, a number that matches elsewhere is chance.
fn numbered_apart(spots: [Spot]) -> Set<(Size, Size)> {
  var alike = Map<(Str, FileTime), List<Size>>()
  for number, spot in spots {
    if spot.parent is none or not spot.has_exact_times() { continue }
    alike.get_or_insert((spot.route[..], survey.to_micros(spot.visit.details.changed)), [])
      .push(number)
  }

  var margins = Map<(Size, Size), Int>()
  for _, numbers in alike {
    for at, b in numbers {
      for a in numbers[..at] {
        if differ_in_size(spots[a].visit, spots[b].visit) { continue }
        vote = if spots[a].inode() == spots[b].inode() { -1 } else { 1 }
        margins.get_or_insert(surveys_of(spots[a], spots[b]), 0) += vote
      }
    }
  }

  Set.of(margins.keys().filter(pair => margins[pair] > 0))
}

// `groups` is up to date at each set's root. `matches` has the pairs that were joined by evidence.
type Joiner {
  sets: UnionFind,
  groups: List<Group>,
  numbered_apart: Set<(Size, Size)>,
  matches: List<(Size, Size)> = [],
}

// Returns whether the two are now one folder.
fn Joiner.join(edit self, a: Size, b: Size, may_repeat: Bool = false) -> Bool {
  (first, second) = (@sets.find(a), @sets.find(b))
  if first == second { return true }
  if not may_be_same(@groups[first], @groups[second], may_repeat) { return false }

  joined = Group {
    members: @groups[first].members + @groups[second].members,
    birth: @groups[first].birth else @groups[second].birth,
  }

  _ = @sets.union(first, second)
  for root in [first, second] { @groups[root].members = [] }
  @groups[@sets.find(first)] = joined
  true
}

// Joins each of these spots to the latest one before it that it may be.
fn Joiner.join_in_turn(edit self, spots: [Spot], alike: [Size]) {
  for at, spot in alike {
    for earlier in reverse alike[..at] {
      (a, b) = (spots[earlier], spots[spot])
      if a.route != b.route and @numbered_apart.has(surveys_of(a, b)) { continue }
      if @join(earlier, spot) {
        @matches.push((earlier, spot))
        break
      }
    }
  }
}

fn Joiner.join_by<K: Key + Copy>(edit self, spots: [Spot], key: fn(Spot) -> K?) {
  var alike = Map<K, List<Size>>()
  for number, spot in spots {
    if key(spot) is some(found) { alike.get_or_insert(found, []).push(number) }
  }

  // A survey that began first may have got here last.
  for _, numbers in alike {
    in_order = unambiguous(spots, numbers).sorted_by(number => spots[number].visit.span.ended)
    @join_in_turn(spots, in_order)
  }
}

// Evidence that fits two folders in one survey, as it does a snapshot's, says nothing about either.
fn unambiguous(spots: [Spot], numbers: [Size]) -> List<Size> {
  numbers.chunks_by(number => spots[number].survey).filter_map(run => {
    if run.size == 1 { run[0] } else { none }
  })
}

// Whether one route may be the other, seen from a mount that's further down.
fn routes_agree(a: Spot, b: Spot) -> Bool {
  a.route.ends_with(b.route) or b.route.ends_with(a.route)
}

// Joins the folders above each match. Those were by inode number, so the two mounts number alike,
// and a parent with another number is another folder.
fn Joiner.follow_up(edit self, spots: [Spot]) {
  for (a, b) in copy @matches {
    var first = a, second = b
    while spots[first].parent is some(one) and spots[second].parent is some(other) {
      if @sets.find(one) == @sets.find(other) or spots[one].inode() != spots[other].inode() {
        break
      }

      if not routes_agree(spots[one], spots[other]) or not @join(one, other) { break }
      (first, second) = (one, other)
    }
  }
}

// A name in a folder, which is given by its root.
data Place { parent: Size, name: Str }

fn Joiner.place_of(edit self, spot: Spot) -> Place? {
  Place { parent: @sets.find(try spot.parent), name: spot.name }
}

fn parent_of(spots: [Spot], spot: Spot) -> read Spot {
  spots[spot.parent else panic("a namesake is in a folder")]
}

fn is_untouched(a: Details, b: Details) -> Bool { survey.compare_times(a.changed, b.changed) == 0 }

// How many entries have the same name and change time in both. Moving or copying one sets that.
fn untouched_entries(a: Spot, b: Spot) -> Int {
  a.visit.entries.count((name, entry) => {
    (some(one), some(other)) = (entry.details, b.visit.entries.get(name)?.details) else return false
    is_untouched(one, other)
  })
}

// A name can't pass to another folder without changing both that one and the folder that it's in.
fn has_stayed_put(spots: [Spot], a: Spot, b: Spot) -> Bool {
  is_untouched(a.visit.details, b.visit.details)
    or is_untouched(parent_of(spots, a).visit.details, parent_of(spots, b).visit.details)
}

// Whether two namesakes' mounts seem to give the same inode numbers.
fn Joiner.number_alike(self, spots: [Spot], a: Spot, b: Spot) -> Bool {
  a.has_exact_times()
    and b.has_exact_times()
    and parent_of(spots, a).inode() == parent_of(spots, b).inode()
    and not @numbered_apart.has(surveys_of(a, b))
}

// The spots at which this one's folder was found in another place.
fn Joiner.spots_elsewhere(edit self, spots: [Spot], number: Size) -> List<Size> {
  (root, place) = (@sets.find(number), @place_of(spots[number]))
  var found = @groups[root].members.map(member => member.spot)
  found.retain(other => @place_of(spots[other]) is some(there) and there != place)
  found
}

// Whether a move shows that two namesakes with different inode numbers are different folders. If
// either number may be made up, a move from before the earlier spot shows nothing.
fn Joiner.are_parted(edit self, spots: [Spot], earlier: Size, later: Size) -> Bool {
  (a, b) = (spots[earlier], spots[later])
  left = @spots_elsewhere(spots, earlier)
  elsewhere = left + @spots_elsewhere(spots, later)
  if elsewhere.any(other => earlier < other < later) { return true }
  if elsewhere.is_empty() or has_stayed_put(spots, a, b) or untouched_entries(a, b) > 0 {
    return false
  }

  @number_alike(spots, a, b) or left.any(other => other > later)
}

// The same name in the same folder is the same folder, unless something shows otherwise. A
// different inode number alone doesn't, since some mounts make them up.
fn Joiner.join_by_name(edit self, spots: [Spot], earlier: Size, later: Size) -> Bool {
  (first, second) = (@sets.find(earlier), @sets.find(later))
  if first == second { return true }
  if spots[earlier].inode() == spots[later].inode() {
    return @join(first, second, may_repeat: true)
  }

  may_be_same(@groups[first], @groups[second])
    and not @are_parted(spots, earlier, later)
    and @join(first, second)
}

// Joins each namesake to the next. If they can't all be one folder, the pair that's tried last is
// left apart, so that's the one where the name is likeliest to have changed hands.
fn Joiner.join_neighbors(edit self, spots: [Spot], namesakes: [Size]) {
  var births = Set<FileTime>(), pairs = List<(Size, Size)>()
  for at, number in namesakes {
    root = @sets.find(number)
    if @groups[root].birth is some(birth) { births.add(birth) }
    if at > 0 and @sets.find(namesakes[at - 1]) != root { pairs.push((namesakes[at - 1], number)) }
  }

  doubts = pairs.map(pair => {
    (a, b) = (spots[pair.0], spots[pair.1])
    has_birth_between = births.any(birth => {
      survey.compare_times(a.visit.details.changed, birth) < 0
        and survey.compare_times(birth, b.visit.details.changed) <= 0
    })

    (has_birth_between, not has_stayed_put(spots, a, b), -untouched_entries(a, b), pair)
  })

  for (_, _, _, (earlier, later)) in doubts.sorted() { _ = @join_by_name(spots, earlier, later) }
}

// `namesakes` are all the spots that have one name in one folder, in order.
fn Joiner.join_namesakes(edit self, spots: [Spot], namesakes: [Size], needs_same_inode: Bool) {
  if not needs_same_inode { @join_neighbors(spots, namesakes) }
  for at, later in namesakes {
    for earlier in reverse namesakes[..at] {
      is_joined = if needs_same_inode and spots[earlier].inode() != spots[later].inode() {
        @sets.find(earlier) == @sets.find(later)
      } else {
        @join_by_name(spots, earlier, later)
      }

      if is_joined { break }
    }
  }
}

// Goes down from the outermost tops, so that a folder has all its spots before its names are
// settled. One that gains more, through another place that it has had, is opened again.
fn Joiner.follow_down(edit self, spots: [Spot], needs_same_inode: Bool = false) {
  var waiting = @tops(spots), opened = Map<Size, Size>()
  waiting.sort_by(root => @groups[root].members.all(member => spots[member.spot].parent is none))
  while waiting.pop() is some(number) {
    root = @sets.find(number)
    members = @groups[root].members
    if opened.get(root) == members.size { continue }
    opened[root] = members.size
    children = members.flat_map(member => spots[member.spot].children).sorted()
    for _, namesakes in children.group_by(child => spots[child].name) {
      @join_namesakes(spots, namesakes, needs_same_inode)
      waiting.extend(namesakes)
    }
  }
}

// An entry, as it looks from every kind of mount.
data Landmark { name: Str, size: Int, modified_second: Int }

fn landmarks(spots: [Spot]) -> Map<Landmark, List<Size>> {
  var holders = Map<Landmark, List<Size>>()
  for number, spot in spots {
    for name, entry in spot.visit.entries {
      Details { size, modified, .. } = entry.details else continue
      landmark = Landmark { name, size, modified_second: modified.seconds }
      holders.get_or_insert(landmark, []).push(number)
    }
  }

  holders
}

// A copy can keep a file's name, size and modification time, but not its change time. That only
// tells if both mounts give it exactly.
fn is_copy(a: Spot, b: Spot, name: Str) -> Bool {
  first = a.visit.entries[name].details else panic("a landmark has details")
  second = b.visit.entries[name].details else panic("a landmark has details")
  survey.is_exact(first.changed)
    and survey.is_exact(second.changed)
    and survey.compare_times(first.changed, second.changed) != 0
}

// The top of one survey's mount, and a spot in another survey that it may be.
data Mounting { top: Size, folder: Size }

// The mounting that would make two spots one folder that hasn't moved. There's none if the surveys
// already meet on the way up.
fn Joiner.mounting_for(edit self, spots: [Spot], a: Size, b: Size) -> Mounting? {
  if not routes_agree(spots[a], spots[b]) { return none }
  var (top, folder) = if spots[a].route.size < spots[b].route.size { (a, b) } else { (b, a) }
  while spots[top].parent is some(one) and spots[folder].parent is some(other) {
    if @sets.find(one) == @sets.find(other) { return none }
    (top, folder) = (one, other)
  }

  Mounting { top, folder }
}

// A folder that's moved up or down takes its contents along, so they may point below the real
// mounting. The top then has the name that leads down to where they point.
fn raised(spots: [Spot], found: Mounting) -> Mounting {
  (top, suggested) = (spots[found.top], spots[found.folder])
  fit = untouched_entries(top, suggested)
  var highest = found, below = found.folder
  while spots[below].parent is some(above) {
    name = spots[below].name
    leads_down = top.visit.entries.has(name) and not suggested.visit.entries.has(name)
    if leads_down and untouched_entries(top, spots[above]) >= fit { highest.folder = above }
    below = above
  }

  highest
}

fn top_above(spots: [Spot], number: Size) -> Size {
  var top = number
  while spots[top].parent is some(parent) { top = parent }
  top
}

// Two mounts can't each be inside the other.
fn Joiner.mount(edit self, spots: [Spot], found: Mounting) {
  (inner, outer) = (@sets.find(found.top), @sets.find(top_above(spots, found.folder)))
  for member in copy @groups[outer].members {
    if @sets.find(top_above(spots, member.spot)) == inner { return }
  }

  _ = @join(found.top, found.folder)
}

// Places the mounts that these pairs of spots suggest, those that fit best first. How much was in a
// matching folder doesn't count, since one move accounts for it all.
fn Joiner.mount_all(edit self, spots: [Spot], pairs: [(Size, Size)]) {
  var suggested = Set<Mounting>()
  for (a, b) in pairs { suggested.add(@mounting_for(spots, a, b) else continue) }
  ranked = suggested.keys().map(found => {
    best = raised(spots, found)
    (top, folder) = (spots[best.top], spots[best.folder])
    (best, (-untouched_entries(top, folder), (top.survey - folder.survey).abs()))
  })

  for (found, _) in ranked.sorted_by(pair => pair.1) { @mount(spots, found) }
}

// Whether `shared` entries may be most of this visit's, apart from those that the other one
// skipped.
fn is_most_of(visit: Visit, other: Visit, shared: Int) -> Bool {
  left_out = other.skipped.map(names => names.count(name => visit.entries.has(name))) else 0
  not visit.outcome.is_complete or 2 * shared > visit.entries.size - left_out
}

// Places the mounts that make up their own inode numbers, by folders that have most of their
// entries in common. That's too weak to join those folders, since one may be a copy of the other.
fn Joiner.mount_by_contents(edit self, spots: [Spot]) {
  var shared = Map<(Size, Size), Int>()
  for landmark, holders in landmarks(spots) {
    alike = unambiguous(spots, holders)
    for at, b in alike {
      for a in alike[..at] {
        if @sets.find(a) != @sets.find(b) and not is_copy(spots[a], spots[b], landmark.name) {
          shared.increment((a, b))
        }
      }
    }
  }

  pairs = shared.filter_map((pair, count) => {
    (a, b) = (spots[pair.0], spots[pair.1])
    is_alike = is_most_of(a.visit, b.visit, count) and is_most_of(b.visit, a.visit, count)
    if is_alike and routes_agree(a, b) { pair } else { none }
  })

  // Once two surveys are known to overlap, any folder that shares an entry with a top may be it.
  overlapping = Set.of(pairs.map(((a, b)) => surveys_of(spots[a], spots[b])))
  rivals = shared.keys().filter(((a, b)) => {
    has_top = spots[a].parent is none or spots[b].parent is none
    has_top and overlapping.has(surveys_of(spots[a], spots[b]))
  })

  @mount_all(spots, pairs + rivals)
}

// Two surveys may meet only through a third, from a mount that's further down. If their inode
// numbers can't be compared, this places their mounts by where they meet.
fn Joiner.mount_by_meetings(edit self, spots: [Spot]) {
  var deepest = Map<Size, Size>()
  for number, spot in spots {
    edit other = deepest.get_or_insert(@sets.find(number), number)
    are_exact = spot.has_exact_times() and spots[other].has_exact_times()
    if not are_exact or spot.inode() != spots[other].inode() {
      @mount_all(spots, [(other, number)])
    }

    if spot.route.size >= spots[other].route.size { other = number }
  }
}

fn spots_of(surveys: [Survey]) -> List<Spot> {
  var spots = List<Spot>()
  for number, taken in surveys {
    first = spots.size
    for visit in taken.visits { spots.push(Spot { survey: number, visit }) }
    for at, visit in taken.visits {
      for name, entry in visit.entries {
        child = first + (entry.visit else continue)
        route = "{spots[first + at].route}/{name}"
        spots[child] = Spot {
          survey: number,
          visit: spots[child].visit,
          parent: first + at,
          name,
          route,
        }

        spots[first + at].children.push(child)
      }
    }
  }

  spots
}

// An inode number at a route below a top, which is given by its root.
data Position { top: Size, route: Text, inode: Int }

fn position_of(spot: Spot, tops: [Size]) -> Position {
  Position { top: tops[spot.survey], route: spot.route, inode: spot.inode() }
}

// The root of each survey's first spot.
fn Joiner.tops(edit self, spots: [Spot]) -> List<Size> {
  var tops = List<Size>()
  for number, spot in spots {
    if spot.parent is none { tops.push(@sets.find(number)) }
  }

  tops
}

// Some file systems give no birth times, and older surveys have none for a refused folder. These
// rules make do with inode numbers. The mounts that give only whole seconds tend to make those up,
// so there they count only on one machine.
fn Joiner.join_by_inodes(edit self, spots: [Spot], surveys: [Survey]) {
  // It's unchanged, though it may have been renamed or moved. This comes before the path, which a
  // removed folder with the same inode number may have had.
  @join_by(spots, spot => {
    modified = spot.visit.details.modified
    if survey.is_exact(modified) { (spot.inode(), survey.to_micros(modified)) } else { none }
  })

  // It's the top of a mount at the same path.
  @join_by(spots, spot => {
    taken = surveys[spot.survey]
    host = if spot.has_exact_times() { "" } else { taken.by.host[..] }
    if spot.parent is none { (host, taken.mount[..], spot.inode()) } else { none }
  })

  // It's in the same place below the same top, wherever each person has mounted that.
  @follow_up(spots)
  tops = @tops(spots)
  var births = Map<(Size, Int), List<FileTime>>()
  for spot in spots {
    edit known = births.get_or_insert((tops[spot.survey], spot.inode()), [])
    known.push_unique(spot.visit.birth() else continue)
  }

  // If several folders have had that number, there or elsewhere, it's the last to be born before it
  // changed.
  @join_by(spots, spot => {
    known = births[(tops[spot.survey], spot.inode())].filter(birth => {
      survey.compare_times(birth, spot.visit.details.changed) <= 0
    })

    some((position_of(spot, tops), try (spot.visit.birth() else known.max())))
  })

  @join_by(spots, spot => some(position_of(spot, tops)))

  // It's in the same place under another mount. The tops of many file systems share a number.
  is_birthless = surveys.map(taken => lacks_birth_times(taken))
  @join_by(spots, spot => {
    is_usable = is_birthless[spot.survey] and spot.parent is not none and spot.has_exact_times()
    if is_usable { (copy spot.route, spot.inode()) } else { none }
  })
}

fn lacks_birth_times(taken: Survey) -> Bool { taken.visits.all(visit => visit.created is none) }

// Numbers the folders from 0. `result[s][v]` is the folder that visit v of survey s was to. The
// surveys come oldest first.
pub fn align(surveys: [Survey]) -> List<List<Size>> {
  spots = spots_of(surveys)
  groups = List.filled_by(spots.size, number => {
    spot = spots[number]
    Group {
      members: [Member { spot: number, survey: spot.survey, inode: spot.inode() }],
      birth: spot.visit.birth(),
    }
  })

  var joiner = Joiner { sets: UnionFind.new(), groups, numbered_apart: numbered_apart(spots) }

  // An inode number may be used again, but not with the same birth time.
  joiner.join_by(spots, spot => some((spot.inode(), try spot.visit.birth())))
  joiner.join_by_inodes(spots, surveys)
  joiner.follow_up(spots)
  joiner.follow_down(spots, needs_same_inode: true)

  // Contents are slow to compare, and add nothing to birth times once all the tops have met.
  if surveys.any(taken => lacks_birth_times(taken)) or Set.of(joiner.tops(spots)).size > 1 {
    joiner.mount_by_contents(spots)
    joiner.mount_by_meetings(spots)
  }

  // A name alone comes last, since it's taken for the latest folder that's known to have had it.
  joiner.follow_down(spots)

  var folders = Map<Size, Size>()
  var numbers = List.filled(surveys.size, List<Size>())
  for at, spot in spots {
    numbers[spot.survey].push(folders.get_or_insert(joiner.sets.find(at), folders.size))
  }

  numbers
}
