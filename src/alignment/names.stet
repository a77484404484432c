// Settles which of the visits that have one name in one folder were to the same folder.
part of alignment

// A name in a folder, which is given by its root.
data Place { parent: Size, name: Str }

fn Joiner.place_of(edit self, visit: TreeVisit) -> Place? {
  Place { parent: @sets.find(try visit.parent), name: visit.name }
}

// A name can't pass to another folder without changing both that one and the folder that it's in.
fn has_stayed_put(visits: [TreeVisit], a: TreeVisit, b: TreeVisit) -> Bool {
  survey.change_times_agree(a.record.details, b.record.details)
    or survey.change_times_agree(
      parent_of(visits, a).record.details,
      parent_of(visits, b).record.details,
    )
}

// Whether two namesakes' mounts seem to give the same inode numbers.
fn Joiner.number_alike(self, visits: [TreeVisit], a: TreeVisit, b: TreeVisit) -> Bool {
  a.has_exact_times()
    and b.has_exact_times()
    and parent_of(visits, a).inode() == parent_of(visits, b).inode()
    and not @numbered_apart.has(surveys_of(a, b))
}

// The visits at which this one's folder was found in another place.
fn Joiner.visits_elsewhere(edit self, visits: [TreeVisit], number: Size) -> List<Size> {
  (root, place) = (@sets.find(number), @place_of(visits[number]))
  var found = @groups[root].members.map(member => member.visit)
  found.retain(other => @place_of(visits[other]) is some(there) and there != place)
  found
}

// Whether a move shows that two namesakes with different inode numbers are different folders. If
// either number may be made up, a move from before the earlier visit shows nothing.
fn Joiner.are_parted(edit self, visits: [TreeVisit], earlier: Size, later: Size) -> Bool {
  (a, b) = (visits[earlier], visits[later])
  left = @visits_elsewhere(visits, earlier)
  elsewhere = left + @visits_elsewhere(visits, later)
  if elsewhere.any(other => earlier < other < later) { return true }
  if elsewhere.is_empty() or has_stayed_put(visits, a, b) or untouched_entries(a, b) > 0 {
    return false
  }

  @number_alike(visits, a, b) or left.any(other => other > later)
}

// The same name in the same folder is the same folder, unless something shows otherwise. A
// different inode number alone doesn't, since some mounts make them up.
fn Joiner.join_namesakes(edit self, visits: [TreeVisit], earlier: Size, later: Size) -> Bool {
  (first, second) = (@sets.find(earlier), @sets.find(later))
  if first == second { return true }
  if visits[earlier].inode() == visits[later].inode() {
    return @join(first, second, may_repeat: true)
  }

  may_be_same(@groups[first], @groups[second])
    and not @are_parted(visits, earlier, later)
    and @join(first, second)
}

// Two namesakes that come one after the other, and the signs of whether they're one folder.
data Neighbors {
  earlier: Size,
  later: Size,
  has_birth_between: Bool,  // a folder with their name was born between their change times
  has_stayed_put: Bool,
  untouched_entries: Int,
}

fn Neighbors.of(
  visits: [TreeVisit],
  earlier: Size,
  later: Size,
  births: Set<FileTime>,
) -> Neighbors {
  (a, b) = (visits[earlier], visits[later])
  has_birth_between = births.any(birth => {
    survey.compare_times(a.record.details.changed, birth) < 0
      and survey.compare_times(birth, b.record.details.changed) <= 0
  })

  Neighbors {
    earlier,
    later,
    has_birth_between,
    has_stayed_put: has_stayed_put(visits, a, b),
    untouched_entries: untouched_entries(a, b),
  }
}

// Whether these two are likelier than the others to be one folder.
fn Neighbors.are_surer_than(self, others: Neighbors) -> Bool {
  if @has_birth_between != others.has_birth_between { return not @has_birth_between }
  if @has_stayed_put != others.has_stayed_put { return @has_stayed_put }
  @untouched_entries > others.untouched_entries
}

// Joins each namesake to the next. If they can't all be one folder, the pair that's tried last is
// left apart, so the surest go first, and ties stay in order.
fn Joiner.join_neighbors(edit self, visits: [TreeVisit], namesakes: [Size]) {
  var births = Set<FileTime>(), pairs = List<(Size, Size)>()
  for at, number in namesakes {
    root = @sets.find(number)
    if @groups[root].birth is some(birth) { births.add(birth) }
    if at > 0 and @sets.find(namesakes[at - 1]) != root { pairs.push((namesakes[at - 1], number)) }
  }

  var ranked = pairs.map(((earlier, later)) => Neighbors.of(visits, earlier, later, births))
  ranked.sort_with((a, b) => a.are_surer_than(b))
  for Neighbors { earlier, later, .. } in ranked { _ = @join_namesakes(visits, earlier, later) }
}

// Joins each namesake to the latest one before it that it may be.
fn Joiner.join_to_latest(edit self, visits: [TreeVisit], namesakes: [Size]) {
  for at, later in namesakes {
    for earlier in reverse namesakes[..at] {
      if @join_namesakes(visits, earlier, later) { break }
    }
  }
}

// Joins each namesake to the latest one before it that it may be, among those with its inode
// number.
fn Joiner.join_to_latest_with_inode(edit self, visits: [TreeVisit], namesakes: [Size]) {
  for at, later in namesakes {
    for earlier in reverse namesakes[..at] {
      if @sets.find(earlier) == @sets.find(later) { break }
      if visits[earlier].inode() != visits[later].inode() { continue }
      if @join(earlier, later, may_repeat: true) { break }
    }
  }
}

// Calls `settle` with each list of namesakes: all the visits that have one place, in order. It goes
// down from the outermost tops, so that a folder has all its visits before its names are settled.
// One that gains more, through another place that it has had, is opened again.
fn Joiner.follow_down(edit self, visits: [TreeVisit], settle: fn(edit Joiner, [Size])) {
  var waiting = @tops(visits), opened = Map<Size, Size>()
  waiting.sort_by(root => @groups[root].members.all(member => visits[member.visit].parent is none))
  while waiting.pop() is some(number) {
    root = @sets.find(number)
    members = @groups[root].members
    if opened.get(root) == members.size { continue }
    opened[root] = members.size
    children = members.flat_map(member => visits[member.visit].children).sorted()
    for _, namesakes in children.group_by(child => visits[child].name) {
      settle(edit self, namesakes)
      waiting.extend(namesakes)
    }
  }
}

// Joins just the namesakes that also have the same inode number.
fn Joiner.join_by_names_and_inodes(edit self, visits: [TreeVisit]) {
  @follow_down(
    visits,
    (edit joiner, namesakes) => joiner.join_to_latest_with_inode(visits, namesakes),
  )
}

// Joins all the namesakes that nothing tells apart.
fn Joiner.join_by_names_alone(edit self, visits: [TreeVisit]) {
  @follow_down(visits, (edit joiner, namesakes) => {
    joiner.join_neighbors(visits, namesakes)
    joiner.join_to_latest(visits, namesakes)
  })
}
