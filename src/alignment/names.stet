// Settles which of the visits that have one name in one folder were to the same folder.
part of alignment

// A name in a folder, which is given by its root.
data Place { parent: Size, name: Str }

fn Joiner.place_of(edit self, spot: Spot) -> Place? {
  Place { parent: @sets.find(try spot.parent), name: spot.name }
}

// A name can't pass to another folder without changing both that one and the folder that it's in.
fn has_stayed_put(spots: [Spot], a: Spot, b: Spot) -> Bool {
  is_untouched(a.visit.details, b.visit.details)
    or is_untouched(parent_of(spots, a).visit.details, parent_of(spots, b).visit.details)
}

// Whether two namesakes' mounts seem to give the same inode numbers.
fn Joiner.number_alike(self, spots: [Spot], a: Spot, b: Spot) -> Bool {
  a.has_exact_times()
    and b.has_exact_times()
    and parent_of(spots, a).inode() == parent_of(spots, b).inode()
    and not @numbered_apart.has(surveys_of(a, b))
}

// The spots at which this one's folder was found in another place.
fn Joiner.spots_elsewhere(edit self, spots: [Spot], number: Size) -> List<Size> {
  (root, place) = (@sets.find(number), @place_of(spots[number]))
  var found = @groups[root].members.map(member => member.spot)
  found.retain(other => @place_of(spots[other]) is some(there) and there != place)
  found
}

// Whether a move shows that two namesakes with different inode numbers are different folders. If
// either number may be made up, a move from before the earlier spot shows nothing.
fn Joiner.are_parted(edit self, spots: [Spot], earlier: Size, later: Size) -> Bool {
  (a, b) = (spots[earlier], spots[later])
  left = @spots_elsewhere(spots, earlier)
  elsewhere = left + @spots_elsewhere(spots, later)
  if elsewhere.any(other => earlier < other < later) { return true }
  if elsewhere.is_empty() or has_stayed_put(spots, a, b) or untouched_entries(a, b) > 0 {
    return false
  }

  @number_alike(spots, a, b) or left.any(other => other > later)
}

// The same name in the same folder is the same folder, unless something shows otherwise. A
// different inode number alone doesn't, since some mounts make them up.
fn Joiner.join_by_name(edit self, spots: [Spot], earlier: Size, later: Size) -> Bool {
  (first, second) = (@sets.find(earlier), @sets.find(later))
  if first == second { return true }
  if spots[earlier].inode() == spots[later].inode() {
    return @join(first, second, may_repeat: true)
  }

  may_be_same(@groups[first], @groups[second])
    and not @are_parted(spots, earlier, later)
    and @join(first, second)
}

// Joins each namesake to the next. If they can't all be one folder, the pair that's tried last is
// left apart, so that's the one where the name is likeliest to have changed hands.
fn Joiner.join_neighbors(edit self, spots: [Spot], namesakes: [Size]) {
  var births = Set<FileTime>(), pairs = List<(Size, Size)>()
  for at, number in namesakes {
    root = @sets.find(number)
    if @groups[root].birth is some(birth) { births.add(birth) }
    if at > 0 and @sets.find(namesakes[at - 1]) != root { pairs.push((namesakes[at - 1], number)) }
  }

  doubts = pairs.map(pair => {
    (a, b) = (spots[pair.0], spots[pair.1])
    has_birth_between = births.any(birth => {
      survey.compare_times(a.visit.details.changed, birth) < 0
        and survey.compare_times(birth, b.visit.details.changed) <= 0
    })

    (has_birth_between, not has_stayed_put(spots, a, b), -untouched_entries(a, b), pair)
  })

  for (_, _, _, (earlier, later)) in doubts.sorted() { _ = @join_by_name(spots, earlier, later) }
}

// `namesakes` are all the spots that have one name in one folder, in order.
fn Joiner.join_namesakes(edit self, spots: [Spot], namesakes: [Size], needs_same_inode: Bool) {
  if not needs_same_inode { @join_neighbors(spots, namesakes) }
  for at, later in namesakes {
    for earlier in reverse namesakes[..at] {
      is_joined = if needs_same_inode and spots[earlier].inode() != spots[later].inode() {
        @sets.find(earlier) == @sets.find(later)
      } else {
        @join_by_name(spots, earlier, later)
      }

      if is_joined { break }
    }
  }
}

// Goes down from the outermost tops, so that a folder has all its spots before its names are
// settled. One that gains more, through another place that it has had, is opened again.
fn Joiner.follow_down(edit self, spots: [Spot], needs_same_inode: Bool = false) {
  var waiting = @tops(spots), opened = Map<Size, Size>()
  waiting.sort_by(root => @groups[root].members.all(member => spots[member.spot].parent is none))
  while waiting.pop() is some(number) {
    root = @sets.find(number)
    members = @groups[root].members
    if opened.get(root) == members.size { continue }
    opened[root] = members.size
    children = members.flat_map(member => spots[member.spot].children).sorted()
    for _, namesakes in children.group_by(child => spots[child].name) {
      @join_namesakes(spots, namesakes, needs_same_inode)
      waiting.extend(namesakes)
    }
  }
}
