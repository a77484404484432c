// Matches folders by their inode numbers.
part of alignment

// A folder often has the same change time as one that was made in it, and may take that one's path.
fn differ_in_size(a: Visit, b: Visit) -> Bool {
  a.outcome.is_complete and b.outcome.is_complete and a.entries.size != b.entries.size
}

// Returns the pairs of surveys that give different inode numbers to most of the folders that both
// found in the same place and state. Between those, a number that matches elsewhere is chance.
fn numbered_apart(spots: [Spot]) -> Set<(Size, Size)> {
  var alike = Map<(Str, FileTime), List<Size>>()
  for number, spot in spots {
    if spot.parent is none or not spot.has_exact_times() { continue }
    alike.get_or_insert((spot.route[..], survey.to_micros(spot.visit.details.changed)), [])
      .push(number)
  }

  var margins = Map<(Size, Size), Int>()
  for _, numbers in alike {
    for at, b in numbers {
      for a in numbers[..at] {
        if differ_in_size(spots[a].visit, spots[b].visit) { continue }
        vote = if spots[a].inode() == spots[b].inode() { -1 } else { 1 }
        margins.get_or_insert(surveys_of(spots[a], spots[b]), 0) += vote
      }
    }
  }

  Set.of(margins.keys().filter(pair => margins[pair] > 0))
}

// Joins each of these spots to the latest one before it that it may be.
fn Joiner.join_in_turn(edit self, spots: [Spot], alike: [Size]) {
  for at, spot in alike {
    for earlier in reverse alike[..at] {
      (a, b) = (spots[earlier], spots[spot])
      if a.route != b.route and @numbered_apart.has(surveys_of(a, b)) { continue }
      if @join(earlier, spot) {
        @matches.push((earlier, spot))
        break
      }
    }
  }
}

fn Joiner.join_by<K: Key + Copy>(edit self, spots: [Spot], key: fn(Spot) -> K?) {
  var alike = Map<K, List<Size>>()
  for number, spot in spots {
    if key(spot) is some(found) { alike.get_or_insert(found, []).push(number) }
  }

  // A survey that began first may have got here last.
  for _, numbers in alike {
    in_order = unambiguous(spots, numbers).sorted_by(number => spots[number].visit.span.ended)
    @join_in_turn(spots, in_order)
  }
}

// Joins the folders above each match. Those were by inode number, so the two mounts number alike,
// and a parent with another number is another folder.
fn Joiner.follow_up(edit self, spots: [Spot]) {
  for (a, b) in copy @matches {
    var first = a, second = b
    while spots[first].parent is some(one) and spots[second].parent is some(other) {
      if @sets.find(one) == @sets.find(other) or spots[one].inode() != spots[other].inode() {
        break
      }

      if not routes_agree(spots[one], spots[other]) or not @join(one, other) { break }
      (first, second) = (one, other)
    }
  }
}

// An inode number at a route below a top, which is given by its root.
data Position { top: Size, route: Text, inode: Int }

fn position_of(spot: Spot, tops: [Size]) -> Position {
  Position { top: tops[spot.survey], route: spot.route, inode: spot.inode() }
}

// Some file systems give no birth times, and older surveys have none for a refused folder. These
// rules make do with inode numbers. The mounts that give only whole seconds tend to make those up,
// so there they count only on one machine.
fn Joiner.join_by_inodes(edit self, spots: [Spot], surveys: [Survey]) {
  // It's unchanged, though it may have been renamed or moved. This comes before the path, which a
  // removed folder with the same inode number may have had.
  @join_by(spots, spot => {
    modified = spot.visit.details.modified
    if survey.is_exact(modified) { (spot.inode(), survey.to_micros(modified)) } else { none }
  })

  // It's the top of a mount at the same path.
  @join_by(spots, spot => {
    taken = surveys[spot.survey]
    host = if spot.has_exact_times() { "" } else { taken.by.host[..] }
    if spot.parent is none { (host, taken.mount[..], spot.inode()) } else { none }
  })

  // It's in the same place below the same top, wherever each person has mounted that.
  @follow_up(spots)
  tops = @tops(spots)
  var births = Map<(Size, Int), List<FileTime>>()
  for spot in spots {
    edit known = births.get_or_insert((tops[spot.survey], spot.inode()), [])
    known.push_unique(spot.visit.birth() else continue)
  }

  // If several folders have had that number, there or elsewhere, it's the last to be born before it
  // changed.
  @join_by(spots, spot => {
    known = births[(tops[spot.survey], spot.inode())].filter(birth => {
      survey.compare_times(birth, spot.visit.details.changed) <= 0
    })

    some((position_of(spot, tops), try (spot.visit.birth() else known.max())))
  })

  @join_by(spots, spot => some(position_of(spot, tops)))

  // It's in the same place under another mount. The tops of many file systems share a number.
  is_birthless = surveys.map(taken => lacks_birth_times(taken))
  @join_by(spots, spot => {
    is_usable = is_birthless[spot.survey] and spot.parent is not none and spot.has_exact_times()
    if is_usable { (copy spot.route, spot.inode()) } else { none }
  })
}
