// Matches folders by their inode numbers.
part of alignment

// A folder often has the same change time as one that was made in it, and may take that one's path.
fn differ_in_size(a: Visit, b: Visit) -> Bool {
  a.outcome.is_complete and b.outcome.is_complete and a.entries.size != b.entries.size
}

// Returns the pairs of surveys that give different inode numbers to most of the folders that both
// found in the same place and state. Between those, a number that matches elsewhere is chance.
fn numbered_apart(visits: [TreeVisit]) -> Set<(Size, Size)> {
  var alike = Map<(Str, FileTime), List<Size>>()
  for number, visit in visits {
    if visit.parent is none or not visit.has_exact_times() { continue }
    alike.get_or_insert((visit.route[..], survey.to_micros(visit.record.details.changed)), [])
      .push(number)
  }

  var margins = Map<(Size, Size), Int>()
  for _, numbers in alike {
    for at, b in numbers {
      for a in numbers[..at] {
        if differ_in_size(visits[a].record, visits[b].record) { continue }
        vote = if visits[a].inode() == visits[b].inode() { -1 } else { 1 }
        margins.get_or_insert(surveys_of(visits[a], visits[b]), 0) += vote
      }
    }
  }

  Set.of(margins.keys().filter(pair => margins[pair] > 0))
}

// Joins each of these visits to the latest one before it that it may be.
fn Joiner.join_in_turn(edit self, visits: [TreeVisit], alike: [Size]) {
  for at, visit in alike {
    for earlier in reverse alike[..at] {
      (a, b) = (visits[earlier], visits[visit])
      if a.route != b.route and @numbered_apart.has(surveys_of(a, b)) { continue }
      if @join(earlier, visit) {
        @matches.push((earlier, visit))
        break
      }
    }
  }
}

fn Joiner.join_by<K: Key + Copy>(edit self, visits: [TreeVisit], key: fn(TreeVisit) -> K?) {
  var alike = Map<K, List<Size>>()
  for number, visit in visits {
    if key(visit) is some(found) { alike.get_or_insert(found, []).push(number) }
  }

  // A survey that began first may have got here last.
  for _, numbers in alike {
    in_order = unambiguous(visits, numbers).sorted_by(number => visits[number].record.span.ended)
    @join_in_turn(visits, in_order)
  }
}

// Joins the folders above each match. Those were by inode number, so the two mounts number alike,
// and a parent with another number is another folder.
fn Joiner.follow_up(edit self, visits: [TreeVisit]) {
  for (a, b) in copy @matches {
    var first = a, second = b
    while visits[first].parent is some(one) and visits[second].parent is some(other) {
      if @sets.find(one) == @sets.find(other) or visits[one].inode() != visits[other].inode() {
        break
      }

      if not routes_agree(visits[one], visits[other]) or not @join(one, other) { break }
      (first, second) = (one, other)
    }
  }
}

// An inode number may be used again, but not with the same birth time.
fn Joiner.join_by_birth(edit self, visits: [TreeVisit]) {
  @join_by(visits, visit => some((visit.inode(), try visit.record.birth())))
}

// The folder has the same modification time, though it may have been renamed or moved.
fn Joiner.join_unmodified(edit self, visits: [TreeVisit]) {
  @join_by(visits, visit => {
    modified = visit.record.details.modified
    if survey.is_exact(modified) { (visit.inode(), survey.to_micros(modified)) } else { none }
  })
}

// It's the top of a mount at the same path. The mounts that give only whole seconds tend to make up
// their inode numbers, so there this counts only on one machine.
fn Joiner.join_tops_by_path(edit self, visits: [TreeVisit], surveys: [Survey]) {
  @join_by(visits, visit => {
    taken = surveys[visit.survey]
    host = if visit.has_exact_times() { "" } else { taken.by.host[..] }
    if visit.parent is none { (host, taken.mount[..], visit.inode()) } else { none }
  })
}

// An inode number at a route below a top, which is given by its root.
data InodeAtRoute { top: Size, route: Text, inode: Int }

fn inode_at_route(visit: TreeVisit, tops: [Size]) -> InodeAtRoute {
  InodeAtRoute { top: tops[visit.survey], route: visit.route, inode: visit.inode() }
}

// It has the same route below the same top, wherever each person has mounted that.
fn Joiner.join_by_route(edit self, visits: [TreeVisit], tops: [Size]) {
  @join_by(visits, visit => some(inode_at_route(visit, tops)))
}

// That may fit several folders that have had the inode number, there or elsewhere. A visit with no
// birth time was then to the last one to be born before it changed.
fn Joiner.join_by_route_and_last_birth(edit self, visits: [TreeVisit], tops: [Size]) {
  var births = Map<(Size, Int), List<FileTime>>()
  for visit in visits {
    edit known = births.get_or_insert((tops[visit.survey], visit.inode()), [])
    known.push_unique(visit.record.birth() else continue)
  }

  @join_by(visits, visit => {
    known = births[(tops[visit.survey], visit.inode())].filter(birth => {
      survey.compare_times(birth, visit.record.details.changed) <= 0
    })

    some((inode_at_route(visit, tops), try (visit.record.birth() else known.max())))
  })
}

// It has the same route below a top that hasn't been joined. This leaves out the tops themselves,
// since those of many file systems share a number.
fn Joiner.join_by_route_across_tops(edit self, visits: [TreeVisit], surveys: [Survey]) {
  is_birthless = surveys.map(taken => lacks_birth_times(taken))
  @join_by(visits, visit => {
    is_usable = is_birthless[visit.survey] and visit.parent is not none and visit.has_exact_times()
    if is_usable { (copy visit.route, visit.inode()) } else { none }
  })
}

// Each rule joins visits that have the same inode number, and the strongest comes first. Those
// after `join_by_birth` are needed because some file systems give no birth times, and older surveys
// have none for a refused folder.
fn Joiner.join_by_inodes(edit self, visits: [TreeVisit], surveys: [Survey]) {
  @join_by_birth(visits)

  // This comes before the paths, which a removed folder with the same inode number may have had.
  @join_unmodified(visits)
  @join_tops_by_path(visits, surveys)
  @follow_up(visits)

  tops = @tops(visits)
  @join_by_route_and_last_birth(visits, tops)
  @join_by_route(visits, tops)
  @join_by_route_across_tops(visits, surveys)
  @follow_up(visits)
}
