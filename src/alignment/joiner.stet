// Keeps track of which visits have been joined into one folder.
part of alignment

// One visit, and the inode number that its survey found.
data Member { visit: Size, survey: Size, inode: Int }

// What's known about the visits that have been joined into one folder. They may have different
// inode numbers, since some mounts make those up, but not different birth times.
type Group { members: List<Member>, birth: FileTime? }

// A survey meets a folder twice only if it's moved meanwhile. A snapshot looks just the same, so
// that takes other evidence, which `may_repeat` says that there is.
fn may_be_same(a: Group, b: Group, may_repeat: Bool = false) -> Bool {
  if a.birth is not none and b.birth is not none and a.birth != b.birth { return false }

  // `b` is usually the later, and a survey that saw both is then among its first.
  b.members.all(other => {
    a.members.all(one => one.survey != other.survey or may_repeat and one.inode == other.inode)
  })
}

// `groups` is up to date at each set's root. `matches` has the pairs that were joined by evidence.
type Joiner {
  sets: UnionFind,
  groups: List<Group>,
  numbered_apart: Set<(Size, Size)>,
  matches: List<(Size, Size)> = [],
}

// Each visit begins as a folder of its own.
fn Joiner.new(visits: [TreeVisit]) -> Joiner {
  groups = List.filled_by(visits.size, number => {
    visit = visits[number]
    Group {
      members: [Member { visit: number, survey: visit.survey, inode: visit.inode() }],
      birth: visit.record.birth(),
    }
  })

  Joiner { sets: UnionFind.new(), groups, numbered_apart: numbered_apart(visits) }
}

// Returns whether the two are now one folder.
fn Joiner.join(edit self, a: Size, b: Size, may_repeat: Bool = false) -> Bool {
  (first, second) = (@sets.find(a), @sets.find(b))
  if first == second { return true }
  if not may_be_same(@groups[first], @groups[second], may_repeat) { return false }

  joined = Group {
    members: @groups[first].members + @groups[second].members,
    birth: @groups[first].birth else @groups[second].birth,
  }

  _ = @sets.union(first, second)
  for root in [first, second] { @groups[root].members = [] }
  @groups[@sets.find(first)] = joined
  true
}

// The root of each survey's first visit.
fn Joiner.tops(edit self, visits: [TreeVisit]) -> List<Size> {
  var tops = List<Size>()
  for number, visit in visits {
    if visit.parent is none { tops.push(@sets.find(number)) }
  }

  tops
}
