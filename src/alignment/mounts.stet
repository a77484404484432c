// Works out which folder is the top of each survey's mount, where inode numbers don't say.
part of alignment

// An entry, as it looks from every kind of mount.
data Landmark { name: Str, size: Int, modified_second: Int }

fn landmarks(visits: [TreeVisit]) -> Map<Landmark, List<Size>> {
  var holders = Map<Landmark, List<Size>>()
  for number, visit in visits {
    for name, entry in visit.record.entries {
      Details { size, modified, .. } = entry.details else continue
      landmark = Landmark { name, size, modified_second: modified.seconds }
      holders.get_or_insert(landmark, []).push(number)
    }
  }

  holders
}

// A copy can keep a file's name, size and modification time, but not its change time. That only
// tells if both mounts give it exactly.
fn is_copy(a: TreeVisit, b: TreeVisit, name: Str) -> Bool {
  first = a.record.entries[name].details else panic("a landmark has details")
  second = b.record.entries[name].details else panic("a landmark has details")
  survey.is_exact(first.changed)
    and survey.is_exact(second.changed)
    and not survey.change_times_agree(first, second)
}

// The top of one survey's mount, and a visit in another survey that it may be.
data Mounting { top: Size, folder: Size }

// The mounting that would make two visits one folder that hasn't moved. There's none if the surveys
// already meet on the way up.
fn Joiner.mounting_for(edit self, visits: [TreeVisit], a: Size, b: Size) -> Mounting? {
  if not routes_agree(visits[a], visits[b]) { return none }
  var (top, folder) = if visits[a].route.size < visits[b].route.size { (a, b) } else { (b, a) }
  while visits[top].parent is some(one) and visits[folder].parent is some(other) {
    if @sets.find(one) == @sets.find(other) { return none }
    (top, folder) = (one, other)
  }

  Mounting { top, folder }
}

// A folder that's moved up or down takes its contents along, so they may point below the real
// mounting. The top then has the name that leads down to where they point.
fn raised(visits: [TreeVisit], found: Mounting) -> Mounting {
  (top, suggested) = (visits[found.top], visits[found.folder])
  fit = untouched_entries(top, suggested)
  var highest = found, below = found.folder
  while visits[below].parent is some(above) {
    name = visits[below].name
    leads_down = top.record.entries.has(name) and not suggested.record.entries.has(name)
    if leads_down and untouched_entries(top, visits[above]) >= fit { highest.folder = above }
    below = above
  }

  highest
}

// Two mounts can't each be inside the other.
fn Joiner.mount(edit self, visits: [TreeVisit], found: Mounting) {
  (inner, outer) = (@sets.find(found.top), @sets.find(top_above(visits, found.folder)))
  for member in copy @groups[outer].members {
    if @sets.find(top_above(visits, member.visit)) == inner { return }
  }

  _ = @join(found.top, found.folder)
}

// How well a mounting fits. How much was in a matching folder below the top doesn't count, since
// one move accounts for it all.
data Fit { mounting: Mounting, untouched_entries: Int, surveys_apart: Int }

fn Fit.of(visits: [TreeVisit], mounting: Mounting) -> Fit {
  (top, folder) = (visits[mounting.top], visits[mounting.folder])
  Fit {
    mounting,
    untouched_entries: untouched_entries(top, folder),
    surveys_apart: (top.survey - folder.survey).abs(),
  }
}

fn Fit.is_better_than(self, other: Fit) -> Bool {
  if @untouched_entries != other.untouched_entries {
    return @untouched_entries > other.untouched_entries
  }

  @surveys_apart < other.surveys_apart
}

// Places the mounts that these pairs of visits suggest, those that fit best first.
fn Joiner.mount_all(edit self, visits: [TreeVisit], pairs: [(Size, Size)]) {
  var suggested = Set<Mounting>()
  for (a, b) in pairs { suggested.add(@mounting_for(visits, a, b) else continue) }
  var fits = suggested.keys().map(found => Fit.of(visits, raised(visits, found)))
  fits.sort_with((a, b) => a.is_better_than(b))
  for fit in fits { @mount(visits, fit.mounting) }
}

// Whether `shared` entries may be most of this visit's, apart from those that the other one
// skipped.
fn is_most_of(visit: Visit, other: Visit, shared: Int) -> Bool {
  left_out = other.skipped.map(names => names.count(name => visit.entries.has(name))) else 0
  not visit.outcome.is_complete or 2 * shared > visit.entries.size - left_out
}

// Places the mounts that make up their own inode numbers, by folders that have most of their
// entries in common. That's too weak to join those folders, since one may be a copy of the other.
fn Joiner.mount_by_contents(edit self, visits: [TreeVisit]) {
  var shared = Map<(Size, Size), Int>()
  for landmark, holders in landmarks(visits) {
    alike = unambiguous(visits, holders)
    for at, b in alike {
      for a in alike[..at] {
        if @sets.find(a) != @sets.find(b) and not is_copy(visits[a], visits[b], landmark.name) {
          shared.increment((a, b))
        }
      }
    }
  }

  pairs = shared.filter_map((pair, count) => {
    (a, b) = (visits[pair.0], visits[pair.1])
    is_alike = is_most_of(a.record, b.record, count) and is_most_of(b.record, a.record, count)
    if is_alike and routes_agree(a, b) { pair } else { none }
  })

  // Once two surveys are known to overlap, any folder that shares an entry with a top may be it.
  overlapping = Set.of(pairs.map(((a, b)) => surveys_of(visits[a], visits[b])))
  rivals = shared.keys().filter(((a, b)) => {
    has_top = visits[a].parent is none or visits[b].parent is none
    has_top and overlapping.has(surveys_of(visits[a], visits[b]))
  })

  @mount_all(visits, pairs + rivals)
}

// Two surveys may meet only through a third, from a mount that's further down. If their inode
// numbers can't be compared, this places their mounts by where they meet.
fn Joiner.mount_by_meetings(edit self, visits: [TreeVisit]) {
  var deepest = Map<Size, Size>()
  for number, visit in visits {
    edit other = deepest.get_or_insert(@sets.find(number), number)
    are_exact = visit.has_exact_times() and visits[other].has_exact_times()
    if not are_exact or visit.inode() != visits[other].inode() {
      @mount_all(visits, [(other, number)])
    }

    if visit.route.size >= visits[other].route.size { other = number }
  }
}
