// Makes random drives and teams, reads the plan in the report, and carries it out as the kernel
// would let each person.
import random
import ./report
import ./samples { Folder }
import ./survey { Entry, Outcome, Permissions, Survey }

// Ann and Bo are each in a group of their own. The admin gets in whatever the bits say.
table Who | user: Int | group: Int {
  ann     | 1         | 7
  bo      | 2         | 8
  cy      | 3         | 7
  admin   | 0         | 0
}

// A folder comes after its parent. Its path is from the top of the drive, such as /1/4.
data Node { path: Text, parent: Size?, permissions: Permissions, changed: Int = 0 }

// Everyone has two machines. The first mounts the whole drive, and the second the folder `share`.
data Outing { who: Who, machine: Int, start: Size }

fn Outing.host(self) -> Text { "{@who}-{@machine}" }

fn Outing.mount(self) -> Text { "/{@host()}/{["drive", "share"][@machine]}" }

// With `has_swapped_accounts`, each person has the next one's user and group on the second machine.
// The `earlier` surveys came before the outings, when the permissions were different.
data Drive {
  nodes: List<Node>,
  share: Size = 0,
  earlier: List<Survey> = [],
  outings: List<Outing>,
  has_swapped_accounts: Bool,
}

fn Drive.account(self, outing: Outing) -> Who {
  shift = if @has_swapped_accounts { outing.machine } else { 0 }
  Who.all[(Int(outing.who) + shift) % Who.all.size]
}

fn Drive.top(self, outing: Outing) -> Size {
  if outing.machine == 0 { 0 } else { @share }
}

const modes = [0o755, 0o755, 0o750, 0o750, 0o700, 0o711, 0o751, 0o744, 0o705]

// Ann can always list the top.
fn Drive.of(seed: u64, has_swapped_accounts: Bool = false) -> Drive {
  var rng = random.new(seed), drive = Drive { nodes: [], outings: [], has_swapped_accounts }
  for at in 0..=rng.below(12) {
    owner = if at == 0 { 1 } else { 1 + rng.below(4) }
    permissions = Permissions { owner, group: 7 + rng.below(3), mode: modes[rng.below(modes.size)] }
    parent: Size? = if at == 0 { none } else { Size(rng.below(at)) }
    path = parent.map(above => "{drive.nodes[above].path}/{at}") else ""
    drive.nodes.push(Node { path, parent, permissions })
  }

  drive.share = Size(rng.below(min(drive.nodes.size, 5)))
  drive.outings.push(Outing { who: :ann, machine: 0, start: 0 })
  for _ in 0..rng.below(8) {
    start = Size(rng.below(drive.nodes.size))
    outing = Outing { who: Who.all[rng.below(4)], machine: rng.below(2), start }
    if drive.can_get_to(outing, start) { drive.outings.push(outing) }
  }

  drive
}

fn Drive.allows(self, who: Who, at: Size, bit: Int) -> Bool {
  Permissions { owner, group, mode } = @nodes[at].permissions
  digit = if owner == who.user { 0o100 } else if group == who.group { 0o10 } else { 1 }
  who is :admin or (mode / digit / bit) % 2 == 1
}

fn Drive.can_get_to(self, from: Outing, at: Size) -> Bool {
  if at == @top(from) { return true }
  parent = @nodes[at].parent else return false
  @allows(@account(from), parent, 1) and @can_get_to(from, parent)
}

fn Drive.outcome(self, who: Who, at: Size) -> Outcome {
  if not @allows(who, at, 4) { return :refused }
  if @allows(who, at, 1) { :listed } else { :names_only }
}

fn Drive.is_within(self, inner: Size, outer: Size) -> Bool {
  inner == outer or @nodes[inner].parent is some(parent) and @is_within(parent, outer)
}

fn Drive.walk(self, outing: Outing, at: Size) -> Folder {
  outcome = if @is_within(at, outing.start) { @outcome(@account(outing), at) } else { :passed }
  Node { permissions, changed, .. } = @nodes[at]
  var folder = Folder { inode: 1 + at, outcome, permissions, changed }
  if outcome is not :refused { folder.created = at }
  for inner, node in @nodes {
    if node.parent != at { continue }
    if outcome is :listed or outcome is :passed and @is_within(outing.start, inner) {
      folder.folders.push(("{inner}", @walk(outing, inner)))
    } else if outcome is :names_only {
      folder.files.push(("{inner}", Entry { kind: :folder }))
    }
  }

  folder
}

fn Drive.survey(self, outing: Outing, second: Int) -> Survey {
  var taken = samples.survey(outing.who.name, second, @walk(outing, @top(outing)), outing.mount())
  taken.by = Surveyor { ..taken.by, host: outing.host(), user: @account(outing).user }
  taken.by.groups = [@account(outing).group]
  taken
}

// Everyone has surveyed, and then this folder's owner shuts the others out. They all go again, from
// as near to their old start as they can get.
fn Drive.shut(edit self, at: Size) {
  @earlier = List.filled_by(@outings.size, turn => @survey(@outings[turn], 10 * turn - 100))
  @nodes[at].permissions.mode = 0o700
  @nodes[at].changed = 50
  for turn in 0..@outings.size {
    if not @can_get_to(@outings[turn], @outings[turn].start) { @outings[turn].start = at }
  }
}

// A report's lines about blind spots, read back. Each folder is a position among the nodes.
data Request { from: Outing, promised: List<Size> = [], starts: List<Outing> = [] }

data Printed {
  pieces: Map<Text, Size> = Map(),
  blind: List<Size> = [],
  requests: List<Request> = [],
  over_limit: List<Size> = [],
  out_of_reach: List<Size> = [],
}

fn Drive.below(self, top: Size, rest: Str) -> Size {
  @nodes.find_where(node => node.path == "{@nodes[top].path}{rest}") else panic("there's no {rest}")
}

fn Drive.find(self, pieces: Map<Text, Size>, line: Str) -> Size {
  path = line.trim().cut(' ').0.trim_suffix(":")
  label = path.cut('/').0
  @below(pieces[label], path[label.size..])
}

fn who_is(name: Str) -> Who { Who.from_name(name) else panic("{name} took no survey") }

fn machine_of(host: Str) -> Int { host.last_bytes(1).to_int() else panic("there's no {host}") }

// A path is on the machine that the request names, unless it names another.
fn Drive.locate(self, usual: Outing, line: Str) -> Outing {
  (first, rest) = line.trim().cut(' ').0.cut(':')
  from = if rest is none { usual } else { Outing { ..usual, machine: machine_of(first) } }
  below = (rest else first).strip_prefix(from.mount()) else panic("{line} isn't on {from.host()}")
  Outing { ..from, start: @below(@top(from), below) }
}

fn lines_under(title: Str, text: Str) -> List<Str> {
  rest = text.cut_text("\n\n{title}\n").1 else panic("{title} is missing")
  rest.cut_text("\n\n").0.lines().filter(line => line != "  none")
}

// A listing that began before the second `oldest` is too old.
fn Drive.read_report(self, people: Int, oldest: Int) -> Printed {
  surveys = @earlier + List.filled_by(@outings.size, at => @survey(@outings[at], 10 * at))
  text = report.render(Picture.of(surveys), samples.at(1000), people, 1s * (1000 - oldest))
  var printed = Printed {}, heading = ""
  for line in lines_under("Picture", text) {
    (label, some(place)) = line.trim().cut_text("/ is ") else continue
    printed.pieces[label] =
      @locate(Outing { who: who_is(place.cut('-').0), machine: 0, start: 0 }, place).start
  }

  printed.blind = lines_under("Blind spots", text).map(line => @find(printed.pieces, line))
  for line in lines_under("Who should look next", text) {
    if not line.starts_with("    ") {
      heading = line.trim()
      if heading.cut_text(", on ") is (name, some(rest)) {
        (who, machine) = (who_is(name), machine_of(rest.cut(',').0))
        printed.requests.push(Request { from: Outing { who, machine, start: 0 } })
      }
    } else if heading.starts_with("Asking more people") {
      printed.over_limit.push(@find(printed.pieces, line))
    } else if heading.starts_with("Nobody") {
      printed.out_of_reach.push(@find(printed.pieces, line))
    } else {
      edit request = printed.requests[printed.requests.size - 1]
      if line.strip_prefix("    Survey from ") is some(path) {
        request.starts.push(@locate(request.from, path))
      } else {
        request.promised.push(@locate(request.from, line).start)
      }
    }
  }

  printed
}

type People = Int where 1 <= it <= 4
type Second = Int where 0 <= it <= 90

test "each blind spot is in just one part of the plan" (seed: u64, people: People, oldest: Second) {
  printed = Drive.of(seed).read_report(people, oldest)
  promised = printed.requests.flat_map(request => request.promised)
  expect (promised + printed.over_limit + printed.out_of_reach).sorted() == printed.blind.sorted()
  expect printed.requests.size <= people
  expect printed.requests.size == people or printed.over_limit.is_empty()
  expect printed.requests.all(request => not request.promised.is_empty())
}

fn listed_in(folder: Folder) -> List<Size> {
  own: List<Size> = if folder.outcome is :listed { [Size(folder.inode - 1)] } else { [] }
  own + folder.folders.flat_map(((_, inner)) => listed_in(inner))
}

test "the surveys that are asked for list each blind spot that's promised" (
  seed: u64,
  people: People,
  oldest: Second,
  has_swapped_accounts: Bool,
) {
  drive = Drive.of(seed, has_swapped_accounts)
  printed = drive.read_report(people, oldest)
  for request in printed.requests {
    var listed = List<Size>()
    for start in request.starts {
      expect drive.can_get_to(start, start.start)
      found = listed_in(drive.walk(start, drive.top(start)))
      expect request.promised.any(spot => found.has(spot))
      listed.extend(found)
    }

    expect request.promised.all(spot => listed.has(spot))

    // Nor is anything walked twice, unless the picture can't show the way from one start to
    // another.
    if drive.account(request.from) is not :admin and printed.pieces.size == 1 {
      expect Set.of(listed).size == listed.size
    }
  }
}

test "people can get to where they're sent, though a folder on the way has been shut since" (
  seed: u64,
  people: People,
) {
  for at in 0..Drive.of(seed).nodes.size {
    var drive = Drive.of(seed)
    drive.shut(at)
    for request in drive.read_report(people, 1000).requests {
      for start in request.starts { expect drive.can_get_to(start, start.start) }
    }
  }
}

// The admin's way in doesn't show in the bits.
test "an owner is asked only if the bits keep everyone out" (seed: u64, oldest: Second, who: Who?) {
  var drive = Drive.of(seed)

  // Someone may use both machines, and the admin shows how the share is joined to the rest.
  if who is some(user) {
    drive.outings.push(Outing { who: :admin, machine: 0, start: drive.share })
    drive.outings.push(Outing { who: user, machine: 0, start: 0 })
    drive.outings.push(Outing { who: user, machine: 1, start: drive.share })
  }

  printed = drive.read_report(1, oldest)
  if printed.pieces.size > 1 { return }
  for spot in printed.out_of_reach {
    for outing in drive.outings {
      if outing.who is :admin { continue }
      expect not drive.can_get_to(outing, spot) or drive.outcome(outing.who, spot) is not :listed
    }
  }
}
