// A drive that changes, and people who survey it as the walker would. It keeps a record of what
// they really saw, so that tests can judge the picture without aligning anything.
import ./picture { Picture, Row, Source }
import ./samples
import ./survey { Details, Entry, Kind, Outcome, Span, Survey, Surveyor, Visit }

pub type Name = a | b | c
pub type Who = ann | bo | cy

// What goes wrong when someone tries to list a folder.
pub type Trouble =
  | refused
  | names_only(has_kinds: Bool)
  | unsettled(missed: Name)
  | failed(unreadable: Name?)  // with no name, the folder didn't open

// The numbers here and in a Step choose among the entries or folders that there are at the time.
// Only the first three troubles count, or most surveys would see nothing.
pub data Trip { who: Who, start: u8 = 0, troubles: List<(u8, Trouble)> = [] }

pub type Step =
  | add_folder(u8, Name)
  | add_file(u8, Name)
  | grow(u8)
  | remove(u8)
  | move(u8, u8, Name)
  | look(Trip)

// An entry on the drive. Its `id` is never used again, and a folder has no size. `placed` is when
// it, or a folder above it, came to be where it is.
pub data Node {
  id: Int,
  path: Text,
  inode: Int,
  size: Int?,
  modified: Int,
  changed: Int,
  placed: Int,
}

pub fn Node.name(self) -> Str { @path.cut_last('/').1 else @path }

// What a visit really was. `folder` is as it was then, and `found` has the entries that it
// recorded.
pub data Witness { who: Who, tick: Int, visit: Visit, folder: Node, found: List<Node> }

// Whether this visit recorded the entry's details.
pub fn Witness.has_measured(self, node: Node) -> Bool {
  @found.any(other => other.id == node.id and @visit.entries[other.name()].details is not none)
}

pub data World {
  has_birth_times: Bool,
  nodes: List<Node> = [
    Node { id: 0, path: "drive", inode: 1, size: none, modified: 0, changed: 0, placed: 0 },
  ],
  tick: Int = 0,
  surveys: List<Survey> = [],
  witnesses: List<Witness> = [],
}

// Every change and every visit takes a day, so that the ages that are printed are exact.
pub fn moment(tick: Int) -> Moment { samples.at(0) + 24h * tick }

pub fn is_under(path: Str, top: Str) -> Bool { path == top or path.starts_with("{top}/") }

fn World.any_node(self, choice: u8) -> Node { @nodes[Int(choice) % @nodes.size] }

fn World.any_folder(self, choice: u8) -> Node {
  folders = @nodes.filter(node => node.size is none)
  folders[Int(choice) % folders.size]
}

pub fn World.at(self, path: Str) -> Node? { copy @nodes.first_where(node => node.path == path) }

pub fn World.inside(self, folder: Node) -> List<Node> {
  @nodes.filter(node => node.path == "{folder.path}/{node.name()}")
}

fn World.touch_parent(edit self, path: Str) {
  for edit node in @nodes {
    if node.path == path.cut_last('/').0 { (node.modified, node.changed) = (@tick, @tick) }
  }
}

// Like ext4, this hands out the lowest free inode number.
fn World.add(edit self, path: Str, size: Int?) {
  if @at(path) is not none { return }
  var inode = 1
  while @nodes.any(node => node.inode == inode) { inode += 1 }
  @nodes.push(Node { id: @tick, path, inode, size, modified: @tick, changed: @tick, placed: @tick })
  @touch_parent(path)
}

fn World.grow(edit self, inode: Int) {
  for edit node in @nodes {
    if node.inode == inode and node.size is some(size) {
      (node.size, node.modified, node.changed) = (size + 1, @tick, @tick)
    }
  }
}

fn World.remove(edit self, path: Str) {
  if path == "drive" { return }
  @nodes.retain(node => not is_under(node.path, path))
  @touch_parent(path)
}

fn World.move(edit self, from: Str, to: Str) {
  if @at(to) is not none or is_under(to, from) { return }
  for edit node in @nodes {
    if node.path == from { node.changed = @tick }
    if is_under(node.path, from) {
      (node.path, node.placed) = ("{to}{node.path[from.size..]}", @tick)
    }
  }

  @touch_parent(from)
  @touch_parent(to)
}

pub fn World.apply(edit self, step: Step) {
  @tick += 1
  match step {
    :add_folder(parent, name) => @add("{@any_folder(parent).path}/{name}", none)
    :add_file(parent, name) => @add("{@any_folder(parent).path}/{name}", 1)
    :grow(choice) => @grow(@any_node(choice).inode)
    :remove(choice) => @remove(@any_node(choice).path)
    :move(choice, parent, name) =>
      @move(@any_node(choice).path, "{@any_folder(parent).path}/{name}")
    :look(trip) => @look(trip)
  }
}

fn details_of(node: Node) -> Details {
  changed = samples.details(0, second: node.changed).changed
  Details { ..samples.details(node.inode, node.size else 0, node.modified), changed }
}

// Returns none if the trouble hides the entry.
fn entry_for(node: Node, trouble: Trouble?) -> Entry? {
  kind: Kind = if node.size is none { :folder } else { :file }
  match trouble {
    some(:refused) | some(:failed(none)) => none
    some(:unsettled(missed)) if missed.name == node.name() => none
    some(:failed(some(unreadable))) if unreadable.name == node.name() => Entry { kind }
    some(:names_only(has_kinds)) => Entry { kind: if has_kinds { kind } else { :unknown } }
    else => Entry { kind, details: details_of(node) }
  }
}

table outcome_of(trouble: Trouble?) -> Outcome {
  none                 => :listed
  some(:refused)       => :refused
  some(:names_only(_)) => :names_only
  some(:unsettled(_))  => :unsettled
  some(:failed(_))     => :failed
}

// A survey that's being taken. `troubles` are by id, and `waiting` has the folders that are still
// to be visited, each with the position of its parent's visit.
data Walk {
  who: Who,
  start: Text,
  troubles: Map<Int, Trouble>,
  survey: Survey,
  waiting: List<(Size, Node)> = [],
}

fn World.look(edit self, trip: Trip) {
  by = Surveyor { name: trip.who.name, host: "{trip.who}-pc", user: 1000, groups: [100] }
  start = @any_folder(trip.start).path
  troubles = trip.troubles.first_items(3).map(((at, trouble)) => (@any_folder(at).id, trouble))
  survey = Survey { by, started: moment(@tick), mount: "/drive", start: "/{start}", visits: [] }
  var walk = Walk { who: trip.who, start, troubles: Map.of_pairs(troubles), survey }
  @visit(edit walk, @nodes[0])
  while walk.waiting.pop() is some((parent, folder)) {
    walk.survey.visits[parent].entries[folder.name()].visit = walk.survey.visits.size
    @visit(edit walk, folder)
  }

  expect walk.survey.is_well_formed()
  @surveys.push(walk.survey)
}

fn World.visit(edit self, edit walk: Walk, folder: Node) {
  @tick += 1
  is_passed = not is_under(folder.path, walk.start)
  trouble = if is_passed { none } else { walk.troubles.get(folder.id) }
  span = Span { began: moment(@tick), ended: moment(@tick) + 1s }
  outcome = if is_passed { :passed } else { outcome_of(trouble) }
  var visit = Visit { span, outcome, details: details_of(folder) }, found = List<Node>()
  if @has_birth_times and trouble is not some(:refused) | some(:failed(none)) {
    visit.created = folder.id
  }

  for node in @inside(folder) {
    if is_passed and not is_under(walk.start, node.path) { continue }
    entry = entry_for(node, trouble) else continue
    if entry.kind is :folder and entry.details is not none {
      walk.waiting.push((walk.survey.visits.size, node))
    }

    visit.entries[node.name()] = entry
    found.push(node)
  }

  @witnesses.push(Witness { who: walk.who, tick: @tick, visit, folder, found })
  walk.survey.visits.push(visit)
}

// Each history begins with a small tree, whose top Ann has listed.
pub fn played(steps: [Step], has_birth_times: Bool) -> World {
  var world = World { has_birth_times }
  opening: List<Step> = [
    :add_folder(0, :a),
    :add_folder(0, :b),
    :add_folder(1, :a),
    :add_file(1, :b),
    :add_file(2, :a),
    :add_file(3, :a),
    :look(Trip { who: :ann, troubles: [(1, :refused), (2, :refused)] }),
  ]
  for step in opening + steps { world.apply(step) }
  world
}

pub fn World.picture(self) -> Picture { Picture.of(@surveys) }

// Whether anyone has seen the entry since it came to be where it is.
pub fn World.was_seen(self, node: Node) -> Bool {
  node.id == 0 or @witnesses.any(witness => {
    witness.tick > node.placed and witness.found.any(other => other.id == node.id)
  })
}
