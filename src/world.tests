// A drive that changes, and people who survey it as the walker would. It keeps a record of what
// they really saw, so that tests can judge the picture without aligning anything.
import random
import system { FileTime }
import ./comparison { Comparison }
import ./picture { Picture, Row }
import ./samples
import ./survey { Details, Entry, Kind, Outcome, Span, Survey, Surveyor, Visit }

pub type Name = a | b | c
pub type Who = ann | bo | cy

// What a mount says about entries. One that makes up its inode numbers shows no hard links either.
pub table Style | has_births: Bool | has_true_inodes: Bool | has_exact_times: Bool {
  with_births   | true             | true                  | true
  birthless     | false            | true                  | true
  made_up       | false            | false                 | false
  renumbered    | true             | false                 | true
  unnumbered    | false            | false                 | true
  coarse        | false            | true                  | false
}

// How someone has mounted the drive: at /drive as the others may have, or at a path of their own.
pub data Mount { style: Style, has_own_path: Bool = false }

// There's one for each person. Unless `has_submounts`, everyone mounts the whole drive.
pub data Mounts { of: [Mount; 3], has_submounts: Bool = false }

// The same mounts, but those that give whole seconds give exact times.
pub fn Mounts.with_exact_times(self) -> Mounts {
  var exact = self
  for edit mount in exact.of {
    if not mount.style.has_exact_times { mount.style = :renumbered }
  }

  exact
}

// What goes wrong when someone tries to list a folder.
pub type Trouble =
  | refused
  | names_only(has_kinds: Bool)
  | unsettled(missed: Name)
  | failed(unreadable: Name?)  // with no name, the folder didn't open

// The numbers here and in a Step choose among the entries or folders that there are at the time.
// Only the first three troubles count, or most surveys would see nothing.
pub data Trip {
  who: Who,
  start: u8 = 0,
  mounts_start: Bool = false,  // whether they've mounted just the starting folder
  troubles: List<(u8, Trouble)> = [],
  is_old_version: Bool = false,  // which gave no birth time to a folder that refused
  pause_after: Few? = none,  // the number of visits to make before the next step
  early: Few = 0,  // about how many ticks before it reads its folder each visit begins
  late: Few = 0,  // and how long afterward it ends
}

type Few = Int where 0 <= it <= 7

pub type Step =
  | add_folder(u8, Name)
  | add_file(u8, Name)
  | link(u8, u8, Name)
  | grow(u8)
  | remove(u8)
  | move(u8, u8, Name)
  | look(Trip)
  | resume(visits: Few)  // goes on with the survey that was paused first

// An entry on the drive. Its `id` is never used again, and a folder has no size. `placed` is when
// it, or a folder above it, came to be where it is, and `named` is when it last moved by itself.
pub data Node {
  id: Int,
  path: Text,
  inode: Int,
  size: Int?,
  modified: Int,
  changed: Int,
  placed: Int,
  named: Int = 0,
}

pub fn Node.name(self) -> Str { @path.cut_last('/').1 else @path }

// What a visit really was. `folder` is as it was then, and `found` has the entries that it
// recorded. `path` is where the survey took it to be, which is wrong if it has moved meanwhile.
pub data Witness {
  who: Who,
  started: Moment,  // when its survey began
  tick: Int,
  path: Text,
  visit: Visit,
  folder: Node,
  found: List<Node>,
  skipped: List<Node>,
}

// Whether this visit recorded the entry's details.
pub fn Witness.has_measured(self, node: Node) -> Bool {
  @found.any(other => other.id == node.id and @visit.entries[other.name()].details is not none)
}

// The names that each survey is told to skip. They take these in turn, as they begin.
pub data Skips { in_turn: [List<Name>; 4] = [[], [], [], []] }

// With `has_fresh_inodes`, no inode number is used twice. With `avoids_chance_matches`, a mount
// that makes up its numbers and gives exact times has none that another gives. Some mixes of mounts
// have those effects too.
pub data World {
  mounts: Mounts,
  has_fresh_inodes: Bool = false,
  avoids_chance_matches: Bool = false,
  skips: Skips = Skips {},
  nodes: List<Node> = [
    Node { id: 0, path: "drive", inode: 1, size: none, modified: 0, changed: 0, placed: 0 },
  ],
  tick: Int = 0,
  surveys: List<Survey> = [],
  paused: List<Walk> = [],
  witnesses: List<Witness> = [],
}

// Every change and every visit has a tick of eight days. No two visits begin on the same day, so
// an age that's printed names just one.
pub fn moment(tick: Int, days_earlier: Int = 0) -> Moment {
  samples.at(0) + 24h * (8 * tick - days_earlier)
}

pub fn is_under(path: Str, top: Str) -> Bool { path == top or path.starts_with("{top}/") }

fn World.any_node(self, choice: u8) -> Node { @nodes[Int(choice) % @nodes.size] }

fn World.any_folder(self, choice: u8) -> Node {
  folders = @nodes.filter(node => node.size is none)
  folders[Int(choice) % folders.size]
}

fn World.node_choice(self, path: Str) -> u8 {
  u8(@nodes.find_where(node => node.path == path) else panic("there's no {path}"))
}

pub fn World.folder_choice(self, path: Str) -> u8 {
  folders = @nodes.filter(node => node.size is none)
  u8(folders.find_where(node => node.path == path) else panic("there's no {path}"))
}

pub fn World.at(self, path: Str) -> Node? { copy @nodes.first_where(node => node.path == path) }

pub fn World.inside(self, folder: Node) -> List<Node> {
  @nodes.filter(node => node.path == "{folder.path}/{node.name()}")
}

fn World.touch_parent(edit self, path: Str) {
  for edit node in @nodes {
    if node.path == path.cut_last('/').0 { (node.modified, node.changed) = (@tick, @tick) }
  }
}

// If only some mounts make their inode numbers up, which of two namesakes they saw is a guess
// (NOTES.md).
fn World.uses_fresh_inodes(self) -> Bool {
  @has_fresh_inodes
    or @mounts.of.any(mount => mount.style != @mounts.of[0].style)
      and @mounts.of.any(mount => not mount.style.has_true_inodes)
}

// Between mounts of different folders, a chance match looks just like a real one (README.md).
fn World.keeps_numbers_apart(self) -> Bool { @avoids_chance_matches or @mounts.has_submounts }

// Like ext4, this hands out the lowest free inode number, unless each has to be fresh.
fn World.add(edit self, path: Str, size: Int?) {
  if @at(path) is not none { return }
  var inode = if @uses_fresh_inodes() { 1 + @tick } else { 1 }
  while @nodes.any(node => node.inode == inode) { inode += 1 }
  @nodes.push(Node { id: @tick, path, inode, size, modified: @tick, changed: @tick, placed: @tick })
  @touch_parent(path)
}

fn World.link(edit self, file: Node, path: Str) {
  if @at(path) is not none or file.size is none { return }
  @nodes.push(Node { ..file, id: @tick, path, placed: @tick })
  @touch_links([file])
  @touch_parent(path)
}

fn World.touch_links(edit self, changed: [Node]) {
  for edit node in @nodes {
    if changed.any(other => other.inode == node.inode) { node.changed = @tick }
  }
}

fn World.grow(edit self, inode: Int) {
  for edit node in @nodes {
    if node.inode == inode and node.size is some(size) {
      (node.size, node.modified, node.changed) = (size + 1, @tick, @tick)
    }
  }
}

fn World.remove(edit self, path: Str) {
  if path == "drive" { return }
  @touch_links(@nodes.filter(node => is_under(node.path, path)))
  @nodes.retain(node => not is_under(node.path, path))
  @touch_parent(path)
}

fn World.move(edit self, from: Str, to: Str) {
  if @at(to) is not none or is_under(to, from) { return }
  @touch_links(@nodes.filter(node => node.path == from))
  for edit node in @nodes {
    if node.path == from { node.named = @tick }
    if is_under(node.path, from) {
      (node.path, node.placed) = ("{to}{node.path[from.size..]}", @tick)
    }
  }

  @touch_parent(from)
  @touch_parent(to)
}

// From here to `apply` are the steps that a test can take by path. Each takes its own ticks.

// Makes a file of this size, or with none, a folder.
pub fn World.make(edit self, path: Str, size: Int? = none) {
  @tick += 1
  @add(path, size)
}

// Makes a file, and the folders that lead to it.
pub fn World.write(edit self, path: Str, size: Int) {
  var reached = "drive"
  for name in path.trim_prefix("drive/").split('/') {
    reached.add("/{name}")
    @make(reached, if reached == path { size } else { none })
  }
}

pub fn World.add_a_byte(edit self, path: Str) { @apply(:grow(@node_choice(path))) }

pub fn World.delete(edit self, path: Str) { @apply(:remove(@node_choice(path))) }

pub fn World.rename(edit self, from: Str, to: Str) {
  @tick += 1
  @move(from, to)
}

pub fn World.survey(edit self, who: Who, refused: [Str] = []) {
  @apply(:look(Trip {
    who,
    troubles: refused.map(path => (@folder_choice(path), Trouble.refused)),
  }))
}

// They have mounted just this folder.
pub fn World.survey_submount(edit self, who: Who, path: Str) {
  require @mounts.has_submounts

  @apply(:look(Trip { who, start: @folder_choice(path), mounts_start: true }))
}

// Lets so much time pass that even an early visit begins after every change so far.
pub fn World.wait(edit self) { @tick += 9 }

// Replaces a folder with a copy of itself, which keeps its sizes and modification times.
pub fn World.restore(edit self, path: Str) {
  originals = @nodes.filter(node => is_under(node.path, path)).sorted_by(node => copy node.path)
  for node in originals { @make("drive/copy{node.path[path.size..]}", node.size) }
  for edit node in @nodes {
    rest = node.path.strip_prefix("drive/copy") else continue
    original = originals.first_where(other => other.path == "{path}{rest}")
    node.modified = (original else panic("it was copied")).modified
  }

  @tick += 1
  @remove(path)
  @move("drive/copy", path)
}

pub fn World.apply(edit self, step: Step) {
  @tick += 1
  match step {
    :add_folder(parent, name) => @add("{@any_folder(parent).path}/{name}", none)
    :add_file(parent, name) => @add("{@any_folder(parent).path}/{name}", 1)
    :link(choice, parent, name) => @link(@any_node(choice), "{@any_folder(parent).path}/{name}")
    :grow(choice) => @grow(@any_node(choice).inode)
    :remove(choice) => @remove(@any_node(choice).path)
    :move(choice, parent, name) =>
      @move(@any_node(choice).path, "{@any_folder(parent).path}/{name}")
    :look(trip) => @look(trip)
    :resume(visits) => if not @paused.is_empty() { @go_on(@paused.remove(0), visits) }
  }
}

fn World.details_of(self, node: Node, who: Who) -> Details {
  var details = samples.details(node.inode, node.size else 0, node.modified)
  details.changed = samples.details(0, second: node.changed).changed
  style = @mounts.of[Int(who)].style
  if not style.has_exact_times {
    details.modified = FileTime.from_seconds(details.modified.seconds)
    details.changed = FileTime.from_seconds(details.changed.seconds)
  }

  if not style.has_true_inodes {
    details.inode = 1 + node.id + Int(who)
    if style.has_exact_times and @keeps_numbers_apart() { details.inode += 1000 * (1 + Int(who)) }
  } else if node.size is not none {
    details.links = @nodes.count(other => other.inode == node.inode)
  }

  details
}

// Returns none if the trouble hides the entry.
fn entry_for(node: Node, details: Details, trouble: Trouble?) -> Entry? {
  kind: Kind = if node.size is none { :folder } else { :file }
  match trouble {
    some(:refused) | some(:failed(none)) => none
    some(:unsettled(missed)) if missed.name == node.name() => none
    some(:failed(some(unreadable))) if unreadable.name == node.name() => Entry { kind }
    some(:names_only(has_kinds)) => Entry { kind: if has_kinds { kind } else { :unknown } }
    else => Entry { kind, details }
  }
}

table outcome_of(trouble: Trouble?) -> Outcome {
  none                 => :listed
  some(:refused)       => :refused
  some(:names_only(_)) => :names_only
  some(:unsettled(_))  => :unsettled
  some(:failed(_))     => :failed
}

// A folder that's still to be visited, as it was `listed` by that `visit` to the folder `parent`.
pub data Pending { visit: Size, parent: Int, listed: Node, path: Text }

// A survey that's being taken. `troubles` are by id.
pub data Walk {
  trip: Trip,
  start: Text,
  troubles: Map<Int, Trouble>,
  skips: List<Name>,
  survey: Survey,
  has_started: Bool = false,
  waiting: List<Pending> = [],
}

fn World.look(edit self, trip: Trip) {
  by = Surveyor { name: trip.who.name, host: "{trip.who}-pc", user: 1000, groups: [100] }
  start = @any_folder(trip.start).path
  troubles = trip.troubles.first_items(3).map(((at, trouble)) => (@any_folder(at).id, trouble))
  started = moment(@tick, 9 * trip.early)
  top = if trip.mounts_start and @mounts.has_submounts {
    @any_folder(trip.start)
  } else {
    @nodes[0]
  }

  above = if @mounts.of[Int(trip.who)].has_own_path { "/mnt/{trip.who}" } else { "" }
  mount = "{above}/{top.name()}"
  skips = @skips.in_turn[(@surveys.size + @paused.size) % 4]
  survey = Survey {
    by,
    started,
    mount,
    start: "{mount}{start[top.path.size..]}",
    visits: [],
    was_told_to_skip: not skips.is_empty(),
  }

  var walk = Walk { trip, start, troubles: Map.of_pairs(troubles), skips, survey }
  @visit(edit walk, top, top.path)
  @go_on(walk, trip.pause_after)
}

// Makes this many visits, or all that are left. It doesn't pause on the way down to the start.
fn World.go_on(edit self, take walk: Walk, visits: Int?) {
  var made = 0
  while not walk.waiting.is_empty() {
    if walk.has_started and visits is some(limit) and made >= limit {
      @paused.push(walk)
      return
    }

    Pending { visit, parent, listed, path } = walk.waiting.pop() else break
    walk.survey.visits[visit].entries[listed.name()].visit = walk.survey.visits.size

    // As in the walker, this opens whatever has the name now, wherever its parent has gone.
    now = @nodes.first_where(node => node.id == parent).map(node => "{node.path}/{listed.name()}")
    if @at(now else "") is some(folder) and folder.size is none {
      @visit(edit walk, folder, path)
    } else {
      walk.troubles[listed.id] = :failed(none)
      @visit(edit walk, listed, path)
    }

    made += 1
  }

  expect walk.survey.is_well_formed()
  @surveys.push(walk.survey)
}

fn World.visit(edit self, edit walk: Walk, folder: Node, path: Str) {
  @tick += 1
  who = walk.trip.who
  is_passed = not walk.has_started and folder.path != walk.start
  walk.has_started = not is_passed
  trouble = if is_passed { none } else { walk.troubles.get(folder.id) }
  (began, ended) = (moment(@tick, 9 * walk.trip.early), moment(@tick + walk.trip.late) + 1s)
  span = Span { began, ended }
  outcome = if is_passed { :passed } else { outcome_of(trouble) }
  var visit = Visit { span, outcome, details: @details_of(folder, who) }, found = List<Node>()
  is_unborn =
    trouble is some(:failed(none)) or trouble is some(:refused) and walk.trip.is_old_version
  if @mounts.of[Int(who)].style.has_births and not is_unborn {
    visit.created = samples.birth(folder.id)
  }

  var skipped = List<Node>()
  for node in @inside(folder) {
    if is_passed and not is_under(walk.start, node.path) { continue }
    entry = entry_for(node, @details_of(node, who), trouble) else continue
    if not is_passed and walk.skips.any(skip => skip.name == node.name()) {
      visit.skipped = (visit.skipped else []) + [Text(node.name())]
      skipped.push(node)
      continue
    }

    if entry.kind is :folder and entry.details is not none {
      walk.waiting.push(Pending {
        visit: walk.survey.visits.size,
        parent: folder.id,
        listed: node,
        path: "{path}/{node.name()}",
      })
    }

    visit.entries[node.name()] = entry
    found.push(node)
  }

  started = walk.survey.started
  @witnesses.push(Witness { who, started, tick: @tick, path, visit, folder, found, skipped })
  walk.survey.visits.push(visit)
}

// Generated steps shrink well, but tend to be few and to do nothing. Those from a seed are busier.
pub type Steps = these(List<Step>) | seeded(u64, count: Few, more: Few)

// Unless `has_overlaps`, each survey is taken in one go, and each visit in a moment.
pub data History { steps: Steps, has_birth_times: Bool, has_overlaps: Bool }

fn seeded_steps(seed: u64, count: Int) -> List<Step> {
  var rng = random.new(seed), steps = List<Step>()
  for _ in 0..count {
    (first, second) = (u8.wrap(rng.next()), u8.wrap(rng.next()))
    name = Name.all[rng.below(3)]
    steps.push(match rng.below(13) {
      0 | 1 => :add_folder(first, name)
      2 => :add_file(first, name)
      3 => :grow(first)
      4 => :remove(first)
      5 | 6 | 7 => :move(first, second, name)
      8 => :resume(rng.below(8))
      9 => :link(first, second, name)
      else => :look(seeded_trip(edit rng))
    })
  }

  steps
}

fn seeded_trip(edit rng: random.Rng) -> Trip {
  var trip = Trip { who: Who.all[rng.below(3)] }
  if rng.chance(0.5) { trip.start = u8.wrap(rng.next()) }
  trip.mounts_start = rng.chance(0.3)
  trip.is_old_version = rng.chance(0.5)
  if rng.chance(0.3) { trip.pause_after = rng.below(4) }
  if rng.chance(0.3) { (trip.early, trip.late) = (rng.below(8), rng.below(8)) }
  for _ in 0..rng.below(4) {
    name = Name.all[rng.below(3)]
    troubles: List<Trouble> = [
      :refused,
      :refused,
      :names_only(rng.chance(0.5)),
      :unsettled(name),
      :failed(name),
      :failed(none),
    ]
    trip.troubles.push((u8.wrap(rng.next()), troubles[rng.below(troubles.size)]))
  }

  trip
}

pub fn History.list(self) -> List<Step> {
  steps = match @steps {
    :these(given) => given
    :seeded(seed, count, more) => seeded_steps(seed, 3 * (count + more))
  }

  steps.map(step => {
    :look(trip) = step else return step
    :look(if @has_overlaps { trip } else { Trip { ..trip, pause_after: none, early: 0, late: 0 } })
  })
}

// The steps that change the drive.
pub fn History.changes(self) -> List<Step> {
  @list().filter(step => step is not :look(_) | :resume(_))
}

pub fn History.with_each_trip(self, changed: fn(Trip) -> Trip) -> History {
  steps = @list().map(step => {
    :look(trip) = step else return step
    :look(changed(trip))
  })

  History { ..self, steps: :these(steps) }
}

// The surveys take turns, and every visit gives a birth time, even if it's refused or fails.
pub fn History.with_every_birth_time(steps: Steps) -> History {
  History { steps, has_birth_times: true, has_overlaps: false }.with_each_trip(trip => {
    troubles = trip.troubles.filter(((_, trouble)) => trouble is not :failed(none))
    Trip { ..trip, troubles, is_old_version: false }
  })
}

// The same surveys in turn, of a drive on which nothing is moved, linked or removed.
pub fn History.only_growing(self) -> History {
  steps = @list().filter(step => step is not :move(_, _, _) | :link(_, _, _) | :remove(_))
  History { ..self, steps: :these(steps), has_overlaps: false }
}

// The same surveys, of a drive that stays as it is.
pub fn History.without_changes(self) -> History {
  History { ..self, steps: :these(@list().filter(step => step is :look(_) | :resume(_))) }
}

// Each history begins with a small tree, whose top Ann has listed, and ends after its last look.
// Unless there are `mounts`, everyone has mounted the drive alike.
pub fn History.play(self, mounts: Mounts? = none, skips: Skips = Skips {}) -> World {
  alike = Mount { style: if @has_birth_times { :with_births } else { :birthless } }
  var world = World { mounts: mounts else Mounts { of: [alike; 3] }, skips }
  opening: List<Step> = [
    :add_folder(0, :a),
    :add_folder(0, :b),
    :add_folder(1, :a),
    :add_file(1, :b),
    :add_file(2, :a),
    :add_file(3, :a),
    :link(4, 3, :c),
    :look(Trip { who: :ann, troubles: [(1, :refused), (2, :refused)] }),
  ]
  for step in opening + @list() { world.apply(step) }
  while not world.paused.is_empty() { world.go_on(world.paused.remove(0), none) }
  world.tick += 8
  world
}

pub fn World.picture(self) -> Picture { Picture.of(@surveys.sorted_by(taken => taken.started)) }

// Any of the surveys may be the first later one.
pub fn World.compare_from(self, choice: u8) -> Comparison {
  since = @surveys[Int(choice) % @surveys.size].started
  Comparison.of(@surveys.sorted_by(taken => taken.started), since)
}

// These three sort their paths, so that a picture can be compared with the drive.
pub fn paths_of(nodes: [Node]) -> List<Text> { nodes.map(node => copy node.path).sorted() }

pub fn World.paths(self) -> List<Text> { paths_of(@nodes) }

pub fn present_paths(picture: Picture) -> List<Text> {
  picture.rows.filter(row => row.is_present()).map(row => copy row.path).sorted()
}

// Takes the files with this name out of one survey, as some servers do.
pub fn World.hide(edit self, hidden: Name, survey: Size) {
  for edit visit in @surveys[survey].visits {
    visit.entries.retain((name, entry) => name != hidden.name or entry.kind is not :file)
  }
}

// Whether the entry, and each folder above it, has been seen since it came to be where it is.
pub fn World.was_seen(self, entry: Node) -> Bool {
  @nodes.filter(node => node.id != 0 and is_under(entry.path, node.path)).all(node => {
    @witnesses.any(witness => {
      witness.tick > node.placed
        and witness.path == witness.folder.path
        and witness.found.any(other => other.id == node.id)
    })
  })
}

// The entry that a row's source really saw.
pub fn World.truth_of(self, row: Row) -> Node? {
  witness = @witnesses.first_where(witness => witness.visit.span == row.seen.span)
    else panic("{row.path} is credited to a visit that nobody made")
  if row.parent is none { return witness.folder }
  copy witness.found.first_where(node => row.path.ends_with("/{node.name()}"))
}

// Each file that's on the drive, under just one of its names.
pub fn files_among(nodes: [Node]) -> List<Node> {
  Map.of(nodes.filter(node => node.size is not none), node => (node.inode, copy node)).values()
}
