// Plays random histories of a drive, with partial surveys along the way, and compares the picture
// with what really happened.
import ./contradictions
import ./picture { Picture }
import ./samples
import ./survey { Entry, Outcome, Survey }
import ./totals

type Name = a | b | c
type Who = ann | bo | cy

// The numbers choose among the entries or folders that there are at the time.
type Step =
  | add_folder(u8, Name)
  | add_file(u8, Name)
  | grow(u8)
  | remove(u8)
  | move(u8, u8, Name)
  | look(Who, start: u8, refused: List<u8>)

// `is_disturbed` says that it, or a folder above it, has been moved or removed.
data Node {
  path: Text,
  inode: Int,
  born: Int,
  changed: Int,
  size: Int?,
  was_seen: Bool = false,
  is_disturbed: Bool = false,
}

type World {
  has_birth_times: Bool,
  nodes: List<Node> = [Node { path: "drive", inode: 1, born: 0, changed: 0, size: none }],
  clock: Int = 0,
  surveys: List<Survey> = [],
}

fn is_under(path: Str, top: Str) -> Bool { path == top or path.starts_with("{top}/") }

fn World.any_node(self, choice: u8) -> Node { @nodes[Int(choice) % @nodes.size] }

fn World.any_folder(self, choice: u8) -> Text {
  folders = @nodes.filter(node => node.size is none)
  folders[Int(choice) % folders.size].path
}

fn World.has(self, path: Str) -> Bool { @nodes.any(node => node.path == path) }

fn World.touch_parent(edit self, path: Str) {
  for edit node in @nodes {
    if node.path == path.cut_last('/').0 { node.changed = @clock }
  }
}

// Like ext4, this hands out the lowest free inode number.
fn World.add(edit self, path: Str, size: Int?) {
  if @has(path) { return }
  var inode = 1
  while @nodes.any(node => node.inode == inode) { inode += 1 }
  @nodes.push(Node { path, inode, born: @clock, changed: @clock, size })
  @touch_parent(path)
}

fn World.apply(edit self, step: Step) {
  @clock += 10
  match step {
    :add_folder(parent, name) => @add("{@any_folder(parent)}/{name}", none)
    :add_file(parent, name) => @add("{@any_folder(parent)}/{name}", 1)
    :grow(choice) => {
      at = Int(choice) % @nodes.size
      if @nodes[at].size is some(size) {
        @nodes[at] = Node { ..@nodes[at], size: size + 1, changed: @clock }
      }
    }
    :remove(choice) => {
      path = copy @any_node(choice).path
      if path == "drive" { return }
      @nodes.retain(node => not is_under(node.path, path))
      @touch_parent(path)
    }
    :move(choice, parent, name) =>
      @move(copy @any_node(choice).path, "{@any_folder(parent)}/{name}")
    :look(who, start, refused) => {
      @look(who.name, @any_folder(start), refused.map(choice => @any_folder(choice)).first_items(2))
    }
  }
}

fn World.move(edit self, from: Str, to: Str) {
  if @has(to) or is_under(to, from) { return }
  for edit node in @nodes {
    if is_under(node.path, from) {
      node.path = "{to}{node.path[from.size..]}"
      node.is_disturbed = true
    }
  }

  @touch_parent(from)
  @touch_parent(to)
}

fn World.look(edit self, who: Str, start: Str, refused: [Text]) {
  top = @visit(0, start, refused)
  @surveys.push(samples.survey(who, @clock, top))
}

fn World.visit(edit self, at: Size, start: Str, refused: [Text]) -> samples.Folder {
  @nodes[at].was_seen = true
  Node { path, inode, born, changed, .. } = copy @nodes[at]
  if is_under(path, start) and refused.has(path) {
    return samples.Folder { inode, changed, outcome: :refused }
  }

  outcome: Outcome = if is_under(path, start) { :listed } else { :passed }
  var folder = samples.Folder { inode, changed, outcome }
  if @has_birth_times { folder.created = born }
  for inner in 0..@nodes.size {
    node = copy @nodes[inner]
    (parent, some(name)) = node.path.cut_last('/') else continue
    if parent != path or outcome is :passed and not is_under(start, node.path) { continue }
    @nodes[inner].was_seen = true
    if node.size is some(size) {
      entry = Entry { kind: :file, details: samples.details(node.inode, size, node.changed) }
      folder.files.push((name, entry))
    } else {
      folder.folders.push((name, @visit(inner, start, refused)))
    }
  }

  folder
}

// Each history begins with a small tree, whose top Ann has listed.
fn played(steps: [Step], has_birth_times: Bool) -> World {
  var world = World { has_birth_times }
  opening: List<Step> = [
    :add_folder(0, :a),
    :add_folder(0, :b),
    :add_folder(1, :a),
    :add_file(1, :b),
    :add_file(2, :a),
    :add_file(3, :a),
    :look(:ann, 0, [1, 2]),
  ]
  for step in opening + steps { world.apply(step) }
  world
}

fn present_paths(picture: Picture) -> List<Text> {
  picture.rows.filter(row => row.is_present()).map(row => copy row.path).sorted()
}

test "whatever was seen and left alone is in the picture, once" (
  steps: List<Step>,
  has_birth_times: Bool,
) {
  world = played(steps, has_birth_times)
  present = present_paths(Picture.of(world.surveys))
  for node in world.nodes {
    if node.was_seen and not node.is_disturbed {
      expect present.count(path => path == node.path) == 1
    }
  }
}

test "a full survey leaves just what's there" (steps: List<Step>, has_birth_times: Bool) {
  world = played(steps + [:look(:cy, 0, [])], has_birth_times)
  picture = Picture.of(world.surveys)
  expect present_paths(picture) == world.nodes.map(node => copy node.path).sorted()
  expect contradictions.find(picture).is_empty()

  sums = totals.add_up(picture.rows)
  expect sums.files == world.nodes.count(node => node.size is not none)
  expect sums.bytes == world.nodes.sum(node => node.size else 0)
}

test "surveys of a drive that stays as it is add up to all that they saw" (
  looks: List<(Who, u8, List<u8>)>,
  has_birth_times: Bool,
) {
  world =
    played(looks.map(((who, start, refused)) => Step.look(who, start, refused)), has_birth_times)
  picture = Picture.of(world.surveys)
  seen = world.nodes.filter(node => node.was_seen)
  expect picture.rows.map(row => copy row.path).sorted()
    == seen.map(node => copy node.path).sorted()
  expect totals.add_up(picture.rows).bytes == seen.sum(node => node.size else 0)
  expect contradictions.find(picture).is_empty()
}
