// Compares the Changes section with a plain model of "What has changed" in README.md, which works
// from the drive itself. Ann surveys all of it after any history, then it changes, and Bo surveys
// all of it.
import ./bulletin
import ./comparison { Comparison }
import ./picture { Picture }
import ./world { History, Node, Steps, World, moment }

fn is_folder(node: Node) -> Bool { node.size is none }

fn parent_of(drive: World, node: Node) -> Node? {
  if node.id == 0 { none } else { drive.at(node.path.cut_last('/').0) }
}

// The drive before and after.
data Days { before: World, after: World }

fn Days.is_same_place(self, was: Node, node: Node) -> Bool {
  was.name() == node.name() and parent_of(@before, was)?.id == parent_of(@after, node)?.id
}

fn Days.folder_now(self, was: Node) -> Node? {
  copy @after.nodes.first_where(node => node.id == was.id)
}

// An old entry's path among the present ones. A folder that has gone is listed after its successor.
fn Days.steps_to(self, was: Node) -> List<(Text, Int)> {
  parent = parent_of(@before, was) else return [("drive", 0)]
  if @folder_now(parent) is some(node) { return steps_of(node) + [(Text(was.name()), -1)] }
  var steps = @steps_to(parent)
  steps[steps.size - 1].1 = 1
  steps + [(Text(was.name()), -1)]
}

fn steps_of(node: Node) -> List<(Text, Int)> { node.path.split('/').map(name => (Text(name), 0)) }

fn path_of(steps: [(Text, Int)]) -> Text { steps.map(step => copy step.0).join("/") }

fn is_same_file(a: Node, b: Node) -> Bool {
  not is_folder(a) and (a.inode, a.size, a.modified) == (b.inode, b.size, b.modified)
}

// Pairs each file's lost names with its new ones, in order.
fn Days.file_moves(self) -> List<(Node, Node)> {
  var gained = @after.nodes
    .filter(
      node => not @before.nodes.any(
        was => not is_folder(was) and was.inode == node.inode and @is_same_place(was, node)
      )
    )
    .sorted_by(node => steps_of(node))
  var pairs = List<(Node, Node)>()
  for was in @before.nodes.sorted_by(was => @steps_to(was)) {
    if @after.nodes.any(
      node => not is_folder(node) and was.inode == node.inode and @is_same_place(was, node)
    ) {
      continue
    }

    at = gained.find_where(node => is_same_file(was, node)) else continue
    pairs.push((was, gained.remove(at)))
  }

  pairs
}

// `note` is for a line of its own. `folder` is the id of the folder that the entry is or was in.
data Item { steps: List<(Text, Int)>, word: Text, node: Node, folder: Int?, note: Text? = none }

fn Days.items(self) -> List<Item> {
  pairs = @file_moves()
  var items = List<Item>(), known = Set.of(pairs.map(pair => pair.1.id))
  for was in @before.nodes {
    item = Item {
      steps: @steps_to(was),
      word: "gone",
      node: was,
      folder: parent_of(@before, was)?.id,
    }

    if is_folder(was) and @folder_now(was) is some(node) {
      known.add(node.id)
      if not @is_same_place(was, node) {
        items.push(Item { ..item, word: "moved", note: "to {node.path}/" })
      }
    } else if pairs.first_where(pair => pair.0.id == was.id) is some(pair) {
      items.push(Item { ..item, word: "moved", note: "to {pair.1.path}" })
    } else if was.size is some(size)
        and @after.nodes.first_where(node => @is_same_place(was, node)) is some(node)
        and node.size is some(new_size)
        and not known.has(node.id) {
      known.add(node.id)
      note = "{size} to {new_size.with_noun("byte")}"
      if node.modified != was.modified { items.push(Item { ..item, word: "changed", note }) }
    } else {
      items.push(item)
    }
  }

  for node in @after.nodes {
    if known.has(node.id) { continue }
    items.push(Item {
      steps: steps_of(node),
      word: "added",
      node,
      folder: parent_of(@after, node)?.id,
    })
  }

  items.sorted_by(item => copy item.steps)
}

// The item whose line accounts for this one.
fn leader(items: [Item], item: Item) -> Item {
  if item.note is not none { return item }
  above = items.first_where(other => other.node.id == item.folder and other.word == item.word)
  leader(items, above else return item)
}

fn Days.lines(self) -> List<Text> {
  items = @items()
  items.filter(item => leader(items, item) == item).map(item => {
    files = world.files_among(
      items.filter(other => leader(items, other) == item).map(other => copy other.node)
    )
    bytes = files.sum(file => file.size else 0).with_noun("byte")
    (slash, count) = if is_folder(item.node) {
      ("/", "{files.size.with_noun("file")}, ")
    } else {
      ("", "")
    }

    "  {item.word}  {path_of(item.steps)}{slash}  [{item.note else "{count}{bytes}"}; bo"
  })
}

// The model takes the alignment to be right. A few times in a million it isn't, by one of the two
// mistakes that the next test shows. Both are among README.md's limits.
fn is_aligned(picture: Picture, drive: World) -> Bool {
  births = picture.atlas.folders.filter_map(folder => {
    folder.looks.filter_map(look => look.visit.created).first()
  })

  Set.of(births).size == births.size
    and picture.rows.count(row => row.is_present()) == drive.nodes.size
}

fn surveyed_by_ann(steps: Steps) -> World {
  var drive = History { steps, has_birth_times: true, has_overlaps: false }.play()
  drive.survey(:ann)
  drive
}

// If this fails because a mistake has been mended, take its excuse out of `is_aligned`.
test "each mistake that is_aligned excuses still happens" {
  // A refusal that gave no birth time is taken for the folder that had its name and inode number
  // before, so the new one is shown twice.
  taken_for_predecessor: Steps = :seeded(8558742917350275971, 4, 4)

  // A moved folder is taken for two, when one with the very same change time has taken its path.
  mixed_up_with_twin: Steps = :seeded(2609038196814296900, 4, 7)

  drive = surveyed_by_ann(each(taken_for_predecessor, mixed_up_with_twin))
  expect not is_aligned(drive.picture(), drive)
}

test "between two full surveys, the changes are just what happened" (
  history: History,
  later: Steps,
) {
  var drive = surveyed_by_ann(history.steps)
  before = copy drive
  for step in (History { ..history, steps: later }).list() {
    if step is not :look(_) { drive.apply(step) }
  }

  drive.survey(:bo)
  compared = Comparison.of(copy drive.surveys, moment(before.tick + 1))
  if not is_aligned(compared.then, before) or not is_aligned(compared.now, drive) { return }
  section = bulletin.render(compared, moment(drive.tick + 1)).cut_text("\n\n").0
  expect section.lines()[1..]
      .filter(line => line != "  none")
      .map(line => Text(line.cut_last(',').0))
    == Days { before, after: drive }.lines()
}
