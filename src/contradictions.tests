import ./samples { file, folder, refused }

// The contradictions between a survey of `first`, and one of `second` that starts `gap` seconds on.
fn between(first: samples.Folder, second: samples.Folder, gap: Int = 10) -> List<Text> {
  surveys = [samples.survey("ann", 0, first), samples.survey("bo", gap, second)]
  find(Picture.of(copy surveys[..])).map(found => "{found.path} {found.conflict}")
}

fn among(tops: [samples.Folder]) -> List<Text> {
  find(Picture.of(samples.in_turn(tops))).map(found => "{found.path} {found.conflict}")
}

// A folder that last changed at this time, and may hold x.
fn holding(changed: Int, entry: Entry? = none) -> samples.Folder {
  var top = samples.Folder { ..folder(1), changed }
  if entry is some(x) { top.files.push(("x", x)) }
  top
}

fn version(size: Int, second: Int) -> Entry {
  Entry { kind: :file, details: samples.details(2, size, second) }
}

test "ordinary changes and refusals aren't contradictions" {
  later = each(holding(5), holding(0, version(20, 5)), holding(0, file(2)), refused(1))
  expect between(holding(0, file(2)), later).is_empty()
  expect between(holding(0), holding(5, file(2))).is_empty()
}

test "looks at the same time have to agree" {
  other = each(holding(5), holding(0, version(20, 5)))
  expect between(holding(0, file(2)), other, gap: 0) == ["drive/x simultaneous"]
  expect between(holding(0, file(2)), holding(0, file(2)), gap: 0).is_empty()
}

test "an entry can't come, go or grow without a change being recorded" {
  expect between(holding(0, file(2)), each(holding(0), holding(0, version(20, 0))))
    == ["drive/x unexplained"]
  expect between(holding(0), holding(0, file(2))) == ["drive/x unexplained"]
}

test "change times that agree only to the whole second don't show that nothing changed" {
  var tops = [holding(0, file(2)), each(holding(0), holding(0, version(20, 0)))]
  if each(false, true) { tops.reverse() }

  // These let the surveys be aligned, whatever their times.
  for edit top in tops { top.files.extend([("y", file(3)), ("z", file(4))]) }
  var surveys = samples.in_turn(tops)
  for at in each<List<Int>>([0], [1], [0, 1]) {
    surveys[at] = samples.in_whole_seconds(surveys[at])
  }

  picture = Picture.of(surveys)
  expect picture.atlas.folders.size == 1 and find(picture).is_empty()
}

test "a later look that saw an older state shows a wrong clock" {
  expect between(holding(5), holding(0)) == ["drive backwards"]
  expect between(holding(0, version(20, 5)), holding(0, file(2))) == ["drive/x backwards"]
}

test "an older state shows a wrong clock, even if someone was refused between the two looks" {
  names: List<(Text, Entry)> = [("x", Entry { kind: :file })]
  expect among([holding(5, file(2)), refused(1), holding(0)]) == ["drive backwards"]
  expect among([holding(0, version(20, 5)), folder(1, [], names, :names_only), holding(0, file(2))])
    == ["drive/x backwards"]
}

test "an older state of a folder that wasn't opened doesn't show a wrong clock" {
  expect between(holding(5), folder(1, outcome: each(:refused, :failed))).is_empty()
}

test "a file or a folder can't be in two places" {
  with_x = each(folder(0, files: [("x", file(4))]), folder(0, [("x", folder(4))]))
  (files, folders) = (with_x.files, with_x.folders)
  before = folder(1, [("a", refused(2)), ("b", folder(3, folders, files))])
  after = folder(1, [("a", folder(2, folders, files)), ("b", refused(3))])
  expect between(before, after) == [`drive/b/x two_places("drive/a/x")`]
}

test "a file with a hard link can be in two places" {
  linked = Entry { kind: :file, details: Details { ..samples.details(4), links: 2 } }
  before = folder(1, [("a", refused(2)), ("b", folder(3, files: [("x", linked)]))])
  after = folder(1, [("a", folder(2, files: [("x", linked)])), ("b", refused(3))])
  expect between(before, after).is_empty()
}

test "a folder that took another's place may differ from it, whether it's older or newer" {
  before = folder(1, [("a", samples.Folder { inode: 2, files: [("x", file(4))] })])
  after = folder(1, [("a", samples.Folder { inode: 3, changed: each(-5, 5) })]).changed_at(5)
  expect between(before, after).is_empty()
}

test "an entry that the change time keeps is disputed, even if the inode numbers differ" {
  before = folder(1, [("a", samples.Folder { inode: 2, changed: 5, files: [("x", file(4))] })])
  (changed, conflict) = each((5, "unexplained"), (3, "backwards"))
  expect between(before, folder(1, [("a", samples.Folder { inode: 3, changed })]))
    == ["drive/a/x {conflict}"]
}

test "a folder that the change time keeps is disputed, when someone saw its name on another" {
  (before, after) = (folder(1, [("x", folder(2))]), folder(1, [("x", folder(3))]))
  expect between(before, after) == ["drive/x unexplained"]
  expect between(before.changed_at(5), after) == ["drive backwards"]
  expect between(before, after.changed_at(5)).is_empty()
}

type Version = Int where 0 <= it <= 2
type Second = Int where 0 <= it <= 5

// A look at the top, in any state and at any time, as with clocks that are wrong.
data Glimpse {
  second: Second,
  outcome: survey.Outcome,
  state: Version,
  x: Version?,
  is_folder: Bool,
}

fn Glimpse.survey(self) -> survey.Survey {
  entry = match @x {
    none => none
    some(_) if @outcome is :refused => none
    some(_) if @outcome is :names_only => some(Entry { kind: :unknown })
    some(_) if @is_folder => some(Entry { kind: :folder })
    some(number) => some(version(10 + number, number))
  }

  samples.survey("ann", @second, samples.Folder { ..holding(@state, entry), outcome: @outcome })
}

fn disputed(glimpses: [Glimpse]) -> Set<Text> {
  surveys = glimpses.sorted_by(glimpse => glimpse.second).map(glimpse => glimpse.survey())
  Set.of(find(Picture.of(surveys)).map(found => copy found.path))
}

test "what two looks dispute is disputed, whatever else was seen" (glimpses: [Glimpse; 4]) {
  all = disputed(glimpses)
  for at, second in glimpses {
    for first in glimpses[..at] { expect all.has_all(disputed([first, second])) }
  }
}

test "skipping an entry doesn't dispute it, before, after or at the same time" {
  (shown, gap) = (holding(0, file(2)), each(0, 10))
  expect between(shown, shown.skipping(["x"]), gap).is_empty()
  expect between(shown.skipping(["x"]), shown, gap).is_empty()
  expect between(shown, holding(0).skipping(["y"])) == ["drive/x unexplained"]
}
