import system { FileTime }
import ./samples { Folder }
import ./survey { Entry }

// Aligns surveys of these trees, each taken later, on another machine and at another mount.
fn aligned(tops: [Folder]) -> List<List<Size>> {
  align(
    List.filled_by(tops.size, at => samples.survey("person {at}", 10 * at, tops[at], "/mnt/{at}"))
  )
}

fn born(inode: Int, created: Int = 1, take folders: List<(Text, Folder)> = []) -> Folder {
  Folder { inode, created, folders }
}

fn plain(inode: Int, changed: Int = 0, take folders: List<(Text, Folder)> = []) -> Folder {
  Folder { inode, changed, folders }
}

test "a mount of a subfolder is found inside a mount of the whole drive" {
  north = born(2, folders: [("camp", born(3))])
  expect aligned([born(1, folders: [("north", north)]), north]) == [[0, 1, 2], [1, 2]]
}

test "a folder that was moved and changed is followed by its birth time" {
  before = born(1, folders: [("a", born(2, folders: [("x", born(4))])), ("b", born(3))])
  moved = Folder { ..born(4), changed: 9 }
  after = born(1, folders: [("a", born(2)), ("b", born(3, folders: [("y", moved)]))])
  expect aligned([before, after]) == [[0, 1, 2, 3], [0, 1, 3, 2]]
}

test "a new folder with an old one's name and inode is another folder" {
  with_x = each(born(2, created: 7), born(3, created: 7))
  expect aligned([born(1, folders: [("x", born(2))]), born(1, folders: [("x", with_x)])])
    == [[0, 1], [0, 2]]
}

test "a refused folder is the latest one that had its name" {
  shut = Folder { inode: 2, outcome: :refused, changed: 5 }
  tops = [born(2), born(2, created: 2), shut].map(x => born(1, folders: [("x", x)]))
  expect aligned(tops) == [[0, 1], [0, 2], [0, 2]]
}

test "a refused folder is the latest with its name, even if only another mount has seen that one" {
  shut = Folder { inode: 2, outcome: :refused, changed: 5 }
  tops = [born(2), born(2, created: 2), shut].map(x => born(1, folders: [("x", x)]))
  var surveys = samples.in_turn(tops)
  surveys[1].mount = "/mnt/bo"
  surveys[1].visits[1].details = samples.details(2, second: 3)
  expect align(surveys) == [[0, 1], [0, 2], [0, 2]]
}

test "a folder that was renamed and then refused is still the same" {
  shut = Folder { inode: 2, outcome: :refused }
  expect aligned([born(1, folders: [("x", born(2))]), born(1, folders: [("y", shut)])])
    == [[0, 1], [0, 1]]
}

test "a renamed and refused folder isn't a removed one that had its new name and inode number" {
  shut = Folder { inode: 2, outcome: :refused, changed: 5 }
  tops = [("y", born(2)), ("x", Folder { ..born(2, created: 7), changed: 5 }), ("y", shut)]
  expect aligned(tops.map(((name, inner)) => born(1, folders: [(Text(name), inner)])))
    == [[0, 1], [0, 2], [0, 2]]
}

test "with no birth times, one unchanged folder aligns those above and beside it" {
  tops = [1, 2].map(changed => {
    plain(1, changed, [("a", plain(2, changed, [("x", plain(4))])), ("b", plain(3, changed))])
  })

  expect aligned(tops) == [[0, 1, 2, 3], [0, 1, 2, 3]]
}

test "a move into a subfolder isn't taken for a different mount" {
  before = plain(1, 1, [("x", plain(2)), ("y", plain(3, 1)), ("z", plain(4))])
  after = plain(1, 2, [("y", plain(3, 2, [("x", plain(2))])), ("z", plain(4))])
  expect aligned([before, after]) == [[0, 1, 2, 3], [0, 2, 1, 3]]
}

test "on one machine, the same path is the same folder though it has changed" {
  surveys = [1, 2].map(changed => samples.survey("ann", 10 * changed, plain(1, changed)))
  expect align(surveys) == [[0], [0]]
}

test "with no birth times, surveys meet though every folder has changed" {
  tops = [1, 2].map(changed => plain(1, changed, [("a", plain(2, changed))]))
  expect aligned(tops) == [[0, 1], [0, 1]]
  expect align(samples.in_turn([plain(1, 1), plain(1, 2)])) == [[0], [0]]
}

test "a top that's refused on another machine is found by its path" {
  shut = Folder { inode: 1, outcome: :refused, changed: 5 }
  expect align(samples.in_turn([born(1), shut])) == [[0], [0]]
}

test "a new folder doesn't inherit from one that moved away" {
  tops = [
    born(1, folders: [("a", born(2))]),
    born(1, folders: [("b", born(2))]),
    born(1, folders: [("a", Folder { inode: 3, outcome: :refused })]),
  ]
  expect aligned(tops) == [[0, 1], [0, 1], [0, 2]]
}

test "on a mount that makes up inode numbers, a name is the folder that has moved to it" {
  (name, number) = each<(Text, Size)>(("b", 1), ("a", 2))
  tops = [born(1, folders: [("a", born(2))]), born(1, folders: [("b", born(2))])]
  shut = Folder { inode: 3, outcome: :refused }
  var surveys = samples.in_turn([tops[0], tops[1], born(1, folders: [(name, shut)])])
  surveys[2].visits[1].details.changed = FileTime.from_seconds(9)
  expect align(surveys) == [[0, 1], [0, 1], [0, number]]
}

test "made-up numbers that match by chance don't show a move" {
  created = each<Int?>(none, 1)
  tops = [0, 1].map(shift => {
    inner = [("x", 2), ("y", 3), ("z", 4)].map(((name, inode)) => {
      (Text(name), Folder { inode: inode + shift, created })
    })

    Folder { inode: 1, created, folders: inner }
  })

  expect aligned(tops) == [[0, 1, 2, 3], [0, 1, 2, 3]]
}

test "a snapshot isn't taken for the folder that it copies" {
  top = born(1, folders: [(".snapshot", born(2)), ("north", born(2))])
  expect aligned([top, born(1, folders: [("north", born(2))])]) == [[0, 1, 2], [0, 2]]
}

test "a folder that's moved during a survey, and so met twice, is one folder" {
  shut = Folder { inode: 2, outcome: :refused, changed: 5 }
  twice = born(1, folders: [("a", born(2)), ("b", shut)])
  expect aligned([born(1, folders: [("a", born(2))]), twice, born(1, folders: [("b", born(2))])])
    == [[0, 1], [0, 1, 1], [0, 1]]
}

test "a refused folder is the namesake with its inode number, before any other" {
  shut = Folder { inode: 3, outcome: :refused, changed: 5 }
  expect aligned([born(2), shut, born(3, created: 7)].map(x => born(1, folders: [("x", x)])))
    == [[0, 1], [0, 2], [0, 2]]
}

test "a refused folder is the namesake that was last visited before it, whenever its survey began" {
  shut = Folder { inode: 2, outcome: :refused, changed: 5 }
  tops = [born(2), shut, Folder { ..born(2, created: 2), changed: 3 }]
  var surveys = samples.in_turn(tops.map(x => born(1, folders: [("x", x)])))
  surveys[1].visits[1].span = survey.Span { began: samples.at(50), ended: samples.at(51) }
  expect align(surveys) == [[0, 1], [0, 2], [0, 2]]
}

test "drives with nothing in common stay apart" {
  expect aligned([plain(2, 1, [("x", plain(5, 1))]), plain(2, 2, [("x", plain(6, 2))])])
    == [[0, 1], [2, 3]]
}

// A folder of files on a mount that makes up inode numbers.
fn holding(inode: Int, names: [Str], changed: FileTime = FileTime.from_seconds(9)) -> Folder {
  details = Details { ..samples.details(inode), changed }
  Folder { inode, files: names.map(name => (Text(name), Entry { kind: :file, details })) }
}

test "folders with most of their entries in common are the same" {
  whole = plain(1, 1, [("north", holding(2, ["a", "b", "c"]))])
  expect aligned([whole, holding(7, ["a", "b", "d"])]) == [[0, 1], [1]]
  expect aligned([whole, holding(7, ["a", "d", "e"])]) == [[0, 1], [2]]
}

test "the folders above a match by contents are the same, though a lower mount has joined some" {
  north = [2, 5, 8].map(inode => plain(inode, inode, [("camp", holding(inode + 1, ["a"]))]))
  tops = [north[0], plain(4, 4, [("north", north[1])]), plain(7, 7, [("north", north[2])])]
  expect aligned(tops) == [[0, 1], [2, 0, 1], [2, 0, 1]]
}

test "a name is the latest folder that had it, though only contents connect the two surveys" {
  var surveys = samples.in_turn([20, 2, 3, 30].map(inode => {
    x: List<(Text, Folder)> = [("x", Folder { ..born(inode, created: inode), changed: inode })]
    top = Folder { ..holding(1, ["a", "b"]), folders: x }
    if inode < 20 { Folder { ..top, inode: 7, changed: 7 } } else { top }
  }))

  for at in [0, 3] { surveys[at].visits[1].created = none }
  surveys[0].visits[1].details = surveys[1].visits[1].details
  expect align(surveys) == [[0, 1], [0, 1], [0, 2], [0, 2]]
}

test "a copy is told apart by its change times, or by where it is" {
  original = holding(2, ["a"], FileTime.from_seconds(9, 5000))
  expect aligned([original, holding(7, ["a"], FileTime.from_seconds(9, 5100))]) == [[0], [0]]
  expect aligned([original, holding(7, ["a"], FileTime.from_seconds(9, 8000))]) == [[0], [1]]

  north = plain(1, 1, [("north", holding(2, ["a"]))])
  expect aligned([north, plain(8, 2, [("south", holding(7, ["a"]))])]) == [[0, 1], [2, 3]]
}

test "a file that moves to another folder of the same name doesn't join the two" {
  before = plain(1, 1, [("a", holding(2, ["x"]))])
  after = plain(1, 2, [("b", plain(3, 2, [("a", holding(4, ["x"]))]))])
  expect align(samples.in_turn([before, after])) == [[0, 1], [0, 2, 3]]
}

test "a folder's parents aren't joined if their inode numbers differ" {
  before = plain(1, 1, [("a", plain(2, 1, [("x", plain(4, 1))]))])
  moved = plain(1, 2, [("b", plain(2, 1))])
  after = plain(1, 3, [("a", plain(3, 3, [("x", plain(4, 3))]))])
  expect align(samples.in_turn([before, moved, after]))[2][1] == 3
}

test "a move still counts once the folder is joined to an older visit" {
  tops = [
    plain(1, 1, [("a", plain(2, 1, [("x", plain(4, 1))]))]),
    plain(1, 2, [("b", plain(2, 1, [("x", plain(4, 2))]))]),
    plain(1, 3, [("x", plain(4, 2))]),
    plain(1, 3, [("b", plain(2, 4, [("x", plain(5, 4))]))]),
  ]
  expect align(samples.in_turn(tops)) == [[0, 1, 2], [0, 1, 2], [0, 2], [0, 1, 3]]
}

test "entries that one survey skipped don't count against two folders being the same" {
  (whole, same) = (holding(2, ["a", "b", "c"]), holding(7, ["a", "b", "c"]))
  expect aligned([whole, same.skipping(["b", "c"])]) == [[0], [0]]
  expect aligned([whole.skipping(["b"]), same.skipping(["c"])]) == [[0], [0]]
}

test "entries that one survey skipped don't count for two folders being the same" {
  other = holding(7, ["a", "c", "d"]).skipping(["c"])
  expect aligned([holding(2, ["a", "b", "c"]), other]) == [[0], [1]]
}

// Ann sees a folder get its name, and then Bo finds it changed, and with another inode number.
fn after_rename(top: Folder) -> Size {
  tops = [born(1, folders: [("a", born(2))]), born(1, folders: [("b", born(2))]).changed_at(5)]
  align(samples.in_turn(tops + [Folder { ..top, created: 1, folders: [("b", plain(3, 9))] }]))[2][1]
}

test "an earlier move only tells namesakes apart if their inode numbers can be compared" {
  expect after_rename(plain(1, 9)) == 2
  expect after_rename(plain(1, 5)) == 1
}
