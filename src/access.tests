import ./samples { folder }
import ./survey { Survey }

// Every sample surveyor is user 1000, in group 100.
const open = (1, 1, 0o755)
const closed = (1, 1, 0o700)

fn guarded(
  inode: Int,
  permissions: (Int, Int, Int),
  outcome: Outcome = :refused,
  take folders: List<(Text, samples.Folder)> = [],
) -> samples.Folder {
  (owner, group, mode) = permissions
  samples.Folder { inode, outcome, folders, permissions: Permissions { owner, group, mode } }
}

fn ann_at(path: Str, take surveys: List<Survey>) -> Prospect? {
  picture = Picture.of(surveys)
  row = picture.rows.find_where(row => row.path == path) else panic("no such row")
  people_in(picture.atlas)[0].prospect(picture, row)
}

// Ann surveys the drive with only her own folders in it, and then Bo finds x too.
fn ann_for(
  x: samples.Folder,
  own: [(Text, samples.Folder)] = [],
  path: Str = "drive/x",
) -> Grounds? {
  ann_at(path, samples.in_turn([folder(1, own), folder(1, [("x", x)])]))?.grounds
}

test "the mode bits are read as the kernel reads them" {
  expect ann_for(guarded(2, each((1000, 1, 0o500), (1, 100, 0o050), (1, 1, 0o005)))) == :permitted
  shut = each((1000, 100, 0o077), (1, 100, 0o707), (1, 1, 0o770), (1, 1, 0o004), (1, 1, 0o001))
  expect ann_for(guarded(2, shut)) is none
}

test "a person's own try at a folder outweighs its mode bits" {
  expect ann_for(guarded(2, open), [("x", guarded(2, open, each(:refused, :names_only)))]) is none
  expect ann_for(guarded(2, closed), [("x", guarded(2, closed, :listed))]) == :listed_before
}

test "a person's own try stops counting once the folder's permissions have changed" {
  opened = samples.Folder { ..guarded(2, open), changed: 5 }
  shut = samples.Folder { ..guarded(2, closed), changed: 5 }
  expect ann_for(opened, [("x", guarded(2, closed))]) == :permitted
  expect ann_for(shut, [("x", guarded(2, open, :listed))]) is none
}

test "permissions that only look different from another mount haven't changed" {
  expect ann_for(guarded(2, open), [("x", guarded(2, closed))]) is none
  expect ann_for(guarded(2, closed), [("x", guarded(2, open, :listed))]) == :listed_before
}

test "a refusal stops counting once the person has joined a group" {
  var surveys = samples.in_turn([folder(1, [("x", guarded(2, (1, 7, 0o750)))])])
  expect ann_at("drive/x", surveys) is none
  surveys.push(samples.survey("ann", 50, folder(1, [("y", folder(3))], outcome: :passed)))
  surveys[1].by.groups.push(7)
  expect ann_at("drive/x", surveys)?.grounds == :permitted
}

test "someone who always got past the same permissions probably will again" {
  listed = (Text("y"), guarded(3, closed, :listed))
  expect ann_for(guarded(2, closed), [listed]) == :listed_similar
  expect ann_for(guarded(2, closed), [listed, ("z", guarded(4, closed))]) is none
}

test "a person is sent to a folder only if those on the way let them through" {
  (mode, grounds) = each<(Int, Grounds?)>((0o700, none), (0o704, none), (0o701, :permitted))
  x = guarded(2, (1, 1, mode), :listed, [("inner", samples.refused(3))])
  expect ann_for(x, path: "drive/x/inner") == grounds
}

test "a person is given the path on their own machine, which has to be under their mount" {
  north = folder(2, [("x", samples.refused(4))])
  surveys: List<Survey> = [
    samples.survey("ann", 0, folder(2), mount: "/media/n"),
    samples.survey("bo", 10, folder(1, [("north", north), ("south", samples.refused(3))])),
  ]
  expect ann_at("drive/north/x", surveys)?.path == "/media/n/x"
  expect ann_at("drive/south", surveys) is none
}

test "a shut folder above is no obstacle to someone who has mounted what's inside it" {
  inner = folder(3, [("x", guarded(4, open, :failed))])
  surveys: List<Survey> = [
    samples.survey("ann", 0, folder(3, outcome: :unsettled), mount: "/media/inner"),
    samples.survey("ann", 10, folder(1, [("shut", guarded(2, closed))])),
    samples.survey("bo", 20, folder(1, [
      ("shut", guarded(2, closed, :listed, [("inner", inner)])),
    ])),
  ]
  expect ann_at("drive/shut/inner/x", surveys)?.path == "/media/inner/x"
}

test "a path on a machine that the person used earlier begins with its host" {
  north = folder(2, [("x", folder(4))])
  var surveys: List<Survey> = [
    samples.survey("ann", 0, folder(1, [("north", north)])),
    samples.survey("ann", 10, north, mount: "/media/n"),
  ]
  surveys[1].by.host = "laptop"
  expect ann_at("drive/north/x", surveys)?.path == "ann-pc:/drive/north/x"
}

test "what a person may do on one machine doesn't send them to another, which refused them" {
  var surveys: List<Survey> = [
    samples.survey("ann", 0, folder(1, [("x", guarded(2, (5, 5, 0o700))), ("y", folder(3))])),
    samples.survey("ann", 10, folder(3), mount: "/srv/y"),
  ]
  surveys[1].by = Surveyor { name: "ann", host: "server", user: 5, groups: [5] }
  expect ann_at("drive/x", surveys) is none
}
