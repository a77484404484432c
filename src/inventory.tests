import ./samples { at, file, folder, refused }
import ./survey { Span, Survey }

// A survey that starts at this hour, and then begins a half-hour visit every hour.
fn slow_survey(name: Str, hour: Int, top: samples.Folder) -> Survey {
  var taken = samples.survey(name, 3600 * hour, top)
  for number in 0..taken.visits.size {
    began = taken.started + 1h * (number + 1)
    taken.visits[number].span = Span { began, ended: began + 30m }
  }

  taken
}

test "each age is that of its own look, however long the survey took" {
  north = folder(2, [("camp", folder(3, files: [("beds", file(4))]))], [("map", file(5))])
  ann = slow_survey("ann", 0, folder(1, [("north", north)]))
  bo = slow_survey("bo", 4, folder(1, [("north", folder(2, [("camp", refused(3))]).changed_at(5))]))
  expect render(Picture.of([ann, bo]), at(0) + 10h) == """
    STATE     SEEN  BY   BYTES  PATH
    folder  5h ago  bo       -  drive/
    folder  5h ago  bo       -  drive/north/
    folder  4h ago  bo       -  drive/north/camp/  [listed by ann, 7h ago; refused bo]
    file    7h ago  ann     10  drive/north/camp/beds
    gone    8h ago  ann     10  drive/north/map  [missing for bo, 4h ago]

    """
}
