import ./samples { file, folder }
import ./survey { Entry, Kind, Survey }

// Each entry's path then, and the path of its place now. Only the last survey is later.
fn places(surveys: [Survey]) -> List<Text> {
  compared = Comparison.of(copy surveys, surveys[surveys.size - 1].started)
  find(compared).map(trace => {
    "{compared.then.rows[trace.row].path} at {compared.now.rows[trace.place_row].path}"
  })
}

const clinic = folder(2, files: [("list", file(9))])

test "a moved folder's place stays behind, and takes its contents' places along" {
  expect places(samples.in_turn([
    folder(1, [("clinic", clinic)]),
    folder(1, [("ward", clinic)]).changed_at(1),
  ])) == ["drive at drive", "drive/clinic at drive/clinic", "drive/clinic/list at drive/ward/list"]
}

test "a starting folder's place is known from the way down to it" {
  expect places(samples.in_turn([
    folder(1, [("clinic", clinic)], outcome: :passed),
    folder(1, [("ward", clinic)]).changed_at(1),
  ])) == ["clinic at drive/clinic", "clinic/list at drive/ward/list"]
}

test "a piece is where it turns out to belong" {
  expect places([
    samples.survey("ann", 0, clinic, mount: "/clinic"),
    samples.survey("bo", 10, folder(1, [("ward", clinic)])),
  ]) == ["clinic at drive/ward", "clinic/list at drive/ward/list"]
}

test "a start that's still the top of its piece is its own place" {
  top = folder(1, [("clinic", clinic)], outcome: :passed)
  expect places(samples.in_turn([top, top])) == ["clinic at clinic", "clinic/list at clinic/list"]
}

test "a bare name stands for the folder that has it now, unless it was of another kind" (
  kind: Kind,
) {
  compared = Comparison.of(
    samples.in_turn([
      folder(1, files: [("clinic", Entry { kind })], outcome: :names_only),
      folder(1, [("clinic", clinic)]),
    ]),
    samples.at(5),
  )
  expect (find(compared)[1].folder is not none) == (kind is :folder | :unknown)
}
