import ./samples { folder, refused }
import ./survey { Outcome, Survey }

type Named = (Text, samples.Folder)

// Each survey finds these folders in the top, which changes each time, and skips these names.
data Turn { who: Text, folders: List<Named> = [], skipped: List<Text>? = none }

fn surveys_of(turns: [Turn]) -> List<Survey> {
  List.filled_by(turns.size, at => {
    top = samples.Folder { ..folder(1, turns[at].folders), skipped: turns[at].skipped, changed: at }
    samples.survey(turns[at].who, 10 * at, top)
  })
}

fn skipped_in(take surveys: List<Survey>) -> List<Text> {
  picture = Picture.of(surveys)
  skippers = find(picture)
  var lines = List<Text>()
  for at, row in picture.rows {
    names = skippers.at(at)
    if row.is_present() and not names.is_empty() { lines.push("{row.path}: {names.join(" ")}") }
  }

  lines
}

fn skipped(turns: [Turn]) -> List<Text> { skipped_in(surveys_of(turns)) }

fn skip(who: Str) -> Turn { Turn { who, skipped: ["patients"] } }

fn sight(who: Str, name: Str, take inner: samples.Folder) -> Turn {
  Turn { who, folders: [(name, inner)] }
}

test "everyone who skips a folder or one above it is named once, in order" {
  whole = folder(2, [("year", folder(3))])
  expect skipped([
    sight("di", "patients", whole),
    skip("cy"),
    sight("ann", "patients", whole.skipping(["year"])),
    sight("bo", "patients", whole.skipping(["year"])),
    skip("bo"),
  ]) == ["drive/patients: bo cy", "drive/patients/year: ann bo cy"]
}

test "any later try by the same person ends a skip, but passing through doesn't" (
  outcome: Outcome,
) {
  later = sight("ann", "patients", folder(2, outcome: outcome))
  expect skipped([skip("ann"), later]).is_empty() == (outcome is not :passed)
  expect skipped([later, skip("ann")]) == ["drive/patients: ann"]
  expect skipped([skip("ann"), later, skip("ann")]) == ["drive/patients: ann"]
}

test "the try that ends a skip may be on another machine or account, but has to have begun later" {
  var surveys = surveys_of([skip("ann"), sight("ann", "patients", folder(2))])
  surveys[1].by = survey.Surveyor { name: "ann", host: "laptop", user: 5, groups: [5] }
  expect skipped_in(surveys).is_empty()
  surveys[1].started = surveys[0].started
  expect skipped_in(surveys) == ["drive/patients: ann"]
}

test "a skip follows the folder to a new name" {
  expect skipped([sight("bo", "patients", refused(2)), skip("ann"), sight("bo", "old", refused(2))])
    == ["drive/old: ann"]
}

test "a skip doesn't follow a folder that had already left" {
  before = sight("bo", "patients", folder(2))
  moved = sight("bo", "attic", folder(5, [("old", folder(2))]))
  expect skipped([before, moved, Turn { ..skip("ann"), folders: [("attic", refused(5))] }]) == []
  expect skipped([before, Turn { ..skip("ann"), folders: moved.folders }]) == []
}

test "a skip still counts when the folder above is restored from a copy" {
  expect skipped([
    sight("ann", "clinic", folder(2).skipping(["patients"])),
    sight("bo", "clinic", folder(4, [("patients", refused(5))])),
  ]) == ["drive/clinic/patients: ann"]
}
