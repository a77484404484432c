// Plays the random histories for people who skip some names.
import ./changes
import ./comparison { Comparison }
import ./contradictions
import ./totals
import ./world { History, Mounts, Skips, Trip }

test "on a drive that stays as it is, skipping loses nothing and changes nothing" (
  history: History,
  mounts: Mounts,
  skips: Skips,
  choice: u8,
) {
  drive = history.without_changes().play(mounts, skips)
  since = drive.surveys[Int(choice) % drive.surveys.size].started
  compared = Comparison.of(drive.surveys.sorted_by(taken => taken.started), since)
  expect compared.now.rows.all(row => row.gone is none)
  expect changes.find(compared).all(change => change.word is :found)
}

test "and the surveys add up to just what they saw, with no dispute" (
  history: History,
  skips: Skips,
) {
  drive = history.without_changes().play(skips: skips)
  picture = drive.picture()
  seen = drive.nodes.filter(node => drive.was_seen(node))
  expect picture.rows.map(row => copy row.path).sorted()
    == seen.map(node => copy node.path).sorted()
  measured = seen.filter(node => drive.witnesses.any(witness => witness.has_measured(node)))
  expect totals.add_up(picture.rows).bytes
    == world.files_among(measured).sum(node => node.size else 0)
  expect contradictions.find(picture).is_empty()
}

test "whatever has been seen where it is now is in the picture, whoever skipped it" (
  history: History,
  skips: Skips,
) {
  drive = history.play(skips: skips)
  present = drive.picture().rows.filter(row => row.is_present())
  for node in drive.nodes {
    if drive.was_seen(node) {
      expect present.any(row => row.path == node.path or drive.truth_of(row)?.id == node.id)
    }
  }
}

test "a survey that skips some names puts right every path that has none of them" (
  steps: world.Steps,
  skips: Skips,
  last: List<world.Name>,
) {
  var drive = History { steps, has_birth_times: true, has_overlaps: false }.play(skips: skips)
  drive.skips = Skips { in_turn: [last, last, last, last] }
  drive.apply(:look(Trip { who: :cy }))
  picture = drive.picture()
  present =
    picture.rows.filter(row => row.is_present() and row.kept is none).map(row => copy row.path)
  expect outside(present, last) == outside(drive.nodes.map(node => copy node.path), last)

  // A missing folder is still kept if the one that it may be was skipped (rule 8 of NOTES.md).
  expect picture.rows.all(row => {
    other = picture.rows[picture.row_of[row.kept?.folder else return true]]
    is_skipped(other.path, last) or other.kept is not none
  })
}

fn is_skipped(path: Str, skips: [world.Name]) -> Bool {
  skips.any(skip => path.split('/').has(skip.name))
}

fn outside(paths: [Text], skips: [world.Name]) -> List<Text> {
  paths.filter(path => not is_skipped(path, skips)).sorted()
}
