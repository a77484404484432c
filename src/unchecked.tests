import ./samples { file, folder }
import ./survey { Entry, Outcome }

// Only the first survey is earlier.
fn found(tops: [samples.Folder]) -> List<Text> {
  compared = Comparison.of(samples.in_turn(tops), samples.at(5))
  find(compared).map((at, count) => "{compared.now.rows[at].path} {count}")
}

test "only a later listing in full checks a folder again" (outcome: Outcome) {
  expect found([folder(1), folder(1, outcome: outcome)]).is_empty() == (outcome is :listed)
}

test "a line stands for the folders below it, down to one that was checked" {
  before = folder(1, [("a", folder(2, [("b", folder(3, [("c", folder(4))]))])), ("d", folder(5))])
  after = folder(2, [("b", folder(3, outcome: :refused))])
  expect found([before, folder(1, [("a", after)], outcome: :passed)]) == ["drive 2", "drive/a/b 2"]
}

test "a folder that's known only by name hasn't been checked" {
  names: List<(Text, Entry)> = [("a", Entry { kind: :folder }), ("b", Entry { kind: :unknown })]
  expect found([folder(1, files: names, outcome: :names_only)]) == ["drive 2"]
}

test "a folder that has gone or is kept is left out, and a moved one is at its new place" {
  funds = samples.Folder { inode: 2, changed: 2, files: [("ledger", file(9))] }
  before = folder(1, [("funds", funds), ("old", folder(3)), ("team", folder(4))])
  after =
    folder(1, [("crew", folder(4, outcome: :refused).changed_at(4)), ("money", samples.refused(5))])
  expect found([before, after.changed_at(7)]) == ["drive/crew 1", "drive/money 1"]
}

test "a skipped folder hasn't been checked again, and the one that holds it has" {
  whole = folder(1, [("a", folder(2, [("b", folder(3))]))])
  expect found([whole, whole.skipping(["a"])]) == ["drive/a 2"]
}
