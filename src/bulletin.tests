import ./samples { at, file, folder }

test "a survey is earlier only if it began before the time" {
  surveys = samples.in_turn([
    folder(1, files: [("map", file(8))]),
    folder(1, files: [("map", file(8)), ("film", file(9, 1490))]).changed_at(1),
  ])
  (since, then) = each(
    (at(0), "0 folders, 0 files, 0 bytes"),
    (at(0) + 1us, "1 folder, 1 file, 10 bytes"),
    (at(10), "1 folder, 1 file, 10 bytes"),
    (at(10) + 1us, "1 folder, 2 files, 1.5 kB (1,500 bytes)"),
  )
  expect render(Comparison.of(surveys, since), at(60))
    .ends_with("Totals\n  Then: {then}\n  Now: 1 folder, 2 files, 1.5 kB (1,500 bytes)\n")
}

test "with no later survey, nothing has been checked again" {
  surveys = samples.in_turn([folder(1, [("clinic", folder(2))])])
  expect render(Comparison.of(surveys, at(5)), at(60))
    .contains("Not checked again\n  drive/  [2 folders]\n\n")
}
