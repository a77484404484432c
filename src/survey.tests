import ./samples { Folder, at, file }

fn sample() -> Survey {
  inner = Folder { inode: 2, files: [("map", file(3))] }
  samples.survey("ann", 0, Folder { inode: 1, folders: [("north", inner)] })
}

test "a survey reads back as it was written" {
  expect sample().is_well_formed()
  expect json.decode_saved<Survey>(json.encode(sample())) == sample()
}

test "visits that don't form a tree are rejected" {
  var damaged = sample()
  match each(0..5) {
    0 => damaged.visits.clear()
    1 => damaged.visits[0].entries["north"].visit = each(0, 2)
    2 => damaged.visits[0].entries["again"] = damaged.visits[0].entries["north"]
    3 => damaged.visits[0].entries.clear()
    else => damaged.visits[1].entries["map"].kind = :folder
  }

  expect not damaged.is_well_formed()
}

test "a name can't be a path" {
  var damaged = sample()
  damaged.visits[1].entries[each("", ".", "..", "a/b")] = file(4)
  expect not damaged.is_well_formed()
}

test "a refused visit saw nothing" {
  var damaged = sample()
  damaged.visits[1].outcome = :refused
  expect not damaged.is_well_formed()
}

test "spans that touch have no order" {
  first = Span { began: at(0), ended: at(1) }
  expect not first.is_before(Span { began: at(1), ended: at(2) })
  expect first.is_before(Span { began: at(2), ended: at(2) })
}

test "a time in whole seconds matches any time in that second" {
  expect compare_times(FileTime.from_seconds(5), FileTime.from_seconds(5, 9000)) == 0
  expect compare_times(FileTime.from_seconds(5, 1000), FileTime.from_seconds(5, 9000)) == -1
  expect compare_times(FileTime.from_seconds(6), FileTime.from_seconds(5, 9000)) == 1
}

test "a survey that was told to skip names reads back, and its summary ends with how many it did" {
  expect Survey { ..sample(), was_told_to_skip: true }.summary()
    == "2 folders listed, 0 refused, 0 skipped"

  inner = Folder { inode: 2, outcome: :unsettled }.skipping(["a"])
  top = Folder { inode: 1, folders: [("north", inner)] }.skipping(["a", "b"])
  taken = samples.survey("ann", 0, top)
  expect taken.summary() == "1 folder listed, 0 refused, 1 unfinished, 3 skipped"
  expect json.decode_saved<Survey>(json.encode(taken)) == taken
}

test "a survey from before there was skipping opens, and is written just as it was" {
  saved = `{"by":{"name":"ann","host":"pc","user":1,"groups":[]},`
    + `"started":"2027-01-09T12:00:00.000123Z","mount":"/","start":"/","visits":[{"span":`
    + `{"began":"2027-01-09T12:00:00.000124Z","ended":"2027-01-09T12:00:00.000125Z"},`
    + `"outcome":"listed","details":{"size":0,"inode":2,"links":2,"modified":"5","changed":"5",`
    + `"permissions":{"owner":0,"group":0,"mode":493}},"entries":{}}]}`
  taken = json.decode_saved<Survey>(saved)
  expect taken.summary() == "1 folder listed, 0 refused" and json.encode(taken) == saved
}
