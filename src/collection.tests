import ./samples { Folder, file }

fn one(name: Str, second: Int) -> Collection {
  Collection.of(samples.survey(name, second, Folder { inode: 1, files: [("a\nb", file(2))] }))
}

test "surveys come back once each, oldest first" {
  all = union(union(one("ann", 9), one("bo", 5)), one("ann", 9))
  expect decode(all.encode()).surveys().map(survey => copy survey.by.name) == ["bo", "ann"]
}

test "surveys that started together still have one order" {
  expect union(one("ann", 0), one("bo", 0)).encode() == union(one("bo", 0), one("ann", 0)).encode()
}

test "a file that's cut short is rejected" {
  whole = one("ann", 0).encode()
  for size in 2..whole.size { expect decode(whole[..size]) fails :cut_or_damaged }
}

test "a changed byte never changes a survey" (position: u16, byte: u8) {
  var damaged = one("ann", 0).encode()
  damaged[Int(position) % damaged.size] = byte
  read_back = decode(damaged) catch _ { return }
  expect read_back == one("ann", 0)
}

test "a file that isn't a well-formed survey file is rejected" {
  expect decode(each("", "hello")) fails :not_surveys
  expect decode(gzip.compress("hello")) fails :not_surveys
  expect decode(gzip.compress("{heading}\n[]\n")) fails :bad_survey(_)

  tangled = one("ann", 0).lines[0].replace(`"kind":"file"`, `"kind":"file","visit":7`)
  expect decode(gzip.compress("{heading}\n{tangled}\n")) fails :bad_survey(_)
}
