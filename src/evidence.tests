import ./samples { at, file }
import ./survey { Entry, Outcome, Span }

// A look that takes a second, and may see an entry called x.
fn look(second: Int, outcome: Outcome, entry: Entry? = none) -> Look {
  span = Span { began: at(second), ended: at(second + 1) }
  var visit = Visit { span, outcome, details: samples.details(1) }
  if entry is some(seen) { visit.entries["x"] = seen }
  Look { survey: 0, number: 0, visit }
}

fn saw(second: Int) -> Look { look(second, :listed, file(2)) }

test "only a complete listing shows that an entry is gone" (outcome: Outcome) {
  gone_by: Size? = if outcome is :listed | :names_only { 1 } else { none }
  expect judge([saw(0), look(5, outcome)], "x") == Verdict { source: 0, gone_by }
}

test "a listing that's earlier, or at the same time, doesn't" {
  expect judge([saw(5), look(each(0, 4, 5, 6), :listed)], "x")
    == Verdict { source: 0, gone_by: none }
}

test "an entry can come back" {
  expect judge([saw(0), look(5, :listed), saw(9)], "x") == Verdict { source: 2, gone_by: none }
}

test "a name that nobody saw has no verdict" {
  expect judge([], "x") is none and judge([saw(0)], "y") is none
}

test "refused details leave the earlier ones" {
  name_only = look(9, :names_only, Entry { kind: each(:file, :unknown) })
  expect judge([saw(0), name_only], "x")?.source == 0
}

test "but not the details of something that was removed or replaced" {
  expect judge([saw(0), look(9, :names_only, Entry { kind: :folder })], "x")?.source == 1
  name_only = look(9, :names_only, Entry { kind: :file })
  expect judge([saw(0), look(5, :listed), name_only], "x")?.source == 2
}
