import system { FileTime }
import ./samples { at, file }
import ./survey { Entry, Outcome, Span }

// A look that takes a second, just after the folder changed, and may see an entry called x.
fn look(second: Int, outcome: Outcome, entry: Entry? = none) -> Look {
  span = Span { began: at(second), ended: at(second + 1) }
  var visit = Visit { span, outcome, details: samples.details(1, second: second) }
  if entry is some(seen) { visit.entries["x"] = seen }
  Look { survey: 0, number: 0, visit, last_change: visit.details.changed }
}

fn saw(second: Int) -> Look { look(second, :listed, file(2)) }

test "only a complete listing shows that an entry is gone" (outcome: Outcome) {
  gone_by: Size? = if outcome is :listed | :names_only { 1 } else { none }
  expect judge([saw(0), look(5, outcome)], "x") == Verdict { source: 0, gone_by }
}

test "a listing from before a sighting, or from the same time, doesn't show that an entry is gone" {
  expect judge([saw(5), look(each(0, 4, 5, 6), :listed)], "x")
    == Verdict { source: 0, gone_by: none }
}

test "an entry can come back" {
  expect judge([saw(0), look(5, :listed), saw(9)], "x") == Verdict { source: 2, gone_by: none }
}

test "a name that nobody saw has no verdict" {
  expect judge([], "x") is none and judge([saw(0)], "y") is none
}

test "refused details leave the earlier ones" {
  name_only = look(9, :names_only, Entry { kind: each(:file, :unknown) })
  expect judge([saw(0), name_only], "x")?.source == 0
}

test "refused details don't leave the earlier ones of something that was removed or replaced" {
  expect judge([saw(0), look(9, :names_only, Entry { kind: :folder })], "x")?.source == 1
  name_only = look(9, :names_only, Entry { kind: :file })
  expect judge([saw(0), look(5, :listed), name_only], "x")?.source == 2
}

// The same look, if the folder last changed at this second and nanosecond.
fn changed(take seen: Look, second: Int, nanos: Int = 5000) -> Look {
  seen.visit.details.changed = FileTime.from_seconds(second, nanos)
  seen
}

fn is_gone(sighting: Look, listing: Look) -> Bool {
  judge([sighting, listing], "x")?.gone_by is not none
}

test "to show that an entry is gone, a listing has to be newer by the folder's change time too" {
  (sighting, listing) = (changed(saw(0), 3), look(5, each(:listed, :names_only)))
  expect is_gone(sighting, each(changed(listing, 4, 0), changed(listing, 3, 6000)))
  expect not is_gone(sighting, changed(listing, 3, each(4000, 5000, 5100)))
  expect not is_gone(sighting, changed(listing, 2, each(0, 9000)))
}

test "change times that agree only to the whole second don't hold a listing back" {
  (first, second) = each((0, 0), (0, 5000), (5000, 0))
  expect is_gone(changed(saw(0), 3, first), changed(look(5, :listed), 3, second))
}

test "a sighting for which the folder may not have held still doesn't hold a listing back" {
  outcome = each<Outcome>(:listed, :names_only, :passed, :unsettled, :failed)
  expect is_gone(changed(look(0, outcome, file(2)), 3), changed(look(5, :listed), 3))
    == (outcome is :unsettled | :failed)
}

test "an earlier change time may be another folder's, but only if everything points that way" {
  var sighting = changed(saw(0), 3), listing = changed(look(5, :listed), 2)
  listing.visit.details.inode = 7
  expect is_gone(sighting, listing)

  match each("same time", "same inode", "births", "no change above") {
    "same time" => listing = changed(listing, 3)
    "same inode" => listing.visit.details.inode = 1
    "births" => (sighting.visit.created, listing.visit.created) = (some(1), some(1))
    else => listing.last_change = sighting.last_change
  }

  expect not is_gone(sighting, listing)
}

test "any sighting can hold a listing back, and a newer listing still counts" {
  looks = [changed(saw(0), 7), changed(saw(2), 1), changed(look(5, :listed), 6), look(9, :listed)]
  expect judge(looks, "x")?.gone_by == 3
}

test "a listing that hid the entry doesn't cost it its details" {
  name_only = look(9, :names_only, Entry { kind: :file })
  expect judge([changed(saw(0), 3), changed(look(5, :listed), 3), name_only], "x")?.source == 0
}

test "a listing that skipped the name doesn't show that it's gone, though it does for others" {
  var listing = look(5, each(:listed, :names_only))
  name = each("x", "X", "y")
  listing.visit.skipped = [name]
  expect is_gone(saw(0), listing) == (name != "x")
}
