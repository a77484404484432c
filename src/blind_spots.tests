import ./samples { at, folder, refused }

// The blind spots, when each surveyor in turn finds north like this.
fn spots(norths: [samples.Folder], oldest: Moment? = none) -> List<Text> {
  picture = Picture.of(samples.in_turn(norths.map(north => folder(1, [("north", north)]))))
  find(picture, oldest).map(spot => {
    reason = match spot.reason {
      :changed(listing) => "changed since {picture.name_of(listing)}"
      :too_old(listing) => "too old from {picture.name_of(listing)}"
      else => "{spot.reason}"
    }

    "{picture.rows[spot.row].path} {reason}"
  })
}

test "a folder that nobody listed is a blind spot" {
  north = folder(2, outcome: each(:refused, :failed, :unsettled, :passed))
  expect spots([north]) == ["drive/north never_listed"]
  expect spots([north, folder(2, outcome: :names_only)]) == ["drive/north names_only"]
}

test "one listing closes a blind spot, before or after the refusal" {
  expect spots([refused(2), folder(2)]).is_empty() and spots([folder(2), refused(2)]).is_empty()
}

test "a listed folder is a blind spot again if it's seen to have changed" {
  expect spots([folder(2), samples.Folder { ..refused(2), changed: 5 }])
    == ["drive/north changed since ann"]
}

test "a listed folder is a blind spot again if the listing is too old" {
  expect spots([folder(2), refused(2)], at(1)) == ["drive/north too old from ann"]
  expect spots([folder(2), refused(2)], at(0)).is_empty()
}

test "a folder that's gone is no blind spot" {
  tops = [folder(1, [("north", refused(2))]), folder(1).changed_at(5)]
  expect find(Picture.of(samples.in_turn(tops)), none).is_empty()
}

test "skipping a folder neither makes it a blind spot nor closes one" {
  skipping = folder(2).skipping(["camp"])
  expect spots([skipping]).is_empty()
  expect spots([folder(2, [("camp", refused(3))]), skipping]) == ["drive/north/camp never_listed"]
  expect spots([folder(2, [("camp", folder(3))]), skipping], at(1))
    == ["drive/north/camp too old from ann"]
}
