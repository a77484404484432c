// Writes the report: what's known, what doesn't add up, what's missing, and who should look next.
import ./access
import ./atlas { Origin }
import ./blind_spots { BlindSpot }
import ./contradictions { Conflict }
import ./picture { Picture }
import ./plan
import ./survey
import ./totals
import ./words { section }

// A survey that's dated further ahead than this is reported.
const clock_tolerance = 1m

pub fn render(picture: Picture, now: Moment, max_people: Int, max_age: Duration?) -> Text {
  spots = blind_spots.find(picture, max_age.map(age => now - age))
  sections = [
    section("Surveys", picture.atlas.origins.map(origin => survey_line(origin, now))),
    section("Picture", piece_lines(picture) + total_lines(picture, now)),
    section("Contradictions", clock_lines(picture, now) + contradiction_lines(picture, now)),
    section("Blind spots", spots.map(spot => blind_spot_line(picture, spot, now))),
    section("Who should look next", plan_lines(picture, plan.make(picture, spots, max_people))),
  ]
  sections.join("\n")
}

fn survey_line(origin: Origin, now: Moment) -> Text {
  when = "{words.timestamp(origin.started)} ({words.age(origin.started, now)})"
  "{origin.by.name}, {when}, from {origin.by.host}:{origin.start}: {origin.summary}"
}

fn piece_lines(picture: Picture) -> List<Text> {
  var lines = List<Text>(), guesses = List<Text>()
  for row in picture.rows {
    if row.parent is not none { continue }
    top = survey.join_path(row.path, "")
    if row.kept is some(guess) {
      guesses.push("{top} {words.guess(picture, guess.folder)}")
      continue
    }

    look = picture.atlas.folders[row.folder_number()].latest()
    host = picture.atlas.origins[look.survey].by.host
    lines.push("{top} is {host}:{picture.atlas.path_of(look)}")
  }

  if lines.size > 1 {
    lines.push("No overlap joins these {lines.size} pieces. Survey a folder that's above them all.")
  }

  lines + guesses
}

fn total_lines(picture: Picture, now: Moment) -> List<Text> {
  sums = totals.add_up(picture.rows)
  var lines: List<Text> = [words.counts(sums)]
  for (label, count) in [
    ("Files of unknown size", sums.unsized),
    ("Further names of those files, not counted", sums.repeats),
    ("Links and other entries", sums.others),
    ("Entries that are gone", picture.rows.count(row => row.fate is :gone(_))),
  ] {
    if count > 0 { lines.push("{label}: {count.with_commas()}") }
  }

  oldest = picture.rows
    .filter_map(row => if row.is_present() { row.seen } else { none })
    .min_by(seen => seen.span.began)
  if oldest is some(seen) {
    lines.push("Oldest part: {words.credit(picture, seen, now)}")
  }

  lines
}

fn clock_lines(picture: Picture, now: Moment) -> List<Text> {
  picture.atlas.origins.filter_map(origin => {
    if origin.started <= now + clock_tolerance { return none }
    "{origin.by.name}'s survey is dated {words.age(origin.started, now)}, so it overrules fresh ones. "
      + "Check the clock on {origin.by.host}."
  })
}

fn explanation(conflict: Conflict) -> Text {
  match conflict {
    :simultaneous => "two looks at the same time disagree"
    :unexplained => "the drive recorded no change, so it may show people different things"
    :backwards => "the later look saw the older state, so a clock may be wrong"
    :two_places(other) => "also seen at {other}, so it has probably moved"
  }
}

fn contradiction_lines(picture: Picture, now: Moment) -> List<Text> {
  var lines = List<Text>()
  for found in contradictions.find(picture) {
    lines.push("{found.path}: {explanation(found.conflict)}")
    for at, source in found.sources {
      lines.push("  {words.credit(picture, source, now)}, {found.said[at]}")
    }
  }

  lines
}

fn blind_spot_line(picture: Picture, spot: BlindSpot, now: Moment) -> Text {
  var line = "{picture.rows[spot.row].path}: "
  line.add(match spot.reason {
    :never_listed => "never listed"
    :names_only => "only the names in it are known"
    :changed(listing) => "changed since it was listed by {words.credit(picture, listing, now)}"
    :too_old(listing) => "last listed by {words.credit(picture, listing, now)}"
  })

  refused = picture.atlas.refused_at(spot.folder)
  if not refused.is_empty() { line.add("; refused {refused.join(", ")}") }
  latest = picture.atlas.folders[spot.folder].latest().visit
  if latest.outcome is :unsettled { line.add("; it kept changing as it was read") }
  if latest.problem is some(problem) { line.add("; {problem}") }
  line
}

fn plan_lines(picture: Picture, next: plan.Plan) -> List<Text> {
  var lines = List<Text>()
  for errand in next.errands {
    count = errand.folders.size.with_noun("blind spot")
    lines.push("{errand.who.name}, on {errand.who.host}, can probably cover {count}:")
    for folder in errand.folders { lines.push("  {folder.path}  [{folder.grounds.words}]") }
    for start in errand.starts { lines.push("  Survey from {start.path}") }
  }

  if not next.over_limit.is_empty() { lines.push("Asking more people (--people) would cover:") }
  for spot in next.over_limit { lines.push("  {picture.rows[spot.row].path}") }

  if not next.out_of_reach.is_empty() {
    lines.push("Nobody who has taken a survey is likely to get into these, so ask their owners:")
  }

  for spot in next.out_of_reach {
    rights = access.permissions_of(picture.atlas.folders[spot.folder])
    owners = "user {rights.owner}, group {rights.group}, mode {rights.mode.to_radix(8, 3)}"
    skippers = next.skippers.at(spot.row)
    skipped = if skippers.is_empty() { "" } else { "; skipped by {skippers.join(", ")}" }
    lines.push("  {picture.rows[spot.row].path}  [{owners}{skipped}]")
  }

  lines
}
