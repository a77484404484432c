// Prints every row of the picture, with its age and source.
import printf
import unicode
import ./picture { Picture, Row, source_of }
import ./survey
import ./totals
import ./words

pub fn render(picture: Picture, now: Moment) -> Text {
  var cells: List<List<Text>> = [["STATE", "SEEN", "BY", "BYTES", "PATH"]]
  for at, original in totals.originals(picture.rows) {
    row = picture.rows[at]
    var notes = notes_on(picture, row, now)
    if original is some(first) { notes.push("same file as {picture.rows[first].path}") }
    path = if row.kind is :folder { survey.join_path(row.path, "") } else { row.path }
    described = if notes.is_empty() { path } else { "{path}  [{notes.join("; ")}]" }
    cells.push([
      state_of(row),
      words.age(row.seen.span.began, now),
      picture.name_of(row.seen),
      size_of(row),
      printf.replace_control_chars(described),
    ])
  }

  unicode.format_table(cells, [:left, :right, :left, :right, :left])
}

fn state_of(row: Row) -> Str {
  match row.fate {
    :present => row.kind.word
    :gone(_) => "gone"
    :moved(_, _) | :may_be_renamed(_, _) => "moved"
  }
}

fn size_of(row: Row) -> Text {
  if row.kind is not :file { return "-" }
  details = row.details else return "?"
  details.size.with_commas()
}

fn notes_on(picture: Picture, row: Row, now: Moment) -> List<Text> {
  match row.fate {
    :present => notes_on_listings(picture, row, now)
    :gone(missed) => ["missing for {words.credit(picture, missed, now)}"]
    :moved(folder, _) =>
      picture.path_of(folder).map(path => ["later seen at {path}"]) else ["later seen elsewhere"]
    :may_be_renamed(_, guess) => [words.guess(picture, guess.folder)]
  }
}

fn notes_on_listings(picture: Picture, row: Row, now: Moment) -> List<Text> {
  var notes = List<Text>()
  if row.kind is not :folder { return notes }
  number = row.folder else return ["never listed"]
  folder = picture.atlas.folders[number]
  if folder.looks.last_where(look => look.visit.outcome.is_complete) is some(listing) {
    if listing.survey != row.seen.survey {
      notes.push("listed by {words.credit(picture, source_of(listing), now)}")
    }
  } else {
    notes.push("never listed")
  }

  refused = picture.atlas.refused_at(number)
  if not refused.is_empty() { notes.push("refused {refused.join(", ")}") }
  notes
}
