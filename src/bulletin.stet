// Writes what the `changes` command prints.
import ./changes { Change }
import ./comparison { Comparison }
import ./folding
import ./picture { Picture, Row }
import ./survey
import ./totals
import ./unchecked
import ./words { section }

pub fn render(comparison: Comparison, now: Moment) -> Text {
  sections = [
    section("Changes", change_lines(comparison, now)),
    section("Not checked again", unchecked_lines(comparison)),
    section("Totals", total_lines(comparison)),
  ]
  sections.join("\n")
}

fn path_of(row: Row, is_folder: Bool) -> Text {
  if is_folder { survey.join_path(row.path, "") } else { row.path }
}

fn change_lines(comparison: Comparison, now: Moment) -> List<Text> {
  found = changes.find(comparison)
  var members = Map<Size, List<Change>>()
  for at, leader in folding.leaders_of(comparison.now.rows, found) {
    members.get_or_insert(leader, []).push(found[at])
  }

  members.keys()
    .sorted()
    .map(leader => change_line(comparison, found[leader], members[leader], now))
}

// `members` are the changes that the line stands for.
fn change_line(comparison: Comparison, change: Change, members: [Change], now: Moment) -> Text {
  picture = comparison.now
  (entry, row) = (entry_of(comparison, change), picture.rows[change.place_row])
  is_folder = change.folder is not none or entry.kind is :folder
  note = match change.word {
    :moved => destination(picture, change)
    :changed => "{size_of(entry).with_commas()} to {words.exact_size(size_of(row))}"
    :gone | :added | :found if is_folder => contents(comparison, members)
    :gone | :added | :found => description(entry)
  }

  path = path_of(row, is_folder)
  "{change.word}  {path}  [{note}; {words.credit(picture, change.source, now)}]"
}

// The entry as it was then, if it was there.
fn entry_of(comparison: Comparison, change: Change) -> read Row {
  if change.before is some(at) {
    comparison.then.rows[at]
  } else {
    comparison.now.rows[change.place_row]
  }
}

fn size_of(file: Row) -> Int { file.details?.size else panic("a changed file has details") }

fn destination(picture: Picture, change: Change) -> Text {
  row = picture.rows[change.after else return "later seen elsewhere"]
  if row.kept_as_top() is some(guess) { return words.guess(picture, guess.folder) }
  "to {path_of(row, row.kind is :folder)}"
}

fn contents(comparison: Comparison, members: [Change]) -> Text {
  sums = totals.add_up(members.map(member => copy entry_of(comparison, member)))
  "{sums.files.with_noun("file")}, {words.exact_size(sums.bytes)}"
}

fn description(entry: Row) -> Text {
  if entry.kind is not :file { return entry.kind.word }
  words.exact_size(entry.details?.size else return "unknown size")
}

fn unchecked_lines(comparison: Comparison) -> List<Text> {
  unchecked.find(comparison).map((at, count) => {
    "{path_of(comparison.now.rows[at], true)}  [{count.with_noun("folder")}]"
  })
}

fn total_lines(comparison: Comparison) -> List<Text> {
  [
    "Then: {words.counts(totals.add_up(comparison.then.rows))}",
    "Now: {words.counts(totals.add_up(comparison.now.rows))}",
  ]
}
