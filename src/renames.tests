import ./blind_spots
import ./evidence { Look }
import ./picture { Picture }
import ./samples { file, refused }
import ./survey { Entry, Outcome, Survey }
import ./world { History, Mounts }

type Named = (Text, samples.Folder)

// A folder with no birth time. Its inode number is also its change time, so it's like no other.
fn plain(inode: Int, take folders: List<Named> = [], outcome: Outcome = :listed) -> samples.Folder {
  samples.Folder { inode, changed: inode, folders, outcome }
}

const funds = samples.Folder { inode: 2, changed: 2, files: [("ledger", file(99))] }

fn shut(inode: Int) -> samples.Folder { plain(inode, outcome: :refused) }

// Surveys in turn of a top that holds these folders, and changes each time.
fn surveys_of(states: [List<Named>]) -> List<Survey> {
  samples.in_turn(List.filled_by(states.size, at => plain(1, states[at]).changed_at(100 + at)))
}

// The folder that this row's may now be, if it's kept.
fn may_be(row: Row) -> Size? {
  if row.fate is :may_be_renamed(_, found) { found.folder } else { none }
}

fn guesses_in(take surveys: List<Survey>) -> List<Text> {
  picture = Picture.of(surveys)
  picture.rows.filter_map(row => "{row.path} is {try picture.path_of(try may_be(row))}")
}

fn guesses(states: [List<Named>]) -> List<Text> { guesses_in(surveys_of(states)) }

test "a folder is kept for a refusal of either kind, and for no other trouble" (outcome: Outcome) {
  expect guesses([[("funds", funds)], [("money", plain(3, outcome: outcome))]]).size
    == if outcome is :refused | :names_only { 1 } else { 0 }
}

test "a folder isn't kept if nothing was seen in it" {
  expect guesses([[("funds", each(plain(2), shut(2)))], [("money", shut(3))]]).is_empty()
}

test "a folder isn't kept for a refusal in a later survey than the one that missed it" {
  expect guesses([[("funds", funds)], [], [("money", shut(3))]]).is_empty()
}

test "a folder isn't kept if the refused one was seen beside it, though visited afterward" {
  var surveys = surveys_of([[("funds", funds), ("money", shut(3))], [("money", shut(3))]])
  for at, edit visit in surveys[0].visits {
    visit.span = Span { began: samples.at(2 * at), ended: samples.at(2 * at + 1) }
  }

  expect guesses_in(surveys).is_empty()
}

test "a folder isn't kept if just its name and the refused one's were seen together" {
  var surveys = surveys_of([[("funds", funds)], [], [("money", shut(3))]])
  edit top = surveys[1].visits[0]
  top.outcome = :names_only
  top.entries["funds"] = Entry { kind: :unknown }
  expect guesses_in(surveys) == ["drive/funds is drive/money"]

  surveys[1].visits[0].entries["money"] = Entry { kind: each(:unknown, :folder) }
  expect guesses_in(surveys).is_empty()
}

test "birth times tell two folders apart only if both have one, and they differ" {
  (before, after) = (each<Int?>(none, 1), each<Int?>(none, 1, 2))
  found = guesses([
    [("funds", samples.Folder { ..funds, created: before })],
    [("money", samples.Folder { ..shut(3), created: after })],
  ])
  expect found.is_empty() == (before == 1 and after == 2)
}

test "a folder that was last read with no birth time may be any that had been born by then" {
  (changed, created, is_kept) = each((8, 7, true), (8, 9, false), (6, 5, false))
  found = guesses([
    [("funds", samples.Folder { ..funds, created: 1, changed: 6 })],
    [("funds", samples.Folder { ..funds, changed })],
    [("money", samples.Folder { ..shut(2), created, changed: 10 })],
  ])
  expect found.size == if is_kept { 1 } else { 0 }
}

test "a kept folder may now be the first by path that's new, still there and not yet listed" {
  before: List<Named> = [("a", shut(3)), ("funds", funds)]
  after: List<Named> = [("d", shut(6)), ("c", shut(5)), ("b", shut(4)), ("a", shut(3))]
  expect guesses([before, after]) == ["drive/funds is drive/b"]
  expect guesses([before, after, [("b", plain(4)), ("d", shut(6))]]) == ["drive/funds is drive/d"]
  expect guesses([before, after, [("b", plain(4)), ("d", plain(6))]]).is_empty()
}

test "what a kept folder may now be can be inside another that's kept" {
  expect guesses([
    [("funds", funds), ("team", plain(3))],
    [("team", plain(3, [("money", shut(4))]).changed_at(50))],
    [("crew", shut(5))],
  ]) == ["drive/funds is team/money", "drive/team is drive/crew"]
}

test "a folder is kept once and whole, with no blind spots, even if it was only passed through" {
  outer = plain(3, [("funds", plain(2, [("old", shut(4))]))], each(:listed, :passed))
  picture = Picture.of(surveys_of([[("team", outer)], [("b", shut(5)), ("c", shut(6))]]))
  expect picture.rows.filter(row => row.is_present()).map(row => copy row.path)
    == ["drive", "drive/b", "drive/c", "team", "team/funds", "team/funds/old"]
  expect blind_spots.find(picture, samples.at(99)).map(spot => copy picture.rows[spot.row].path)
    == ["drive", "drive/b", "drive/c"]
}

test "kept folders of one name are numbered" {
  holders = [3, 4, 5].map(
    inode => ("{inode}", plain(inode, [("funds", samples.Folder { ..funds, inode: 10 * inode })]))
  )
  emptied = [3, 4, 5].map(inode => ("{inode}", plain(inode).changed_at(50)))
  picture = Picture.of(surveys_of([holders, emptied + [("money", shut(6))]]))
  expect picture.rows.filter(row => row.parent is none).map(row => copy row.path)
    == ["drive", "funds", "funds (2)", "funds (3)"]
}

test "a folder in a kept one is a piece of its own, if it has been visited since" {
  var surveys = surveys_of([[("team", plain(3, [("old", shut(4))]))], [("crew", shut(5))]])
  picture = Picture.of(surveys + [samples.survey("cy", 20, shut(4), mount: "/old")])
  expect blind_spots.find(picture, none).map(spot => copy picture.rows[spot.row].path)
    == ["drive/crew", "old"]
}

// Every look that saw the folder. A name with no details is that of the nearest folder before or
// after it, unless a look between them lacks the name or has something else under it.
fn sightings(atlas: Atlas, number: Size) -> List<Span> {
  var spans = List<Span>()
  for look in atlas.folders[number].looks {
    if look.visit.outcome is not :failed or look.visit.entries.size > 0 {
      spans.push(look.visit.span)
    }
  }

  for parent in atlas.folders {
    for name in parent.names() {
      for run in parent.looks.split_where(look => atlas.rules_out(look, name, number)) {
        if not run.any(look => atlas.folder_at(look, name) == number) { continue }
        spans.extend(run.filter(look => look.saw(name)).map(look => look.visit.span))
      }
    }
  }

  spans
}

// Whether it was last read with no birth time, in a state that's later than any that was seen with
// one, and not before this birth.
fn may_be_newer(looks: [Look], born: Int) -> Bool {
  last = looks.filter(look => look.visit.entries.size > 0).last()?.visit else return false
  last.created is none
    and survey.compare_times(FileTime.from_nanos(born), last.details.changed) <= 0
    and looks.all(look => {
      look.visit.created is none
        or survey.compare_times(look.visit.details.changed, last.details.changed) < 0
    })
}

// The rule in README.md, word for word.
fn may_now_be(picture: Picture, number: Size, missed: Source) -> Size? {
  looks = picture.atlas.folders[number].looks
  if not looks.any(look => look.visit.entries.size > 0) { return none }
  seen = sightings(picture.atlas, number)
  picture.rows
    .filter(row => {
      other = row.folder else return false
      tries = picture.atlas.folders[other].looks
      are_told_apart = looks.any(a => {
        tries.any(
          b => a.visit.created is some(x)
            and b.visit.created is some(y)
            and x != y
            and not may_be_newer(looks, y)
        )
      })

      tries.any(look => look.survey == missed.survey and look.visit.outcome.is_refusal)
        and sightings(picture.atlas, other).all(b => seen.all(a => a.ended < b.began))
        and not are_told_apart
        and row.missed() is none
        and tries.all(look => look.visit.outcome is not :listed)
    })
    .min_by(row => row.path[..])?.folder
}

test "just the folders that the rule names are kept, after any history" (
  history: History,
  mounts: Mounts,
) {
  picture = history.play(mounts).picture()
  for row in picture.rows {
    if row.fate is :moved(_, _) { continue }
    (some(number), some(missed)) = (row.which_folder(), row.missed()) else continue
    expect may_be(row) == may_now_be(picture, number, missed)
    pieces = picture.rows.filter(top => top.parent is none and top.folder == number)
    expect pieces.map(top => top.kept?.folder)
      == if may_be(row) is none { [] } else { [may_be(row)] }
  }
}

test "a refused folder isn't new if its name was skipped beside the missing one" {
  var surveys = surveys_of([[("funds", funds)], [("patients", shut(3))]])
  expect guesses_in(surveys) == ["drive/funds is drive/patients"]
  surveys[0].visits[0].skipped = ["patients"]
  expect guesses_in(surveys).is_empty()
}

test "a folder stays kept while the one that it may be is skipped" {
  var surveys = surveys_of([[("funds", funds)], [("money", shut(3))], []])
  expect guesses_in(surveys).is_empty()
  surveys[2].visits[0].skipped = ["money"]
  expect guesses_in(surveys) == ["drive/funds is drive/money"]
}

test "what a walk came upon in a kept folder stays as long as that one does" {
  team = plain(3, [("funds", funds)])
  var surveys =
    surveys_of([[("team", team)], [("crew", shut(5))], [("crew", shut(5))], [("crew", plain(5))]])
  surveys[0].visits[2].span = Span { began: samples.at(15), ended: samples.at(16) }
  for (count, is_there) in [(3, true), (4, false)] {
    rows = Picture.of(copy surveys[..count]).rows
    expect rows.any(row => row.kind is :file and row.is_present()) == is_there
  }
}
