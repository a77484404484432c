// Plays the random histories for people who skip some names.
import ./blind_spots
import ./changes
import ./contradictions
import ./plan
import ./report
import ./totals
import ./world { History, Mounts, Node, Skips, Who, Witness, World, paths_of }

test "on a drive that stays as it is, skipping loses nothing and changes nothing" (
  history: History,
  mounts: Mounts,
  skips: Skips,
  choice: u8,
) {
  drive = history.without_changes().play(mounts, skips)
  compared = drive.compare_from(choice)
  expect compared.now.rows.all(row => row.missed() is none)
  expect changes.find(compared).all(change => change.word is :found)
}

test "surveys that skip on an unchanged drive add up to just what they saw, with no dispute" (
  history: History,
  skips: Skips,
) {
  drive = history.without_changes().play(skips: skips)
  picture = drive.picture()
  seen = drive.nodes.filter(node => drive.was_seen(node))
  expect picture.rows.map(row => copy row.path).sorted() == paths_of(seen)
  measured = seen.filter(node => drive.witnesses.any(witness => witness.has_measured(node)))
  expect totals.add_up(picture.rows).bytes
    == world.files_among(measured).sum(node => node.size else 0)
  expect contradictions.find(picture).is_empty()
}

test "whatever has been seen where it is now is in the picture, whoever skipped it" (
  history: History,
  skips: Skips,
) {
  drive = history.play(skips: skips)
  present = drive.picture().rows.filter(row => row.is_present())
  for node in drive.nodes {
    if drive.was_seen(node) {
      expect present.any(row => row.path == node.path or drive.truth_of(row)?.id == node.id)
    }
  }
}

test "a survey that skips some names puts right every path that has none of them" (
  steps: world.Steps,
  skips: Skips,
  last: List<world.Name>,
) {
  var drive = History { steps, has_birth_times: true, has_overlaps: false }.play(skips: skips)
  drive.skips = Skips { in_turn: [last, last, last, last] }
  drive.survey(:cy)
  picture = drive.picture()
  present =
    picture.rows.filter(row => row.is_present() and row.kept is none).map(row => copy row.path)
  expect outside(present, last) == outside(drive.paths(), last)

  // A missing folder is still kept if the one that it may be was skipped (rule 4 of NOTES.md).
  expect picture.rows.all(row => {
    other = picture.rows[picture.row_of[row.kept?.folder else return true]]
    is_skipped(other.path, last) or other.kept is not none
  })
}

fn is_skipped(path: Str, skips: [world.Name]) -> Bool {
  skips.any(skip => path.split('/').has(skip.name))
}

fn outside(paths: [Text], skips: [world.Name]) -> List<Text> {
  paths.filter(path => not is_skipped(path, skips)).sorted()
}

// The visits at which this person really skipped the folder, and after which they never tried it.
fn World.skips_of(self, who: Who, folder: Node) -> List<Witness> {
  own = @witnesses.filter(witness => witness.who == who)
  tries = own.filter(other => other.folder.id == folder.id and other.visit.outcome is not :passed)
  own.filter(skip => {
    skip.skipped.any(node => node.id == folder.id)
      and tries.all(other => other.started <= skip.started)
  })
}

// A skip records just a name, so someone else has to have seen which folder had it.
fn World.is_known_to_skip(self, who: Who, folder: Node) -> Bool {
  @skips_of(who, folder).any(skip => {
    left_out = skip.skipped.first_where(node => node.id == folder.id) else panic("it was skipped")
    @witnesses.any(other => {
      other.folder.id == skip.folder.id
        and other.has_measured(folder)
        and other.found.any(node => node.id == folder.id and node.named == left_out.named)
    })
  })
}

test "nobody is asked to look at or inside a folder that they skip, wherever it has gone" (
  steps: world.Steps,
  skips: Skips,
) {
  drive = History.with_every_birth_time(steps).play(skips: skips)
  picture = drive.picture()
  spots = blind_spots.find(picture, world.moment(drive.tick))
  for errand in plan.make(picture, spots, 3).errands {
    who = Who.from_name(errand.who.name) else panic("it's one of them")
    for asked in errand.folders + errand.starts {
      var next: Size? = asked.row
      while next is some(at) {
        folder = drive.truth_of(picture.rows[at]) else panic("its source saw it")
        expect not drive.is_known_to_skip(who, folder)
        next = picture.rows[at].parent
      }
    }
  }
}

// Here only a refusal or a skip keeps anyone out.
test "what's left to its owner names just those who skip it, and nobody else could go" (
  history: History,
  skips: Skips,
) {
  drive = history.without_changes().play(skips: skips)
  text = report.render(drive.picture(), world.moment(drive.tick), 3, 0s)
  for line in (text.cut_text("ask their owners:\n").1 else "").lines() {
    above = drive.nodes.filter(node => world.is_under(line.trim().cut(' ').0, node.path))
    skippers = Who.all.filter(who => above.any(node => not drive.skips_of(who, node).is_empty()))
    names = skippers.map(who => who.name).join(", ")
    expect line.ends_with(if skippers.is_empty() { "mode 755]" } else { "; skipped by {names}]" })
    for who in Who.all {
      own = drive.witnesses.filter(witness => witness.who == who)
      was_refused = own.any(witness => {
        witness.visit.outcome.is_refusal and above.any(node => node.id == witness.folder.id)
      })

      expect own.is_empty() or was_refused or skippers.has(who)
    }
  }
}
