// Guesses which missing folders have only been renamed or moved. Without a birth time, one that has
// also changed looks like a new folder, and a refusal there mustn't erase what was seen in it.
import ./atlas { Atlas, Finding, Folder }
import ./picture { Row, Source }
import ./survey { Span }

// `missed` is the look that first found a folder missing, and `folder` is what it may now be.
pub data Guess { missed: Source, folder: Size }

// These restate most of README.md's rule, without the code's helpers.
spec fn is_still_shut(folder: Folder, survey: Size) -> Bool {
  (any look in folder.looks {
    look.survey == survey and look.visit.outcome is :refused | :names_only
  }) and every look in folder.looks { look.visit.outcome is not :listed }
}

spec fn is_born(folder: Folder, micros: Int?) -> Bool {
  if micros is none {
    return every look in folder.looks { look.visit.created is none }
  }

  any look in folder.looks {
    look.visit.created is some(nanos) and nanos.floor_div(1000) == micros
  }
}

spec fn may_share_birth(a: Folder, b: Folder) -> Bool {
  is_born(a, none)
    or is_born(b, none)
    or any micros: Int { is_born(a, micros) and is_born(b, micros) }
}

pub spec fn is_plausible(atlas: Atlas, folder: Size, guess: Guess) -> Bool {
  folder < atlas.folders.size
    and guess.folder < atlas.folders.size
    and (any look in atlas.folders[folder].looks { look.visit.entries.size > 0 })
    and is_still_shut(atlas.folders[guess.folder], guess.missed.survey)
    and may_share_birth(atlas.folders[folder], atlas.folders[guess.folder])
}

// In microseconds.
fn birth_of(folder: Folder) -> Int? {
  claim is_born(folder, result)

  look = try folder.looks.first_where(look => look.visit.created is not none)
  (try look.visit.created).floor_div(1000)
}

fn widened(span: Span?, added: Span) -> Span {
  had = span else return added
  Span { began: min(had.began, added.began), ended: max(had.ended, added.ended) }
}

// For each folder, from when it was first seen until it was last seen, at a visit or in its parent.
fn times_seen(atlas: Atlas, findings: [List<Finding>]) -> List<Span?> {
  var seen = List<Span?>.filled(atlas.folders.size, none)
  for parent, Folder { looks, .. } in atlas.folders {
    for look in looks {
      if look.visit.found_folder() { seen[parent] = widened(seen[parent], look.visit.span) }
    }

    for finding in findings[parent] {
      folder = finding.folder else continue

      // A sight of just its name counts, unless a look between shows that it may be another's.
      var run: Span? = none, is_its_own = false
      for look in looks {
        if atlas.rules_out(look, finding.name, folder) {
          (run, is_its_own) = (none, false)
        } else if look.saw(finding.name) {
          span = widened(run, look.visit.span)
          run = span
          is_its_own = is_its_own or atlas.folder_at(look, finding.name) == folder
          if is_its_own { seen[folder] = widened(seen[folder], span) }
        }
      }
    }
  }

  seen
}

// A folder that's there, and that nobody has listed in full.
data Candidate { folder: Size, path: Str, first_seen: Moment }

type Births = any_birth | only(Int?)

// The candidates that refused each survey, in order of path, both together and by birth time. Only
// the first that's new enough is ever wanted, so each list keeps those that are newer than all
// before them, and can be searched by halves.
type Candidates { lists: Map<(Size, Births), List<Candidate>> }

spec fn are_filed(atlas: Atlas, candidates: Candidates) -> Bool {
  every key, list in candidates.lists {
    every candidate in list {
      candidate.folder < atlas.folders.size
        and is_still_shut(atlas.folders[candidate.folder], key.0)
        and if key.1 is :only(birth) { is_born(atlas.folders[candidate.folder], birth) }
    }
  }
}

fn Candidates.of(atlas: Atlas, rows: [Row], seen: [Span?]) -> Candidates {
  claim are_filed(atlas, result)

  present = rows.filter_map(row => {
    if not row.is_present() { return none }
    folder = try row.folder
    Candidate { folder, path: row.path, first_seen: (try seen[folder]).began }
  })

  var lists = Map<(Size, Births), List<Candidate>>()
  for candidate in present.sorted_by(candidate => candidate.path) {
    folder = atlas.folders[candidate.folder]
    if folder.looks.any(look => look.visit.outcome is :listed) { continue }
    for look in folder.looks {
      if not look.visit.outcome.is_refusal { continue }
      for births in [Births.any_birth, :only(birth_of(folder))] {
        edit list = lists.get_or_insert((look.survey, births), [])
        if list.last() is some(last) and last.first_seen >= candidate.first_seen { continue }
        list.push(candidate)
      }
    }
  }

  Candidates { lists }
}

// The first by path that nobody had seen by `last_seen`.
fn Candidates.first(self, survey: Size, births: Births, last_seen: Moment) -> Candidate? {
  list = try @lists.get((survey, births))
  list.get(list.partition_point(candidate => candidate.first_seen <= last_seen))
}

// Returns a guess for each folder that the rows show as missing, and that should be kept.
pub fn guess(atlas: Atlas, findings: [List<Finding>], rows: [Row]) -> Map<Size, Guess> {
  claim every folder, found in result { is_plausible(atlas, folder, found) }

  var guesses = Map<Size, Guess>()
  if rows.all(row => row.gone is none or row.kind is not :folder) { return guesses }
  seen = times_seen(atlas, findings)
  candidates = Candidates.of(atlas, rows, seen)
  for row in rows {
    missed = row.gone else continue
    number = (if row.may_be is none { row.folder } else { row.moved_to }) else continue
    folder = atlas.folders[number]
    if folder.looks.all(look => look.visit.entries.is_empty()) { continue }

    last_seen = (seen[number] else panic("it was seen in its parent")).ended
    birth = birth_of(folder)
    fitting: List<Births> = if birth is none { [:any_birth] } else { [:only(none), :only(birth)] }
    firsts = fitting.filter_map(births => candidates.first(missed.survey, births, last_seen))
    first = firsts.min_by(candidate => candidate.path) else continue
    guesses[number] = Guess { missed, folder: first.folder }
  }

  guesses
}
