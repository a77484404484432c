// Guesses which missing folders have only been renamed or moved. Without a birth time, one that has
// also changed looks like a new folder, and a refusal there mustn't erase what was seen in it.
import system { FileTime }
import ./atlas { Atlas, Finding, Folder }
import ./picture { Row, Source }
import ./survey { Span, Visit }

// `missed` is the look that first found a folder missing, and `folder` is what it may now be.
pub data Guess { missed: Source, folder: Size }

// These restate most of README.md's rule, without the code's helpers.
spec fn is_still_shut(folder: Folder, survey: Size) -> Bool {
  (any look in folder.looks {
    look.survey == survey and look.visit.outcome is :refused | :names_only
  }) and every look in folder.looks { look.visit.outcome is not :listed }
}

spec fn is_born(folder: Folder, birth: FileTime?) -> Bool {
  if birth is none {
    return every look in folder.looks { look.visit.created is none }
  }

  any look in folder.looks { look.visit.birth() == birth }
}

spec fn may_share_birth(missing: Folder, other: Folder) -> Bool {
  is_born(missing, none)
    or is_born(other, none)
    or (any birth: FileTime { is_born(missing, birth) and is_born(other, birth) })
    or any look in missing.looks { look.visit.created is none and look.visit.entries.size > 0 }
}

pub spec fn is_plausible(atlas: Atlas, folder: Size, guess: Guess) -> Bool {
  folder < atlas.folders.size
    and guess.folder < atlas.folders.size
    and (any look in atlas.folders[folder].looks { look.visit.entries.size > 0 })
    and is_still_shut(atlas.folders[guess.folder], guess.missed.survey)
    and may_share_birth(atlas.folders[folder], atlas.folders[guess.folder])
}

fn birth_of(folder: Folder) -> FileTime? {
  claim is_born(folder, result)

  (try folder.looks.first_where(look => look.visit.created is not none)).visit.birth()
}

fn widened(span: Span?, added: Span) -> Span {
  had = span else return added
  Span { began: min(had.began, added.began), ended: max(had.ended, added.ended) }
}

// For each folder, from when it was first seen until it was last seen, at a visit or in its parent.
fn times_seen(atlas: Atlas, findings: [List<Finding>]) -> List<Span?> {
  var seen = List<Span?>.filled(atlas.folders.size, none)
  for parent, Folder { looks, .. } in atlas.folders {
    for look in looks {
      if look.visit.found_folder() { seen[parent] = widened(seen[parent], look.visit.span) }
    }

    for finding in findings[parent] {
      folder = finding.folder else continue

      // A sight of just its name counts, unless a look between shows that it may be another's.
      var run: Span? = none, is_its_own = false
      for look in looks {
        if atlas.rules_out(look, finding.name, folder) {
          (run, is_its_own) = (none, false)
        } else if look.saw(finding.name) or look.visit.has_skipped(finding.name) {
          span = widened(run, look.visit.span)
          run = span
          is_its_own = is_its_own or atlas.folder_at(look, finding.name) == folder
          if is_its_own { seen[folder] = widened(seen[folder], span) }
        }
      }
    }
  }

  seen
}

// A folder that's there, and that nobody has listed in full.
data Candidate { folder: Size, path: Str, first_seen: Moment }

type Births = any_birth | only(FileTime?)

// The candidates that refused each survey, in order of path, both together and by birth time. Only
// the first that's new enough is ever wanted, so each list keeps those that are newer than all
// before them, and can be searched by halves.
type Candidates { lists: Map<(Size, Births), List<Candidate>> }

spec fn are_filed(atlas: Atlas, candidates: Candidates) -> Bool {
  every key, list in candidates.lists {
    every candidate in list {
      candidate.folder < atlas.folders.size
        and is_still_shut(atlas.folders[candidate.folder], key.0)
        and if key.1 is :only(birth) { is_born(atlas.folders[candidate.folder], birth) }
    }
  }
}

fn Candidates.of(atlas: Atlas, rows: [Row], seen: [Span?]) -> Candidates {
  claim are_filed(atlas, result)

  present = rows.filter_map(row => {
    if not row.is_present() { return none }
    folder = try row.folder
    Candidate { folder, path: row.path, first_seen: (try seen[folder]).began }
  })

  var lists = Map<(Size, Births), List<Candidate>>()
  for candidate in present.sorted_by(candidate => candidate.path) {
    folder = atlas.folders[candidate.folder]
    if folder.looks.any(look => look.visit.outcome is :listed) { continue }
    for look in folder.looks {
      if not look.visit.outcome.is_refusal { continue }
      for births in [Births.any_birth, :only(birth_of(folder))] {
        edit list = lists.get_or_insert((look.survey, births), [])
        if list.last() is some(last) and last.first_seen >= candidate.first_seen { continue }
        list.push(candidate)
      }
    }
  }

  Candidates { lists }
}

// The birth times that don't tell a candidate from this folder. If it had changed when it was last
// read, and that gave none, then its name may have passed to any folder that had been born by then.
fn Candidates.births_for(self, folder: Folder, last_read: Visit) -> List<Births> {
  claim every births in result {
    births is :only(none)
      or births is :only(birth) and is_born(folder, birth)
      or is_born(folder, none)
      or last_read.created is none
  }

  birth = birth_of(folder) else return [:any_birth]
  var fitting: List<Births> = [:only(none), :only(birth)]
  changed = last_read.details.changed
  is_in_doubt = last_read.created is none and folder.looks.all(look => {
    look.visit.created is none or survey.compare_times(look.visit.details.changed, changed) < 0
  })

  if not is_in_doubt { return fitting }
  for (_, births), _ in @lists {
    if births is :only(some(other)) and survey.compare_times(other, changed) <= 0 {
      fitting.push(births)
    }
  }

  fitting
}

// The first by path that nobody had seen by `last_seen`.
fn Candidates.first(self, survey: Size, births: Births, last_seen: Moment) -> Candidate? {
  list = try @lists.get((survey, births))
  list.get(list.partition_point(candidate => candidate.first_seen <= last_seen))
}

fn Candidates.guess_for(
  self,
  atlas: Atlas,
  number: Size,
  missed: Source,
  last_seen: Moment,
) -> Guess? {
  proved require are_filed(atlas, self)
  claim if result is some(found) { is_plausible(atlas, number, found) }

  folder = atlas.folders[number]
  last_read = try folder.looks.last_where(look => not look.visit.entries.is_empty())
  firsts = @births_for(folder, last_read.visit)
    .filter_map(births => @first(missed.survey, births, last_seen))
  Guess { missed, folder: (try firsts.min_by(candidate => candidate.path)).folder }
}

// Returns a guess for each folder that the rows show as missing, and that should be kept.
pub fn guess(atlas: Atlas, findings: [List<Finding>], rows: [Row]) -> Map<Size, Guess> {
  claim every folder, found in result { is_plausible(atlas, folder, found) }

  var guesses = Map<Size, Guess>()
  if rows.all(row => row.missed() is none or row.kind is not :folder) { return guesses }
  seen = times_seen(atlas, findings)
  candidates = Candidates.of(atlas, rows, seen)
  for row in rows {
    (folder, missed) = row.lost_folder() else continue
    last_seen = (seen[folder] else panic("it was seen in its parent")).ended
    if candidates.guess_for(atlas, folder, missed, last_seen) is some(found) {
      guesses[folder] = found
    }
  }

  guesses
}
