// All the surveys, regrouped by folder, and what they establish about each folder's entries.
import ./alignment
import ./evidence { Look, is_later, is_sighting, is_skip, proves_gone }
import ./survey { Survey, Surveyor }

// What's kept of a survey once its visits are handed out. The lists have an item for each visit.
pub data Origin {
  by: Surveyor,
  started: Moment,
  start: Text,
  depth: Size,  // the number of its visit to the start
  summary: Text,
  paths: List<Text>,
  folders: List<Size>,
}

// One real folder. `last_found` is the end of the latest look that found it in another folder.
pub type Folder { pub readonly looks: List<Look>, last_found: Moment? }
  // The looks are in the order in which they ended.
  claim every later in 0..@looks.size {
    every earlier in 0..later {
      @looks[earlier].visit.span.ended <= @looks[later].visit.span.ended
    }
  }

fn Folder.new(take looks: List<Look>, last_found: Moment?) -> Folder {
  claim is_permutation(result.looks, old looks)

  looks.sort_by(look => look.visit.span.ended)
  Folder { looks, last_found }
}

pub data Atlas { origins: List<Origin>, folders: List<Folder> }

// Something that's in a folder, or once was. `source` and `gone_by` are positions among that
// folder's looks, and `folder` is the number of the folder that it is.
pub data Finding { name: Text, source: Size, gone_by: Size?, folder: Size? }

spec fn was_taken(surveys: [Survey], look: Look) -> Bool {
  look.survey < surveys.size
    and look.number < surveys[look.survey].visits.size
    and identical(look.visit, surveys[look.survey].visits[look.number])
}

spec fn has_look(looks: [Look], survey: Int, number: Int) -> Bool {
  any look in looks { look.survey == survey and look.number == number }
}

// The first `count` visits of this survey are each among the looks at the folder that it was to.
spec fn are_filed(looks: [List<Look>], folders: [Size], survey: Int, count: Int) -> Bool {
  count <= folders.size and every number in 0..count {
    folders[number] < looks.size and has_look(looks[folders[number]], survey, number)
  }
}

// Each look is a visit that was made, in a survey by the one whom the atlas names, and each visit
// is a look.
pub spec fn is_drawn_from(atlas: Atlas, surveys: [Survey]) -> Bool {
  atlas.origins.size == surveys.size
    and (every at in 0..surveys.size { atlas.origins[at].by == surveys[at].by })
    and (every folder in atlas.folders {
      every look in folder.looks { was_taken(surveys, look) }
    })
    and every at in 0..surveys.size {
      are_filed(
        atlas.folders.map(folder => folder.looks),
        atlas.origins[at].folders,
        at,
        surveys[at].visits.size,
      )
    }
}

pub fn Atlas.of(take surveys: List<Survey>) -> Atlas {
  claim is_drawn_from(result, old surveys)

  numbers = alignment.align(surveys)
  found = last_findings(surveys, numbers)
  var origins = List<Origin>(), looks = List.filled(found.size, List<Look>())
  for at, taken in take surveys {
    invariant origins.size == at
      and every done in 0..at { origins[done].by == (old surveys)[done].by }
    invariant every some_looks in looks {
      every look in some_looks { was_taken(old surveys, look) }
    }

    invariant every done in 0..at {
      are_filed(looks, origins[done].folders, done, (old surveys)[done].visits.size)
    }

    (summary, paths, changes) = (taken.summary(), taken.paths(), taken.last_changes())
    depth = taken.depth()
    Survey { by, started, start, visits, .. } = take taken
    origins.push(Origin { by, started, start, depth, summary, paths, folders: numbers[at] })
    for number, visit in take visits {
      invariant every some_looks in looks {
        every look in some_looks { was_taken(old surveys, look) }
      }

      invariant every done in 0..at {
        are_filed(looks, origins[done].folders, done, (old surveys)[done].visits.size)
      }

      invariant are_filed(looks, numbers[at], at, number)

      look = Look { survey: at, number, visit, last_change: changes[number] }
      looks[numbers[at][number]].push(look)
    }
  }

  spec filed = looks
  var folders = List<Folder>()
  for number, its_looks in take looks {
    invariant every folder in folders {
      every look in folder.looks { was_taken(old surveys, look) }
    }

    invariant folders.size == number
      and every done in 0..number { is_permutation(folders[done].looks, filed[done]) }

    folders.push(Folder.new(its_looks, found[number]))
  }

  Atlas { origins, folders }
}

// Returns each folder's `last_found`.
fn last_findings(surveys: [Survey], numbers: [List<Size>]) -> List<Moment?> {
  var found = List<Moment?>()
  for at, taken in surveys {
    for number in numbers[at] { found.grow_to(number + 1, none) }
    for visit in taken.visits {
      for _, entry in visit.entries {
        edit last = found[numbers[at][entry.visit else continue]]
        last = max(last else visit.span.ended, visit.span.ended)
      }
    }
  }

  found
}

pub fn Folder.latest(self) -> read Look { @looks.last() else panic("every folder has a visit") }

// Where the folder was on the machine of the one who looked.
pub fn Atlas.path_of(self, look: Look) -> Str { @origins[look.survey].paths[look.number] }

pub fn Atlas.folder_of(self, look: Look) -> Size { @origins[look.survey].folders[look.number] }

// Whether its survey started in this folder, or below it.
pub fn Atlas.is_start(self, look: Look) -> Bool { look.number <= @origins[look.survey].depth }

// The folder that this look found under that name, if it did.
pub fn Atlas.folder_at(self, look: Look, name: Str) -> Size? {
  entry = try look.visit.entries.get(name)
  @origins[look.survey].folders[try entry.visit]
}

// Every name that anyone saw in the folder, in order.
pub fn Folder.names(self) -> List<Str> {
  claim every later in 0..result.size {
    every earlier in 0..later { result[earlier] != result[later] }
  }

  claim every look in @looks {
    every name, _ in look.visit.entries { result.has(name) }
  }

  var names = Set<Str>()
  for at, look in @looks {
    invariant every done in @looks[..at] {
      every name, _ in done.visit.entries { names.has(name) }
    }

    for name, _ in look.visit.entries {
      invariant every done in @looks[..at] {
        every other, _ in done.visit.entries { names.has(other) }
      }

      invariant every other, _ in look.visit.entries { _rest.has(other) or names.has(other) }

      names.add(name)
    }
  }

  names.keys().sorted()
}

// These restate rule 2 of NOTES.md, without the code's helpers.
pub spec fn has_found(atlas: Atlas, look: Look, name: Str, folder: Size) -> Bool {
  visit = look.visit.entries.get(name)?.visit else return false
  look.survey < atlas.origins.size and atlas.origins[look.survey].folders.get(visit) == folder
}

spec fn shows_otherwise(atlas: Atlas, look: Look, name: Str, folder: Size) -> Bool {
  entry = look.visit.entries.get(name)
    else return look.visit.outcome is :listed | :names_only and not is_skip(look, name)

  if entry.visit is none {
    entry.kind is :file | :link | :special
  } else {
    not has_found(atlas, look, name, folder)
  }
}

spec fn proves_replaced(atlas: Atlas, later: Look, looks: [Look], name: Str, folder: Size) -> Bool {
  shows_otherwise(atlas, later, name, folder) and every look in looks {
    if has_found(atlas, look, name, folder) { is_later(later, look) }
  }
}

// Its source saw it, and it's gone only by a look that shows that. A complete listing that came
// after every sighting, and lacks it, always does.
pub spec fn is_borne_out(atlas: Atlas, looks: [Look], finding: Finding) -> Bool {
  Finding { name, source, gone_by, folder } = finding
  source < looks.size
    and is_sighting(looks[source], name)
    and (if folder is some(inner) {
      has_found(atlas, looks[source], name, inner)
    } else {
      looks[source].visit.entries.get(name)?.visit is none
    })
    and if gone_by is some(at) {
      at < looks.size
        and (proves_gone(looks[at], looks, name)
          or folder is some(inner) and proves_replaced(atlas, looks[at], looks, name, inner))
    } else {
      every look in looks { not proves_gone(look, looks, name) }
    }
}

// It has the name, and nothing but a complete listing can take it away.
pub spec fn stands_for(finding: Finding, looks: [Look], name: Str) -> Bool {
  finding.name == name
    and if finding.gone_by is some(at) { at < looks.size and proves_gone(looks[at], looks, name) }
}

spec fn keeps_name(findings: [Finding], looks: [Look], name: Str) -> Bool {
  any finding in findings { stands_for(finding, looks, name) }
}

pub spec fn keeps_names(findings: [Finding], looks: [Look]) -> Bool {
  every look in looks {
    every name, _ in look.visit.entries { keeps_name(findings, looks, name) }
  }
}

// No two are of the same thing under the same name.
pub spec fn are_distinct(findings: [Finding]) -> Bool {
  every later in 0..findings.size {
    every earlier in 0..later {
      findings[earlier].name != findings[later].name
        or findings[earlier].folder != findings[later].folder
    }
  }
}

// There's a finding for each name, and one more for each other folder that has had that name.
pub fn Atlas.findings(self, number: Size) -> List<Finding> {
  claim number < @folders.size and are_distinct(result)
  claim every finding in result { is_borne_out(self, @folders[number].looks, finding) }
  claim keeps_names(result, @folders[number].looks)

  folder = @folders[number]
  names = folder.names()
  var findings = List<Finding>()
  for at, name in names {
    invariant are_distinct(findings) and every finding in findings {
      any done in 0..at { names[done] == finding.name }
    }

    current = @current_finding(folder.looks, name)
    former = @former_findings(folder, name, current.folder)
    findings.push(current)
    findings.append(former)
  }

  findings
}

fn Atlas.current_finding(self, looks: [Look], name: Str) -> Finding {
  claim result.name == name and is_borne_out(self, looks, result)
  claim if result.gone_by is some(at) { proves_gone(looks[at], looks, name) }

  verdict = evidence.judge(looks, name) else panic("someone saw each name")
  source = @sighting_to_show(looks, name, verdict.source)
  Finding { name, source, gone_by: verdict.gone_by, folder: @folder_at(looks[source], name) }
}

// The folders other than `current` that have had the name, each at its last sighting.
fn Atlas.former_findings(self, parent: Folder, name: Str, current: Size?) -> List<Finding> {
  claim every finding in result { is_borne_out(self, parent.looks, finding) }
  claim are_distinct(result)
  claim every finding in result { finding.name == name and finding.folder != current }

  looks = parent.looks
  var former = List<Finding>()
  for source, look in reverse looks {
    invariant every at in source..looks.size {
      every folder: Size {
        if has_found(self, looks[at], name, folder) {
          folder == current or any finding in former { finding.folder == folder }
        }
      }
    }

    folder = @folder_at(look, name) else continue
    if folder == current or former.any(finding => finding.folder == folder) { continue }
    gone_by =
      looks.find_where(later => look.is_before(later) and @shows_loss(later, looks, name, folder))
    former.push(Finding { name, source, gone_by, folder })
  }

  former
}

// Whether this look shows that the folder had lost the name, if it came after the last sighting.
inline fn Atlas.shows_loss(self, later: Look, looks: [Look], name: Str, folder: Size) -> Bool {
  // Any sight of the name speaks against a listing that lacks it.
  @rules_out(later, name, folder) and not later.is_stale(looks, other => {
    if later.saw(name) { @folder_at(other, name) == folder } else { other.saw(name) }
  })
}

// It's a complete listing, and shows that the folder has gone from where it was once found.
pub spec fn finds_missing(
  atlas: Atlas,
  listing: Look,
  looks: [Look],
  name: Str,
  folder: Size,
) -> Bool {
  listing.visit.outcome is :listed | :names_only
    and (any look in looks { has_found(atlas, look, name, folder) })
    and proves_replaced(atlas, listing, looks, name, folder)
}

// The first complete listing of `parent` that began after `since`, and that shows that the folder
// had lost its name there.
pub fn Atlas.listing_without(
  self,
  parent: Folder,
  name: Str,
  folder: Size,
  since: Moment,
) -> Size? {
  claim any look in parent.looks { has_found(self, look, name, folder) }
  claim if result is some(at) {
    at < parent.looks.size
      and parent.looks[at].visit.span.began > since
      and finds_missing(self, parent.looks[at], parent.looks, name, folder)
  }

  looks = parent.looks
  last =
    looks.find_last_where(look => @folder_at(look, name) == folder) else panic("it had that name")
  looks.find_where(later => {
    later.visit.outcome.is_complete
      and later.visit.span.began > since
      and looks[last].is_before(later)
      and @shows_loss(later, looks, name, folder)
  })
}

// A folder's details don't stand for a later sight of just its name, if the folder has turned up
// elsewhere and something else may have taken the name.
fn Atlas.sighting_to_show(self, looks: [Look], name: Str, best: Size) -> Size {
  claim if is_sighting(looks[best], name) {
    result < looks.size and is_sighting(looks[result], name)
  }

  folder = @folder_at(looks[best], name) else return best
  latest = evidence.latest_where(looks, look => look.saw(name)) else return best
  (before, after) = (looks[best].visit, looks[latest].visit)
  has_left = @folders[folder].last_found is some(found) and found > before.span.ended
  has_changed = survey.compare_times(before.details.modified, after.details.modified) != 0
  if has_left and has_changed { latest } else { best }
}

// Whether this look shows that the name wasn't that folder's.
pub fn Atlas.rules_out(self, look: Look, name: Str, folder: Size) -> Bool {
  claim result == shows_otherwise(self, look, name, folder)

  entry = look.visit.entries.get(name) else return look.missed(name)
  if @folder_at(look, name) is some(other) { return other != folder }
  entry.kind is not :folder | :unknown
}

// The people whose latest try at a folder was refused.
pub fn Atlas.refused_at(self, number: Size) -> List<Text> {
  var is_refused = Map<Text, Bool>()
  for look in @folders[number].looks {
    if look.visit.outcome is :passed | :failed { continue }
    is_refused[@origins[look.survey].by.name] = look.visit.outcome.is_refusal
  }

  is_refused.keys().filter(name => is_refused[name]).sorted()
}
