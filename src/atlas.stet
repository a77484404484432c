// All the surveys, regrouped by folder, and what they establish about each folder's entries.
import ./alignment
import ./evidence { Look }
import ./survey { Survey, Surveyor }

// What's kept of a survey once its visits are handed out. The lists have an item for each visit.
pub data Origin {
  by: Surveyor,
  started: Moment,
  start: Text,
  summary: Text,
  paths: List<Text>,
  folders: List<Size>,
}

// One real folder. Its looks are in the order in which they ended. `last_found` is the end of the
// latest look that found it in another folder.
pub data Folder { looks: List<Look>, last_found: Moment? = none }

pub data Atlas { origins: List<Origin>, folders: List<Folder> }

// Something that's in a folder, or once was. `source` and `gone_by` are positions among that
// folder's looks, and `folder` is the number of the folder that it is.
pub data Finding { name: Text, source: Size, gone_by: Size?, folder: Size? }

pub fn Atlas.of(take surveys: List<Survey>) -> Atlas {
  numbers = alignment.align(surveys)
  var origins = List<Origin>(), folders = List<Folder>()
  for at, taken in take surveys {
    (summary, paths) = (taken.summary(), taken.paths())
    Survey { by, started, start, visits, .. } = take taken
    origins.push(Origin { by, started, start, summary, paths, folders: numbers[at] })
    for number in numbers[at] { folders.grow_to(number + 1, Folder { looks: [] }) }
    for number, visit in take visits {
      for _, entry in visit.entries {
        edit inner = folders[numbers[at][entry.visit else continue]]
        inner.last_found = max(inner.last_found else visit.span.ended, visit.span.ended)
      }

      folders[numbers[at][number]].looks.push(Look { survey: at, number, visit })
    }
  }

  for edit folder in folders { folder.looks.sort_by(look => look.visit.span.ended) }
  Atlas { origins, folders }
}

pub fn Folder.latest(self) -> read Look { @looks.last() else panic("every folder has a visit") }

// Where the folder was on the machine of the one who looked.
pub fn Atlas.path_of(self, look: Look) -> Str { @origins[look.survey].paths[look.number] }

// The folder that this look found under that name, if it did.
pub fn Atlas.folder_at(self, look: Look, name: Str) -> Size? {
  entry = try look.visit.entries.get(name)
  @origins[look.survey].folders[try entry.visit]
}

// Every name that anyone saw in the folder, in order.
pub fn Folder.names(self) -> List<Str> {
  var names = Set<Str>()
  for look in @looks {
    for name, _ in look.visit.entries { names.add(name) }
  }

  names.keys().sorted()
}

// There's a finding for each name, and one more for each other folder that has had that name.
pub fn Atlas.findings(self, number: Size) -> List<Finding> {
  looks = @folders[number].looks
  var findings = List<Finding>()
  for name in @folders[number].names() {
    verdict = evidence.judge(looks, name) else panic("someone saw each name")
    shown = @sighting_to_show(looks, name, verdict.source)
    current = @folder_at(looks[shown], name)
    findings.push(Finding { name, source: shown, gone_by: verdict.gone_by, folder: current })

    var former = List<Size>()
    for source, look in reverse looks {
      folder = @folder_at(look, name) else continue
      if folder == current or former.has(folder) { continue }
      former.push(folder)
      gone_by = looks.find_where(later => look.is_before(later) and @rules_out(later, name, folder))
      findings.push(Finding { name, source, gone_by, folder })
    }
  }

  findings
}

// A folder's details don't stand for a later sight of just its name, if the folder has turned up
// elsewhere and something else may have taken the name.
fn Atlas.sighting_to_show(self, looks: [Look], name: Str, best: Size) -> Size {
  folder = @folder_at(looks[best], name) else return best
  latest = evidence.latest_where(looks, look => look.saw(name)) else return best
  (before, after) = (looks[best].visit, looks[latest].visit)
  has_left = @folders[folder].last_found is some(found) and found > before.span.ended
  has_changed = survey.compare_times(before.details.modified, after.details.modified) != 0
  if has_left and has_changed { latest } else { best }
}

// Whether this look shows that the name wasn't that folder's.
fn Atlas.rules_out(self, look: Look, name: Str, folder: Size) -> Bool {
  entry = look.visit.entries.get(name) else return look.missed(name)
  if @folder_at(look, name) is some(other) { return other != folder }
  entry.kind is not :folder | :unknown
}

// The people whose latest try at a folder was refused.
pub fn Atlas.refused_at(self, number: Size) -> List<Text> {
  var is_refused = Map<Text, Bool>()
  for look in @folders[number].looks {
    if look.visit.outcome is :passed | :failed { continue }
    is_refused[@origins[look.survey].by.name] = look.visit.outcome.is_refusal
  }

  is_refused.keys().filter(name => is_refused[name]).sorted()
}
