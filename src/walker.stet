// Takes a survey. It opens only folders, lists each through its parent's handle, and follows no
// link below the starting folder.
import error
import file_details
import io
import system { FileKind, OpenFile }
import unix { FileInfo, Metadata, Process }
import ./survey { Details, Entry, Kind, Outcome, Permissions, Span, Survey, Surveyor, Visit }

// How many times to read a folder that changes while it's read, before calling it unsettled.
const max_readings = 3

// Only the way down to the start may have an entry with a skipped name.
spec fn leaves_out(visit: Visit, skips: Set<Text>) -> Bool {
  visit.outcome is :passed or every name, _ in visit.entries { not skips.has(name) }
}

// Every entry below the starting folder whose name is among `skips` is left out.
pub fn take_survey(name: Str, folder: Path, skips: [Text] = []) -> Survey {
  claim never uses files except [files.read]
  claim if succeeds {
    every visit in result.visits { leaves_out(visit, Set.of(skips)) }
  }

  started = Clock.now()
  start = io.real_path(folder)
  steps = way_down(start)
  var visits = passing_visits(steps, span_since(started))
  walk(edit visits, steps[steps.size - 1], Set.of(skips))
  was_told_to_skip = not skips.is_empty()
  Survey { by: surveyor(name), started, mount: steps[0].path, start, visits, was_told_to_skip }
}

fn surveyor(name: Str) -> Surveyor {
  :ok(host) = Process.host_name() else fail error.other("can't find this machine's name")
  :ok(others) = Process.groups() else fail error.other("can't find your groups")
  var groups = (others + [Process.group()]).sorted()
  groups.dedup()
  Surveyor { name, host, user: Process.user(), groups }
}

// A folder on the way from the top of the file system to the starting folder.
data Step { path: Text, name: Text, metadata: Metadata }

// Paths come from the real path of the folder that the user named and from listings below it, and
// from no file's contents.
fn location(path: Str) -> Path { system.any_path(path) }

// Returns the folders that lead to `start`, and then `start`. They let two surveys meet even if
// nobody may list the folder that's above both.
fn way_down(start: Str) -> List<Step> {
  var steps: List<Step> = [step_at("/", "")]
  for name in start.split('/') {
    if name.is_empty() { continue }
    above = steps[steps.size - 1]
    step = step_at(survey.join_path(above.path, name), name)
    if step.metadata.device != above.metadata.device { steps.clear() }
    steps.push(step)
  }

  steps
}

fn step_at(path: Str, name: Str) -> Step {
  place = location(path)
  metadata = file_details.metadata(place, false) else fail io.error(place, :missing)
  if metadata.kind is not :folder { fail io.error(place, :not_folder) }
  Step { path, name, metadata }
}

fn passing_visits(steps: [Step], span: Span) -> List<Visit> {
  List.filled_by(steps.size - 1, at => {
    next = steps[at + 1]
    entry = Entry { kind: :folder, details: details_of(next.metadata), visit: at + 1 }
    created = birth_time_at(steps[at].path, steps[at].metadata)
    details = details_of(steps[at].metadata)
    Visit { span, outcome: :passed, details, created, entries: Map.of_pairs([(next.name, entry)]) }
  })
}

// An open folder, the position of its visit, and the subfolders that are still to be visited.
type Level { folder: io.Folder, path: Text, visit: Size, waiting: List<(Text, Details)> }

spec fn may_go_on(levels: [Level], skips: Set<Text>) -> Bool {
  every level in levels {
    every next in level.waiting { not skips.has(next.0) }
  }
}

fn walk(edit visits: List<Visit>, start: Step, skips: Set<Text>) {
  proved require every visit in visits { leaves_out(visit, skips) }
  claim every visit in visits { leaves_out(visit, skips) }

  // No folder below the start is opened if its name is skipped.
  claim before io.Folder.subfolder(_, name) { not skips.has(name) }

  var levels = List<Level>()
  enter(edit visits, edit levels, start.path, start.name, details_of(start.metadata), skips)
  while edit levels.last() is some(level) {
    invariant may_go_on(levels, skips)

    (name, details) = level.waiting.pop() else {
      _ = levels.pop()
      continue
    }

    visits[level.visit].entries[name].visit = visits.size
    path = survey.join_path(level.path, name)
    enter(edit visits, edit levels, path, name, details, skips)
  }
}

// Adds one visit, whether or not the folder opens. It's `name` in the last of the levels, or else
// it's the start. `listed` is what was found there earlier.
fn enter(
  edit visits: List<Visit>,
  edit levels: List<Level>,
  path: Str,
  name: Str,
  listed: Details,
  skips: Set<Text>,
) {
  began = Clock.now()
  {
    folder = open(levels, path, name)
    visit = read_until_settled(folder, skips)
    var waiting = List<(Text, Details)>()
    for inner, entry in visit.entries {
      invariant every next in waiting { not skips.has(next.0) }

      if entry.kind is :folder and entry.details is some(details) { waiting.push((inner, details)) }
    }

    waiting.reverse()
    levels.push(Level { folder, path, visit: visits.size, waiting })
    visits.push(visit)
  } catch e {
    var details = listed, created: Int? = none

    // The visit has already gone wrong, and that's the reason to record.
    found = look_up(levels, path, name) catch _ { none }
    if found is some(metadata) and metadata.kind is :folder {
      (details, created) = (details_of(metadata), birth_time_at(path, metadata))
    }

    span = span_since(began)
    visits.push(
      if e.reason is :denied {
        Visit { span, outcome: :refused, details, created }
      } else {
        Visit { span, outcome: :failed, problem: "{e.reason}", details, created }
      }
    )
  }
}

fn open(levels: [Level], path: Str, name: Str) -> io.Folder {
  above = levels.last() else return io.Folder.open_to_read(location(path))
  above.folder.subfolder(name)
}

fn look_up(levels: [Level], path: Str, name: Str) -> Metadata? {
  above = levels.last() else return file_details.metadata(location(path), false)
  file_details.metadata_in(above.folder, name)
}

fn read_until_settled(folder: io.Folder, skips: Set<Text>) -> Visit {
  for _ in 1..max_readings {
    visit = read_once(folder, skips)
    if visit.outcome is not :unsettled { return visit }
  }

  read_once(folder, skips)
}

fn read_once(folder: io.Folder, skips: Set<Text>) -> Visit {
  claim if succeeds {
    every name, _ in result.entries { not skips.has(name) }
  }

  // The system is asked nothing about a skipped entry.
  claim before file_details.metadata_in(_, name) { not skips.has(name) }

  began = Clock.now()
  before = file_details.metadata_of(folder)
  var entries = Map<Text, Entry>(), is_refused = false, problem: Text? = none
  var skipped: List<Text>? = none
  for (name, listed_kind) in names_in(folder) {
    if skips.has(name) {
      skipped = (skipped else []) + [name]
      continue
    }

    metadata = file_details.metadata_in(folder, name) catch e {
      if e.reason is :denied { is_refused = true } else { problem = "{e.reason}" }
      entries[name] = Entry { kind: kind_of(listed_kind) }
      continue
    }

    // A name that was listed has been seen, even if it can no longer be looked up.
    entries[name] = if metadata is some(found) {
      Entry { kind: kind_of(found.kind), details: details_of(found) }
    } else {
      Entry { kind: kind_of(listed_kind) }
    }
  }

  after = file_details.metadata_of(folder)
  has_changed = after.changed != before.changed or after.modified != before.modified
  outcome = outcome_of(has_failed: problem is not none, has_changed, is_refused)
  created = birth_time(folder.handle)
  Visit {
    span: span_since(began),
    outcome,
    problem,
    details: details_of(after),
    created,
    entries,
    skipped,
  }
}

table outcome_of(has_failed: Bool, has_changed: Bool, is_refused: Bool) -> Outcome {
  true  | _     | _     => :failed
  false | true  | _     => :unsettled
  false | false | true  => :names_only
  false | false | false => :listed
}

// The other ways to list a folder need the right to enter it. This needs only the right to read it.
fn names_in(folder: io.Folder) -> List<(Text, FileKind)> {
  var found = List<(Text, FileKind)>()
  loop {
    batch = match FileInfo.read_names(folder.handle, start: found.is_empty()) {
      :ok(entries) => entries
      :failed(reason) => fail folder.error("", reason)
    }

    if batch.is_empty() { break }
    for entry in batch { found.push((entry.text(), entry.kind)) }
  }

  found.sort_by(named => named.0[..])
  found
}

// This needs no right to the folder itself. It asks for the parent of a name in it, which needn't
// exist, and gets a handle that can't list it. By now the path may lead to another folder.
fn birth_time_at(path: Str, expected: Metadata) -> Int? {
  :ok(handle) =
    FileInfo.open_parent(location(survey.join_path(path, "any")), :read) else return none
  :ok(found) = FileInfo.stat_of(handle) else return none
  if found.is_same_file(expected) { birth_time(handle) } else { none }
}

fn birth_time(handle: OpenFile) -> Int? {
  :ok(identity) = FileInfo.id_of(handle) else return none

  // Some file systems give 0 when they don't keep one.
  if identity.created == 0 { none } else { identity.created }
}

// The clock may have been set back meanwhile.
fn span_since(began: Moment) -> Span {
  now = Clock.now()
  Span { began: min(began, now), ended: max(began, now) }
}

fn details_of(metadata: Metadata) -> Details {
  Details {
    size: metadata.size,
    inode: metadata.inode,
    links: metadata.links,
    modified: metadata.modified,
    changed: metadata.changed,
    permissions: Permissions { owner: metadata.user, group: metadata.group, mode: metadata.mode },
  }
}

table kind_of(kind: FileKind) -> Kind {
  :file    => :file
  :folder  => :folder
  :link    => :link
  :pipe or :socket or :char_device or :block_device => :special
  :unknown => :unknown
}
