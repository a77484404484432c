// What one volunteer saw in one run. These types are also the saved format.
import json { Json }
import system { FileTime }

pub table Kind | word: Str {
  file         | "file"
  folder       | "folder"
  link         | "link"
  special      | "special"
  unknown      | "unknown"
}

pub fn are_different_kinds(a: Kind, b: Kind) -> Bool {
  a != b and a is not :unknown and b is not :unknown
}

pub type Mode = Int where 0 <= it <= 0o7777
pub type ByteCount = Int where it >= 0

pub data Permissions { owner: Int, group: Int, mode: Mode }

// What the system says about an entry, to someone who may enter its folder.
pub data Details {
  size: ByteCount,
  inode: Int,
  links: Int,
  modified: FileTime,
  changed: FileTime,
  permissions: Permissions,
}

// Some mounts give file times in whole seconds.
pub fn is_exact(time: FileTime) -> Bool { time.subsecond_nanos != 0 }

// Others give them in steps of 100 ns, so a time has to go through this before it's used as a key.
pub fn to_micros(time: FileTime) -> FileTime {
  FileTime { ..time, subsecond_nanos: time.subsecond_nanos / 1000 * 1000 }
}

// Returns -1, 0 or 1, comparing no more finely than both mounts can be relied on to report.
pub fn compare_times(a: FileTime, b: FileTime) -> Int {
  if a.seconds != b.seconds {
    return if a.seconds < b.seconds { -1 } else { 1 }
  }

  if not is_exact(a) or not is_exact(b) { return 0 }
  (a.subsecond_nanos / 1000 - b.subsecond_nanos / 1000).sign()
}

// Whether the size or the modification time differs. That takes both sets of details.
pub fn is_edited(before: Details?, after: Details?) -> Bool {
  (some(one), some(other)) = (before, after) else return false
  one.size != other.size or compare_times(one.modified, other.modified) != 0
}

// Whether the change times show no change. There may still have been one, if they agree only to the
// whole second, and the details may be of two things that changed together.
pub fn change_times_agree(a: Details, b: Details) -> Bool {
  compare_times(a.changed, b.changed) == 0
}

// This asks more than `change_times_agree`: that the details are of one inode, and that both times
// are fine enough to rule out a change.
pub fn is_surely_unchanged(before: Details, after: Details) -> Bool {
  before.inode == after.inode
    and is_exact(before.changed)
    and is_exact(after.changed)
    and change_times_agree(before, after)
}

// `visit` is the position, in the survey, of the visit to this entry if it's a folder.
pub data Entry { kind: Kind, details: Details? = none, visit: Size? = none }

// How a visit ended. Only a complete one can show that a name isn't in the folder.
// - names_only: the names could be read, and their details were refused.
// - unsettled: the folder kept changing while it was read, so a name may have been missed.
// - passed: the folder is above the starting one. Only the name that leads there is recorded.
pub table Outcome | is_complete: Bool | is_refusal: Bool {
  listed          | true              | false
  names_only      | true              | true
  unsettled       | false             | false
  passed          | false             | false
  refused         | false             | true
  failed          | false             | false
}

// All that a visit records was seen at some time from `began` to `ended`.
pub data Span { began: Moment, ended: Moment } where began <= ended

// Spans that touch or overlap have no order.
pub fn Span.is_before(self, other: Span) -> Bool { @ended < other.began }

pub data Visit {
  span: Span,
  outcome: Outcome,
  problem: Text? = none,  // the system's reason, if the visit failed
  details: Details,
  created: Int? = none,  // the folder's birth time in nanoseconds, if the system gave one
  entries: Map<Text, Entry> = Map(),
  skipped: List<Text>? = none,  // any names that were there too, and were left out by request
}

pub fn Visit.has_skipped(self, name: Str) -> Bool { @skipped is some(names) and names.has(name) }

pub fn Visit.birth(self) -> FileTime? { to_micros(FileTime.from_nanos(try @created)) }

// If the folder wasn't opened, its details may be from the earlier listing of its parent. They are
// if it couldn't be looked up again, and in surveys that older versions saved.
pub fn Visit.got_in(self) -> Bool {
  @outcome is not :refused | :failed or not @entries.is_empty()
}

// A visit that failed before it read a name may have failed because the folder had gone.
pub fn Visit.found_folder(self) -> Bool { @got_in() or @outcome is :refused }

pub data Surveyor { name: Text, host: Text, user: Int, groups: List<Int> }

// The first visit is to `mount`, the top of the file system that holds `start`.
pub data Survey {
  by: Surveyor,
  started: Moment,
  mount: Text,
  start: Text,
  visits: List<Visit>,
  was_told_to_skip: Bool = false,  // even if it found nothing to skip
}

pub Survey is Json {
  is_saved = true
  omits_defaults = true
}

// The visits have to form a tree, in which each comes after the one to its parent.
pub fn Survey.is_well_formed(self) -> Bool {
  var reached = Set<Size>()
  for at, visit in @visits {
    if visit.outcome is :refused and not visit.entries.is_empty() { return false }
    for name, entry in visit.entries {
      if not is_name(name) { return false }
      is_visited = entry.kind is :folder and entry.details is not none
      if is_visited != (entry.visit is not none) { return false }
      child = entry.visit else continue
      if not at < child < @visits.size or reached.has(child) { return false }
      reached.add(child)
    }
  }

  reached.size == @visits.size - 1
}

pub fn is_name(name: Str) -> Bool { name is not "" | "." | ".." and not name.has('/') }

pub spec fn is_joined(path: [u8], folder: [u8], name: [u8]) -> Bool {
  path == if folder.last() == '/' { folder + name } else { folder + ['/'] + name }
}

pub fn join_path(folder: Str, name: Str) -> Text {
  claim is_joined(result, folder, name)

  if folder.ends_with("/") { "{folder}{name}" } else { "{folder}/{name}" }
}

// Such as "3 folders listed, 1 refused".
pub fn Survey.summary(self) -> Text {
  listed = @visits.count(visit => visit.outcome is :listed)
  refused = @visits.count(visit => visit.outcome.is_refusal)
  unfinished = @visits.count(visit => visit.outcome is :unsettled | :failed)
  var counts = "{listed.with_noun("folder", "folders")} listed, {refused.with_commas()} refused"
  if unfinished > 0 { counts.add(", {unfinished.with_commas()} unfinished") }
  skipped = @visits.sum(visit => visit.skipped?.size else 0)
  if @was_told_to_skip { counts.add(", {skipped.with_commas()} skipped") }
  counts
}

// How many visits only passed down to the start. They come first.
pub fn Survey.depth(self) -> Size {
  @visits.find_where(visit => visit.outcome is not :passed) else @visits.size
}

// For each visit, the latest change time of its folder and those above it.
pub fn Survey.last_changes(self) -> List<FileTime> {
  var times = @visits.map(visit => visit.details.changed)
  for at, visit in @visits {
    for _, entry in visit.entries {
      if entry.visit is some(child) { times[child] = max(times[child], times[at]) }
    }
  }

  times
}

// The path of each visit, on the surveyor's machine.
pub fn Survey.paths(self) -> List<Text> {
  var paths = List.filled(@visits.size, @mount)
  for at, visit in @visits {
    for name, entry in visit.entries {
      if entry.visit is some(child) { paths[child] = join_path(paths[at], name) }
    }
  }

  paths
}
