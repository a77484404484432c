// Builds small surveys for the tests.
import system { FileTime }
import ./survey { Details, Entry, Outcome, Permissions, Span, Survey, Surveyor, Visit }

pub fn at(second: Int) -> Moment { Moment.from_seconds(1_800_000_000 + second) }

fn file_time(second: Int) -> FileTime { FileTime.from_seconds(1_700_000_000 + second, 500_123) }

pub fn birth(second: Int) -> Int { file_time(second).to_nanos() else panic("it's in range") }

pub fn details(inode: Int, size: Int = 0, second: Int = 0) -> Details {
  time = file_time(second)
  permissions = Permissions { owner: 1, group: 1, mode: 0o755 }
  Details { size, inode, links: 1, modified: time, changed: time, permissions }
}

pub fn file(inode: Int, size: Int = 10) -> Entry {
  Entry { kind: :file, details: details(inode, size) }
}

// A folder, and what a surveyor made of it.
pub data Folder {
  inode: Int,
  outcome: Outcome = :listed,
  created: Int? = none,  // in seconds, like `changed`
  changed: Int = 0,
  permissions: Permissions = Permissions { owner: 1, group: 1, mode: 0o755 },
  files: List<(Text, Entry)> = [],
  folders: List<(Text, Folder)> = [],
  skipped: List<Text>? = none,
}

// Each surveyor has a machine of their own, and every visit takes one second.
pub fn survey(name: Str, second: Int, top: Folder, mount: Str = "/drive") -> Survey {
  var visits = List<Visit>()
  _ = add_visits(edit visits, top, Span { began: at(second), ended: at(second + 1) })
  by = Surveyor { name, host: "{name}-pc", user: 1000, groups: [100] }
  was_told_to_skip = visits.any(visit => visit.skipped is not none)
  Survey { by, started: at(second), mount, start: mount, visits, was_told_to_skip }
}

fn add_visits(edit visits: List<Visit>, folder: Folder, span: Span) -> Entry {
  position = visits.size
  own = Details { ..details(folder.inode, second: folder.changed), permissions: folder.permissions }
  entries = Map.of_pairs(folder.files)
  visits.push(Visit {
    span,
    outcome: folder.outcome,
    details: own,
    created: folder.created.map(second => birth(second)),
    entries,
    skipped: folder.skipped,
  })

  for (name, inner) in folder.folders {
    entry = add_visits(edit visits, inner, span)
    visits[position].entries[name] = entry
  }

  Entry { kind: :folder, details: own, visit: position }
}

// A folder with a birth time, so that its inode number identifies it.
pub fn folder(
  inode: Int,
  take folders: List<(Text, Folder)> = [],
  take files: List<(Text, Entry)> = [],
  outcome: Outcome = :listed,
) -> Folder {
  Folder { inode, created: inode, folders, files, outcome }
}

pub fn refused(inode: Int) -> Folder { Folder { inode, outcome: :refused } }

// The folder as it is after a change to its entries.
pub fn Folder.changed_at(self, second: Int) -> Folder { Folder { ..self, changed: second } }

// The folder as it's recorded by someone who skips these names, which are all in it.
pub fn Folder.skipping(self, names: [Str]) -> Folder {
  Folder {
    ..self,
    files: @files.filter(((name, _)) => not names.has(name)),
    folders: @folders.filter(((name, _)) => not names.has(name)),
    skipped: names.map(name => Text(name)),
  }
}

// Surveys by ann, bo, cy and di, in that order and ten seconds apart.
pub fn in_turn(tops: [Folder]) -> List<Survey> {
  List.filled_by(tops.size, at => survey(["ann", "bo", "cy", "di"][at], 10 * at, tops[at]))
}

// The same survey through a mount that, like SMB, gives times in steps of 100 ns.
pub fn coarsened(take taken: Survey) -> Survey {
  for edit visit in taken.visits {
    coarsen(edit visit.details)
    visit.created = visit.created.map(nanos => nanos / 100 * 100)
    for _, edit entry in visit.entries {
      if edit entry.details is some(seen) { coarsen(edit seen) }
    }
  }

  taken
}

fn coarsen(edit seen: Details) {
  seen.modified.subsecond_nanos -= seen.modified.subsecond_nanos % 100
  seen.changed.subsecond_nanos -= seen.changed.subsecond_nanos % 100
}

// The same survey through a mount that gives whole seconds, and no birth times.
pub fn in_whole_seconds(take taken: Survey) -> Survey {
  for edit visit in taken.visits {
    drop_fractions(edit visit.details)
    visit.created = none
    for _, edit entry in visit.entries {
      if edit entry.details is some(seen) { drop_fractions(edit seen) }
    }
  }

  taken
}

fn drop_fractions(edit seen: Details) {
  seen.modified.subsecond_nanos = 0
  seen.changed.subsecond_nanos = 0
}
