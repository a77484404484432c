// Builds small surveys for the tests.
import system { FileTime }
import ./survey { Details, Entry, Outcome, Permissions, Span, Survey, Surveyor, Visit }

pub fn at(second: Int) -> Moment { Moment.from_seconds(1_800_000_000 + second) }

pub fn details(inode: Int, size: Int = 0, second: Int = 0) -> Details {
  time = FileTime.from_seconds(1_700_000_000 + second, 500_000)
  permissions = Permissions { owner: 1, group: 1, mode: 0o755 }
  Details { size, inode, links: 1, modified: time, changed: time, permissions }
}

pub fn file(inode: Int, size: Int = 10) -> Entry {
  Entry { kind: :file, details: details(inode, size) }
}

// A folder, and what a surveyor made of it.
pub data Folder {
  inode: Int,
  outcome: Outcome = :listed,
  created: Int? = none,
  changed: Int = 0,
  permissions: Permissions = Permissions { owner: 1, group: 1, mode: 0o755 },
  files: List<(Text, Entry)> = [],
  folders: List<(Text, Folder)> = [],
}

// Each surveyor has a machine of their own, and every visit takes one second.
pub fn survey(name: Str, second: Int, top: Folder, mount: Str = "/drive") -> Survey {
  var visits = List<Visit>()
  _ = add_visits(edit visits, top, Span { began: at(second), ended: at(second + 1) })
  by = Surveyor { name, host: "{name}-pc", user: 1000, groups: [100] }
  Survey { by, started: at(second), mount, start: mount, visits }
}

fn add_visits(edit visits: List<Visit>, folder: Folder, span: Span) -> Entry {
  position = visits.size
  own = Details { ..details(folder.inode, second: folder.changed), permissions: folder.permissions }
  entries = Map.of_pairs(folder.files)
  visits.push(Visit {
    span,
    outcome: folder.outcome,
    details: own,
    created: folder.created,
    entries,
  })

  for (name, inner) in folder.folders {
    entry = add_visits(edit visits, inner, span)
    visits[position].entries[name] = entry
  }

  Entry { kind: :folder, details: own, visit: position }
}

// A folder with a birth time, so that its inode number identifies it.
pub fn folder(
  inode: Int,
  take folders: List<(Text, Folder)> = [],
  take files: List<(Text, Entry)> = [],
  outcome: Outcome = :listed,
) -> Folder {
  Folder { inode, created: inode, folders, files, outcome }
}

pub fn refused(inode: Int) -> Folder { Folder { inode, outcome: :refused } }

// Surveys by ann, bo, cy and di, in that order and ten seconds apart.
pub fn in_turn(tops: [Folder]) -> List<Survey> {
  List.filled_by(tops.size, at => survey(["ann", "bo", "cy", "di"][at], 10 * at, tops[at]))
}
