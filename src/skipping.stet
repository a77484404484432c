// Says who still skips each folder. A survey that's sent there would record the names that they
// chose to leave out.
part proofs/skipping

import ./atlas { Atlas, Folder }
import ./evidence { Look, is_skip }
import ./picture { Picture, Row, Source, source_of }
import ./survey

// These restate what rule 6 of NOTES.md says about skips, without the code's helpers.
spec fn looks_at(picture: Picture, row: Int) -> [Look] {
  folder = picture.rows.get(row)?.folder else return []
  picture.atlas.folders.get(folder)?.looks else []
}

// When the look's survey began, if it's this person's.
spec fn begun_by(picture: Picture, look: Look, who: Str) -> Moment? {
  origin = try picture.atlas.origins.get(look.survey)
  if origin.by.name == who { origin.started } else { none }
}

// They skipped its name in the folder that it's in, and no later survey of theirs has tried it.
spec fn is_left_out(picture: Picture, who: Str, at: Int) -> Bool {
  row = picture.rows.get(at) else return false
  (some(parent), some(finding)) = (row.parent, row.finding) else return false
  row.folder is not none and any skip in looks_at(picture, parent) {
    is_skip(skip, finding.name)
      and begun_by(picture, skip, who) is some(skipped)
      and every look in looks_at(picture, at) {
        look.visit.outcome is :passed or (begun_by(picture, look, who) else skipped) <= skipped
      }
  }
}

// That's so of this row, or of one above it.
pub spec fn skips(picture: Picture, who: Str, at: Int) -> Bool {
  decreases at

  row = picture.rows.get(at) else return false
  (some(parent), some(_)) = (row.parent, row.folder) else return false
  is_left_out(picture, who, at) or parent < at and skips(picture, who, parent)
}

// For each row that anyone skips, or that's inside one, the names of those people.
pub type Skippers { names: Map<Size, Set<Text>> }

pub fn Skippers.has(self, row: Size, who: Str) -> Bool {
  @names.get(row) is some(names) and names.has(who)
}

pub fn Skippers.at(self, row: Size) -> List<Text> {
  @names.get(row).map(names => names.keys().sorted()) else []
}

pub spec fn are_all_known(picture: Picture, skippers: Skippers) -> Bool {
  every at: Size {
    every who: Text {
      if skips(picture, who, at) { skippers.names.get(at) is some(names) and names.has(who) }
    }
  }
}

// The looks that skipped each path. A skip records just a name, so it goes by the path, and still
// counts if the folder or one above it is replaced, as by a copy.
fn skips_by_path(picture: Picture) -> Map<Text, List<Source>> {
  claim every at in 0..picture.rows.size {
    are_filed(result, picture.rows[at].path, looks_at(picture, at))
  }

  var found = Map<Text, List<Source>>()
  for at, row in picture.rows {
    invariant every done in 0..at {
      are_filed(found, picture.rows[done].path, looks_at(picture, done))
    }

    looks = picture.atlas.folders[row.folder else continue].looks
    for count, look in looks {
      invariant every done in 0..at {
        are_filed(found, picture.rows[done].path, looks_at(picture, done))
      }

      invariant are_filed(found, row.path, looks[..count])

      names = look.visit.skipped else continue
      for filed, name in names {
        invariant every done in 0..at {
          are_filed(found, picture.rows[done].path, looks_at(picture, done))
        }

        invariant are_filed(found, row.path, looks[..count])
        invariant every done in names[..filed] { is_filed(found, row.path, look, done) }

        found.get_or_insert(survey.join_path(row.path, name), []).push(source_of(look))
      }
    }
  }

  found
}

// Whether the folder had already moved from this row's path, so that something else was skipped.
fn had_left(row: Row, folder: Folder, skip: Source) -> Bool {
  row.folder_elsewhere() is not none
    and (row.missed() is some(missed) and missed.span.is_before(skip.span)
      or folder.looks.any(look => look.survey == skip.survey))
}

// Passing through a folder, on the way down to a start, isn't a try.
fn was_tried_since(atlas: Atlas, folder: Folder, skip: Source) -> Bool {
  skipper = atlas.origins[skip.survey]
  folder.looks.any(look => {
    origin = atlas.origins[look.survey]
    origin.by.name == skipper.by.name
      and origin.started > skipper.started
      and look.visit.outcome is not :passed
  })
}

// Who skips each folder itself, by its number. That follows it to wherever it has moved.
fn skippers_by_folder(picture: Picture) -> Map<Size, Set<Text>> {
  claim are_noted(picture, result, picture.rows.size)

  by_path = skips_by_path(picture)
  var found = Map<Size, Set<Text>>()
  for at, row in picture.rows {
    invariant are_noted(picture, found, at)

    number = row.which_folder() else continue
    folder = picture.atlas.folders[number]
    sources = by_path.get(row.path) else continue
    for count, skip in sources {
      invariant are_noted(picture, found, at)
      invariant every done in sources[..count] {
        had_left(row, folder, done)
          or was_tried_since(picture.atlas, folder, done)
          or found.get(number) is some(names) and names.has(picture.name_of(done))
      }

      if had_left(row, folder, skip) or was_tried_since(picture.atlas, folder, skip) { continue }
      found.get_or_insert(number, Set()).add(picture.name_of(skip))
    }
  }

  found
}

pub fn find(picture: Picture) -> Skippers {
  claim are_all_known(picture, result)

  by_folder = skippers_by_folder(picture)
  var names = Map<Size, Set<Text>>()
  for at, row in picture.rows {
    invariant every done in 0..at {
      every who: Text {
        if skips(picture, who, done) { names.get(done) is some(known) and known.has(who) }
      }
    }

    var here = copy (by_folder.get(row.folder else continue) else Set())
    if row.parent is some(parent) and names.get(parent) is some(above) { here.add_all(above) }
    if not here.is_empty() { names[at] = here }
  }

  Skippers { names }
}
