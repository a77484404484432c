// What every row of a picture is proved to meet. This restates rules 1, 2, 5 and 8 of NOTES.md in
// terms of the looks, without the code's helpers.
part of picture

spec fn is_source(source: Source, look: Look) -> Bool {
  source.survey == look.survey and source.span == look.visit.span
}

spec fn is_kept_fairly(atlas: Atlas, folder: Size, kept: Guess?) -> Bool {
  if kept is some(guess) { is_plausible(atlas, folder, guess) }
}

// A piece's top is credited to a look at it, and is never gone or moved.
spec fn is_top(atlas: Atlas, row: Row) -> Bool {
  folder = row.folder else return false
  row.gone is none
    and row.moved_to is none
    and row.may_be is none
    and is_kept_fairly(atlas, folder, row.kept)
    and folder < atlas.folders.size
    and any look in atlas.folders[folder].looks { is_source(row.seen, look) }
}

// Someone got an answer from the folder, and not before this look.
spec fn was_visited_since(folder: Folder, gone: Source) -> Bool {
  any look in folder.looks {
    look.visit.span.ended >= gone.span.began
      and (look.visit.outcome is not :failed or look.visit.entries.size > 0)
  }
}

// A look that didn't end before `since` found the folder, and not under this name in this parent.
spec fn was_found_elsewhere(
  atlas: Atlas,
  folder: Size,
  parent: Size,
  name: Str,
  since: Moment,
) -> Bool {
  any other in 0..atlas.folders.size {
    any look in atlas.folders[other].looks {
      look.visit.span.ended >= since and any other_name: Text {
        (other != parent or other_name != name) and has_found(atlas, look, other_name, folder)
      }
    }
  }
}

spec fn was_found_in(atlas: Atlas, outer: Size, inner: Size) -> Bool {
  outer < atlas.folders.size and any look in atlas.folders[outer].looks {
    any name: Text { has_found(atlas, look, name, inner) }
  }
}

spec data Depth { levels: Int }

spec fn was_found_below(atlas: Atlas, outer: Size, inner: Size, levels: Int) -> Bool {
  if levels <= 0 { return outer == inner }
  any between: Size {
    was_found_in(atlas, outer, between) and was_found_below(atlas, between, inner, levels - 1)
  }
}

spec fn has_enclosed(atlas: Atlas, outer: Size, inner: Size) -> Bool {
  any depth: Depth { was_found_below(atlas, outer, inner, depth.levels) }
}

// A folder is marked as moved only if it was found elsewhere no earlier, or was visited after it
// went missing, or would otherwise be inside itself, or may have been renamed. One that was visited
// then never goes with its name.
spec fn is_placed(atlas: Atlas, parent: Size, finding: Finding, row: Row) -> Bool {
  folder =
    finding.folder else return row.folder is none and row.moved_to is none and row.may_be is none
  is_still_there = (row.gone else row.kept?.missed) is some(gone)
    and folder < atlas.folders.size
    and was_visited_since(atlas.folders[folder], gone)
  if row.may_be is some(other) {
    missed = row.gone else return false
    return row.moved_to == folder
      and row.folder is none
      and not is_still_there
      and is_plausible(atlas, folder, Guess { missed, folder: other })
  }

  if row.moved_to is none { return row.folder == folder and not is_still_there }
  row.moved_to == folder
    and row.folder is none
    and (is_still_there
      or was_found_elsewhere(atlas, folder, parent, finding.name, row.seen.span.began)
      or has_enclosed(atlas, folder, parent))
}

// The row is just what its source saw under its name. It's gone by a look at its own folder that
// shows that, or else exactly when that folder is.
spec fn is_entry(atlas: Atlas, above: Row, row: Row) -> Bool {
  (some(number), some(finding)) = (above.folder, row.finding) else return false
  if number >= atlas.folders.size { return false }
  looks = atlas.folders[number].looks
  if not is_borne_out(atlas, looks, finding) { return false }
  entry = looks[finding.source].visit.entries.get(finding.name) else return false
  is_source(row.seen, looks[finding.source])
    and survey.is_joined(row.path, above.path, finding.name)
    and row.kind == entry.kind
    and row.details == entry.details
    and row.kept == above.kept
    and is_placed(atlas, number, finding, row)
    and if finding.gone_by is some(at) {
      row.gone is some(gone) and is_source(gone, looks[at])
    } else {
      row.gone == above.gone
    }
}

// Whether this row may come after the first `count` of the others.
spec fn is_justified(atlas: Atlas, rows: [Row], count: Int, row: Row) -> Bool {
  parent = row.parent else return is_top(atlas, row)
  parent < count <= rows.size and is_entry(atlas, rows[parent], row)
}

// A row under this one has the name, and isn't gone on its own account unless a complete listing
// shows that.
spec fn has_row_for(rows: [Row], parent: Int, looks: [Look], name: Str) -> Bool {
  any row in rows {
    row.parent == parent and row.finding is some(finding) and stands_for(finding, looks, name)
  }
}

// Nothing that anyone saw in this row's folder is left out.
spec fn is_complete(atlas: Atlas, rows: [Row], at: Int) -> Bool {
  number = rows.get(at)?.folder else return true
  number < atlas.folders.size and every look in atlas.folders[number].looks {
    every name, _ in look.visit.entries { has_row_for(rows, at, atlas.folders[number].looks, name) }
  }
}
