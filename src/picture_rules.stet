// What every row of a picture is proved to meet. This restates rules 1, 2, 4 and 5 of NOTES.md in
// terms of the looks, without the code's helpers.
part of picture

spec fn is_source(source: Source, look: Look) -> Bool {
  source.survey == look.survey and source.span == look.visit.span
}

// The look by which a row is no longer in its place, whatever else has become of it.
pub spec fn missed_by(row: Row) -> Source? {
  if row.fate is :gone(missed) { return missed }
  if row.fate is :moved(_, missed) { return missed }
  if row.fate is :may_be_renamed(_, guess) { guess.missed } else { none }
}

spec fn is_kept_fairly(atlas: Atlas, folder: Size, kept: Guess?) -> Bool {
  if kept is some(guess) { is_plausible(atlas, folder, guess) }
}

// A piece's top is credited to a look at it, and is never gone or moved.
spec fn is_top(atlas: Atlas, row: Row) -> Bool {
  folder = row.folder else return false
  row.fate is :present
    and is_kept_fairly(atlas, folder, row.kept)
    and folder < atlas.folders.size
    and any look in atlas.folders[folder].looks { is_source(row.seen, look) }
}

// Someone got an answer from the folder, and not before this look.
spec fn was_visited_since(folder: Folder, gone: Source) -> Bool {
  any look in folder.looks {
    look.visit.span.ended >= gone.span.began
      and (look.visit.outcome is not :failed or look.visit.entries.size > 0)
  }
}

// A look that didn't end before `since` found the folder, and not under this name in this parent.
spec fn was_found_elsewhere(
  atlas: Atlas,
  folder: Size,
  parent: Size,
  name: Str,
  since: Moment,
) -> Bool {
  any other in 0..atlas.folders.size {
    any look in atlas.folders[other].looks {
      look.visit.span.ended >= since and any other_name: Text {
        (other != parent or other_name != name) and has_found(atlas, look, other_name, folder)
      }
    }
  }
}

spec fn was_found_in(atlas: Atlas, outer: Size, inner: Size) -> Bool {
  outer < atlas.folders.size and any look in atlas.folders[outer].looks {
    any name: Text { has_found(atlas, look, name, inner) }
  }
}

spec data Depth { levels: Int }

spec fn was_found_below(atlas: Atlas, outer: Size, inner: Size, levels: Int) -> Bool {
  if levels <= 0 { return outer == inner }
  any between: Size {
    was_found_in(atlas, outer, between) and was_found_below(atlas, between, inner, levels - 1)
  }
}

spec fn has_enclosed(atlas: Atlas, outer: Size, inner: Size) -> Bool {
  any depth: Depth { was_found_below(atlas, outer, inner, depth.levels) }
}

// A folder is marked as moved only if it was found elsewhere no earlier, or was visited after it
// went missing, or would otherwise be inside itself, or may have been renamed. One that was visited
// then never goes with its name.
spec fn is_placed(atlas: Atlas, parent: Size, finding: Finding, row: Row) -> Bool {
  folder = finding.folder else return row.folder is none and row.fate is :present | :gone(_)
  is_still_there = (missed_by(row) else row.kept?.missed) is some(gone)
    and folder < atlas.folders.size
    and was_visited_since(atlas.folders[folder], gone)
  match row.fate {
    :present | :gone(_) => row.folder == folder and not is_still_there
    :moved(moved, _) => moved == folder
      and row.folder is none
      and (is_still_there
        or was_found_elsewhere(atlas, folder, parent, finding.name, row.seen.span.began)
        or has_enclosed(atlas, folder, parent))
    :may_be_renamed(missing, guess) => missing == folder
      and row.folder is none
      and not is_still_there
      and is_plausible(atlas, folder, guess)
  }
}

// A survey started in the folder or passed through it, and not before this look.
spec fn was_started_since(atlas: Atlas, folder: Size, gone: Source) -> Bool {
  folder < atlas.folders.size and any look in atlas.folders[folder].looks {
    look.visit.span.ended >= gone.span.began
      and (look.visit.outcome is not :failed or look.visit.entries.size > 0)
      and atlas.origins.get(look.survey) is some(origin)
      and look.number <= origin.depth
  }
}

// The folder was only come upon after the `first` look missed it. The other is a complete listing
// that began after every visit to it, and that misses it or a folder that it was in.
spec fn is_missed_again(atlas: Atlas, folder: Size, first: Source, again: Source) -> Bool {
  folder < atlas.folders.size
    and was_visited_since(atlas.folders[folder], first)
    and not was_started_since(atlas, folder, first)
    and not was_visited_since(atlas.folders[folder], again)
    and any holder in atlas.folders {
      any listing in holder.looks {
        is_source(again, listing) and any inner: Size {
          has_enclosed(atlas, inner, folder)
            and any name: Text { finds_missing(atlas, listing, holder.looks, name, inner) }
        }
      }
    }
}

// It's missing by a look at its own folder that shows that, or else exactly when that folder is.
spec fn is_first_missed(looks: [Look], finding: Finding, above: Row, gone: Source?) -> Bool {
  at = finding.gone_by else return gone == missed_by(above)
  gone is some(source) and at < looks.size and is_source(source, looks[at])
}

// The row is just what its source saw under its name, and is gone by the look that first or again
// found it missing.
spec fn is_entry(atlas: Atlas, above: Row, row: Row) -> Bool {
  (some(number), some(finding)) = (above.folder, row.finding) else return false
  if number >= atlas.folders.size { return false }
  looks = atlas.folders[number].looks
  if not is_borne_out(atlas, looks, finding) { return false }
  entry = looks[finding.source].visit.entries.get(finding.name) else return false
  is_source(row.seen, looks[finding.source])
    and survey.is_joined(row.path, above.path, finding.name)
    and row.kind == entry.kind
    and row.details == entry.details
    and row.kept == above.kept
    and is_placed(atlas, number, finding, row)
    and (is_first_missed(looks, finding, above, missed_by(row))
      or finding.folder is some(folder) and missed_by(row) is some(again) and any first: Source {
        is_first_missed(looks, finding, above, first)
          and is_missed_again(atlas, folder, first, again)
      })
}

// Whether this row may come after the first `count` of the others.
spec fn is_justified(atlas: Atlas, rows: [Row], count: Int, row: Row) -> Bool {
  parent = row.parent else return is_top(atlas, row)
  parent < count <= rows.size and is_entry(atlas, rows[parent], row)
}

// A row under this one has the name, and isn't gone on its own account unless a complete listing
// shows that.
spec fn has_row_for(rows: [Row], parent: Int, looks: [Look], name: Str) -> Bool {
  any row in rows {
    row.parent == parent and row.finding is some(finding) and stands_for(finding, looks, name)
  }
}

// Nothing that anyone saw in this row's folder is left out.
spec fn is_complete(atlas: Atlas, rows: [Row], at: Int) -> Bool {
  number = rows.get(at)?.folder else return true
  number < atlas.folders.size and every look in atlas.folders[number].looks {
    every name, _ in look.visit.entries { has_row_for(rows, at, atlas.folders[number].looks, name) }
  }
}
