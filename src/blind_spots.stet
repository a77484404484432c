// Finds the folders whose present contents nobody can vouch for.
import ./atlas { Folder }
import ./picture { Picture, Row, Source, source_of }
import ./survey

// The last two hold the latest full listing.
pub type Reason = never_listed | names_only | changed(Source) | too_old(Source)

pub data BlindSpot { row: Size, folder: Size, reason: Reason }

pub spec fn are_in_order(spots: [BlindSpot]) -> Bool {
  every later in 0..spots.size {
    every earlier in 0..later { spots[earlier].row < spots[later].row }
  }
}

spec fn is_unlisted(picture: Picture, row: Row) -> Bool {
  number = row.folder else return false
  row.fate is :present
    and row.kept is none
    and number < picture.atlas.folders.size
    and every look in picture.atlas.folders[number].looks { look.visit.outcome is not :listed }
}

// A listing that began before `oldest` is too old.
pub fn find(picture: Picture, oldest: Moment?) -> List<BlindSpot> {
  claim are_in_order(result)

  // Nobody is sent to a folder that's missing, even if it's kept.
  claim every spot in result {
    spot.row < picture.rows.size and picture.rows[spot.row].kept is none
  }

  // Any other that's there, and that nobody has listed in full, is always one.
  claim every at in 0..picture.rows.size {
    if is_unlisted(picture, picture.rows[at]) {
      any spot in result { spot.row == at }
    }
  }

  var spots = List<BlindSpot>()
  for at, row in picture.rows {
    invariant are_in_order(spots) and every spot in spots { spot.row < at }

    if not row.is_present() or row.kept is not none { continue }
    folder = row.folder else continue
    reason = reason_for(picture.atlas.folders[folder], oldest) else continue
    spots.push(BlindSpot { row: at, folder, reason })
  }

  spots
}

fn reason_for(folder: Folder, oldest: Moment?) -> Reason? {
  // A folder that nobody has listed in full is never passed off as known.
  claim if result is none { folder.looks.any(look => look.visit.outcome is :listed) }

  listing = folder.looks.last_where(look => look.visit.outcome is :listed) else {
    has_names = folder.looks.any(look => look.visit.outcome is :names_only)
    return if has_names { :names_only } else { :never_listed }
  }

  // Even someone who's refused can see when a folder's entries last changed.
  latest = folder.latest().visit.details.modified
  if survey.compare_times(listing.visit.details.modified, latest) != 0 {
    return :changed(source_of(listing))
  }

  if listing.visit.span.began < try oldest { :too_old(source_of(listing)) } else { none }
}
