// Finds the folders whose present contents nobody can vouch for.
import ./atlas { Folder }
import ./picture { Picture, Source, source_of }
import ./survey

// The last two hold the latest full listing.
pub type Reason = never_listed | names_only | changed(Source) | too_old(Source)

pub data BlindSpot { row: Size, folder: Size, reason: Reason }

// A listing that began before `oldest` is too old.
pub fn find(picture: Picture, oldest: Moment?) -> List<BlindSpot> {
  var spots = List<BlindSpot>()
  for at, row in picture.rows {
    if not row.is_present() { continue }
    folder = row.folder else continue
    reason = reason_for(picture.atlas.folders[folder], oldest) else continue
    spots.push(BlindSpot { row: at, folder, reason })
  }

  spots
}

fn reason_for(folder: Folder, oldest: Moment?) -> Reason? {
  // A folder that nobody has listed in full is never passed off as known.
  claim if result is none { folder.looks.any(look => look.visit.outcome is :listed) }

  listing = folder.looks.last_where(look => look.visit.outcome is :listed) else {
    has_names = folder.looks.any(look => look.visit.outcome is :names_only)
    return if has_names { :names_only } else { :never_listed }
  }

  // Even someone who's refused can see when a folder's entries last changed.
  latest = folder.latest().visit.details.modified
  if survey.compare_times(listing.visit.details.modified, latest) != 0 {
    return :changed(source_of(listing))
  }

  if listing.visit.span.began < try oldest { :too_old(source_of(listing)) } else { none }
}
