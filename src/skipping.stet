// Says who still skips each folder. A survey that's sent there would record the names that they
// chose to leave out.
import ./evidence { Look, is_skip }
import ./picture { Picture, Row }

spec fn looks_at(picture: Picture, row: Int) -> [Look] {
  folder = picture.rows.get(row)?.folder else return []
  picture.atlas.folders.get(folder)?.looks else []
}

// When the look's survey began, if it's this person's.
spec fn begun_by(picture: Picture, look: Look, who: Str) -> Moment? {
  origin = try picture.atlas.origins.get(look.survey)
  if origin.by.name == who { origin.started } else { none }
}

// They skipped its name in the folder that it's in, and no later survey of theirs has tried it.
spec fn is_left_out(picture: Picture, who: Str, at: Int) -> Bool {
  row = picture.rows.get(at) else return false
  (some(parent), some(finding)) = (row.parent, row.finding) else return false
  row.folder is not none and any skip in looks_at(picture, parent) {
    is_skip(skip, finding.name)
      and begun_by(picture, skip, who) is some(skipped)
      and every look in looks_at(picture, at) {
        look.visit.outcome is :passed or (begun_by(picture, look, who) else skipped) <= skipped
      }
  }
}

// That's so of this row, or of one above it.
pub spec fn skips(picture: Picture, who: Str, at: Int) -> Bool {
  decreases at

  parent = picture.rows.get(at)?.parent else return false
  is_left_out(picture, who, at) or parent < at and skips(picture, who, parent)
}
