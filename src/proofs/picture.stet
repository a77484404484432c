// What holds between the steps of laying out a picture.
part of picture

// When the folder was seen, if this finding is of that folder.
spec fn span_in(atlas: Atlas, findings: [List<Finding>], id: FindingId, folder: Size) -> Span? {
  if id.parent >= findings.size or id.parent >= atlas.folders.size { return none }
  finding = try findings[id.parent].get(id.at)
  looks = atlas.folders[id.parent].looks
  if finding.folder == folder and finding.source < looks.size {
    looks[finding.source].visit.span
  } else {
    none
  }
}

spec fn are_real(atlas: Atlas, findings: [List<Finding>], sightings: [Sighting]) -> Bool {
  every one in sightings { span_in(atlas, findings, one.id, one.folder) == one.span }
}

spec fn is_among(sightings: [Sighting], parent: Int, at: Int) -> Bool {
  any one in sightings { one.id.parent == parent and one.id.at == at }
}

spec fn cover(sightings: [Sighting], findings: [List<Finding>], parents: Int) -> Bool {
  every parent in 0..min(parents, findings.size) {
    every at in 0..findings[parent].size {
      findings[parent][at].folder is none or is_among(sightings, parent, at)
    }
  }
}

// The folder's home is from a sighting that didn't end before `since`, or else it can't be in
// `parent`.
spec fn is_settled(
  atlas: Atlas,
  findings: [List<Finding>],
  homes: [FindingId?],
  folder: Size,
  parent: Size,
  since: Moment,
) -> Bool {
  has_enclosed(atlas, folder, parent)
    or folder < homes.size
      and homes[folder] is some(home)
      and span_in(atlas, findings, home, folder) is some(span)
      and span.ended >= since
}

spec fn are_latest(atlas: Atlas, findings: [List<Finding>], homes: [FindingId?]) -> Bool {
  every id: FindingId {
    every folder: Size {
      if span_in(atlas, findings, id, folder) is some(span) {
        is_settled(atlas, findings, homes, folder, id.parent, span.began)
      }
    }
  }
}

spec fn are_findings_of(atlas: Atlas, findings: [List<Finding>]) -> Bool {
  findings.size == atlas.folders.size and every number in 0..findings.size {
    are_distinct(findings[number])
      and keeps_names(findings[number], atlas.folders[number].looks)
      and every finding in findings[number] {
        is_borne_out(atlas, atlas.folders[number].looks, finding)
      }
  }
}

spec fn shows(rows: [Row], parent: Int, finding: Finding) -> Bool {
  any row in rows { row.parent == parent and row.finding == finding }
}

// Each finding of the first `count` rows' folders has a row, or one that's waiting.
spec fn are_opened(findings: [List<Finding>], rows: [Row], count: Int, waiting: [Row]) -> Bool {
  every at in 0..min(count, rows.size) {
    if rows[at].folder is some(number) {
      number < findings.size and every finding in findings[number] {
        shows(rows, at, finding) or shows(waiting, at, finding)
      }
    }
  }
}
