// Lays the findings out as one inventory, in which each folder is where it was last seen.
import ./atlas { Atlas, Finding, Folder }
import ./evidence { Look }
import ./survey { Details, Kind, Span, Survey }

pub data Source { survey: Size, span: Span }

// A row with no parent is the top of a piece: a part of the tree that nothing connects to the rest.
pub data Row {
  path: Text,
  parent: Size?,
  kind: Kind,
  details: Details?,
  seen: Source,
  gone: Source? = none,    // what shows that it, or a folder above it, is no longer there
  folder: Size? = none,    // the folder that it is, whose entries follow
  moved_to: Size? = none,  // the folder that it is, if that has since been seen somewhere else
}

pub fn Row.is_present(self) -> Bool { @gone is none and @moved_to is none }

// The rows are in the order of a walk. `row_of` has each folder's row.
pub data Picture { atlas: Atlas, rows: List<Row>, row_of: Map<Size, Size> }

pub fn source_of(look: Look) -> Source { Source { survey: look.survey, span: look.visit.span } }

// A finding: the folder that it's in, and its position among that folder's findings.
data Slot { parent: Size, at: Size }

// Gives each folder the slot where it was last seen. Sightings from different times can put two
// folders inside each other, and then the older one has to be out of date.
fn homes_of(atlas: Atlas, findings: [List<Finding>]) -> List<Slot?> {
  var sightings = List<(Moment, Size, Slot)>()
  for parent, found in findings {
    for at, finding in found {
      seen = atlas.folders[parent].looks[finding.source].visit.span.ended
      if finding.folder is some(folder) { sightings.push((seen, folder, Slot { parent, at })) }
    }
  }

  sightings.sort_by(sighting => sighting.0)
  var homes = List<Slot?>.filled(findings.size, none)
  for (_, folder, slot) in reverse sightings {
    if homes[folder] is none and not is_within(homes, slot.parent, folder) { homes[folder] = slot }
  }

  homes
}

fn is_within(homes: [Slot?], inner: Size, outer: Size) -> Bool {
  var folder = inner
  while folder != outer { folder = (homes[folder] else return false).parent }
  true
}

// Someone who was at a folder after it went missing, or as it did, has found it, even if we can't
// tell where. A look that failed before it read a name may have failed because the folder had gone.
fn outlived(folder: Folder, gone: Source) -> Bool {
  folder.looks.any(look => {
    was_there = look.visit.outcome is not :failed or not look.visit.entries.is_empty()
    was_there and not look.visit.span.is_before(gone.span)
  })
}

// `tops` has the folders that begin a piece, and grows as the rows are laid out.
type Layout {
  atlas: read Atlas,
  findings: List<List<Finding>>,
  homes: List<Slot?>,
  tops: List<Size>,
  labels: Set<Text> = Set(),
  rows: List<Row> = [],
}

// Skips the folders that everybody only passed through, on one way down.
fn Layout.trimmed(self, top: Size) -> Size {
  var folder = top
  while @atlas.folders[folder].looks.all(look => look.visit.outcome is :passed) {
    [only] = @findings[folder] else break
    inner = only.folder else break
    if @homes[inner] != (Slot { parent: folder, at: 0 }) { break }
    folder = inner
  }

  folder
}

// A piece is called by the name of its top folder, with a number if that's taken.
fn Layout.new_label(edit self, path: Str) -> Text {
  last = path.cut_last('/').1 else path
  name = if last.is_empty() { "/" } else { last }
  var label = Text(name), copies = 1
  while @labels.has(label) {
    copies += 1
    label = "{name} ({copies})"
  }

  @labels.add(label)
  label
}

fn Layout.add_piece(edit self, top: Size) {
  folder = @trimmed(top)
  look = @atlas.folders[folder].latest()
  path = @new_label(@atlas.path_of(look))
  (details, seen) = (look.visit.details, source_of(look))
  var waiting = List<Row>()
  waiting.push(Row { path, parent: none, kind: :folder, details, seen, folder })
  while waiting.pop() is some(row) {
    if row.folder is some(parent) {
      for at in reverse 0..@findings[parent].size {
        waiting.push(@row_for(Slot { parent, at }, row, @rows.size))
      }
    }

    @rows.push(row)
  }
}

fn Layout.row_for(edit self, slot: Slot, above: Row, parent: Size) -> Row {
  finding = @findings[slot.parent][slot.at]
  looks = @atlas.folders[slot.parent].looks
  entry = looks[finding.source].visit.entries[finding.name]
  var row = Row {
    path: survey.join_path(above.path, finding.name),
    parent,
    kind: entry.kind,
    details: entry.details,
    seen: source_of(looks[finding.source]),
    gone: finding.gone_by.map(at => source_of(looks[at])) else above.gone,
  }

  folder = finding.folder else return row
  if @homes[folder] != slot {
    row.moved_to = folder
  } else if row.gone is some(gone) and outlived(@atlas.folders[folder], gone) {
    row.moved_to = folder
    @tops.push(folder)
  } else {
    row.folder = folder
  }

  row
}

fn lay_out(atlas: Atlas) -> List<Row> {
  findings = List.filled_by(atlas.folders.size, number => atlas.findings(number))
  homes = homes_of(atlas, findings)
  var tops = List<Size>()
  for folder, home in homes {
    if home is none { tops.push(folder) }
  }

  var layout = Layout { atlas, findings, homes, tops }, done = 0
  while done < layout.tops.size {
    layout.add_piece(layout.tops[done])
    done += 1
  }

  layout.rows
}

pub fn Picture.of(take surveys: List<Survey>) -> Picture {
  atlas = Atlas.of(surveys)
  rows = lay_out(atlas)
  var row_of = Map<Size, Size>()
  for at, row in rows {
    if row.folder is some(folder) { row_of[folder] = at }
  }

  Picture { atlas, rows, row_of }
}

// The path of a folder, unless it's above the top of its piece.
pub fn Picture.path_of(self, folder: Size) -> Str? { @rows[try @row_of.get(folder)].path }

pub fn Picture.name_of(self, source: Source) -> Str { @atlas.origins[source.survey].by.name }
