// Lays the findings out as one inventory, in which each folder is where it was last seen.
part picture_rules, proofs/picture

import ./atlas {
  Atlas, Finding, Folder, are_distinct, finds_missing, has_found, is_borne_out, is_drawn_from,
  keeps_names, stands_for,
}
import ./evidence { Look }
import ./renames { Guess, is_plausible }
import ./survey { Details, Kind, Span, Survey }

pub data Source { survey: Size, span: Span }

// What has become of an entry. `missed` shows that it, or a folder above it, is no longer there.
// Only a folder can have one of the last two fates, and it's then laid out at another row.
pub type Fate =
  | present
  | gone(missed: Source)
  | moved(folder: Size, missed: Source?)        // it has turned up elsewhere, or as a piece
  | may_be_renamed(folder: Size, guess: Guess)  // it's missing, and is kept as a piece

// A row with no parent is the top of a piece: a part of the tree that nothing connects to the rest.
pub data Row {
  path: Text,
  parent: Size?,
  kind: Kind,
  details: Details?,
  seen: Source,
  fate: Fate = :present,
  folder: Size? = none,  // the folder that's laid out here, whose entries follow
  kept: Guess? = none,  // why the piece that it's in is kept, if that's missing
  finding: ProofOnly<Finding?> = proof_only(none),  // what it shows, of its parent's findings
}

pub fn Row.is_present(self) -> Bool { @fate is :present }

// The look that shows that it's no longer here, whether or not it has turned up elsewhere.
pub fn Row.missed(self) -> Source? {
  claim result == missed_by(self)

  match @fate {
    :present => none
    :gone(missed) => missed
    :moved(_, missed) => missed
    :may_be_renamed(_, guess) => guess.missed
  }
}

// The folder that was seen here, if it's laid out at another row.
pub fn Row.folder_elsewhere(self) -> Size? {
  match @fate {
    :present | :gone(_) => none
    :moved(folder, _) | :may_be_renamed(folder, _) => folder
  }
}

// The folder that this row is, wherever that's laid out.
pub fn Row.which_folder(self) -> Size? { @folder else @folder_elsewhere() }

// `folder`, for a row that's sure to have one: a parent, a piece's top or a blind spot.
pub fn Row.folder_number(self) -> Size { @folder else panic("a folder is laid out at this row") }

// The folder that went missing from here and hasn't turned up, and the look that shows that.
pub fn Row.lost_folder(self) -> (Size, Source)? {
  match @fate {
    :present | :moved(_, _) => none
    :gone(missed) => (try @folder, missed)
    :may_be_renamed(folder, guess) => (folder, guess.missed)
  }
}

// Why this row is kept, if it's the top of a kept piece.
pub fn Row.kept_as_top(self) -> Guess? {
  if @parent is none { @kept } else { none }
}

pub fn Row.name(self) -> Str { @path.cut_last('/').1 else @path }

// The rows are in the order of a walk. `row_of` has each folder's row.
pub type Picture {
  pub readonly atlas: Atlas,
  pub readonly rows: List<Row>,
  pub readonly row_of: Map<Size, Size>,
}
  claim every at in 0..@rows.size { is_justified(@atlas, @rows, at, @rows[at]) }
  claim every at in 0..@rows.size { is_complete(@atlas, @rows, at) }

pub fn source_of(look: Look) -> Source { Source { survey: look.survey, span: look.visit.span } }

// Names a finding by the folder that it's in, and its position among that folder's findings.
data FindingId { parent: Size, at: Size }

// A finding that's a folder, and when it was seen there.
data Sighting { folder: Size, id: FindingId, span: Span }

// Returns them in the order in which they ended.
fn sightings_in(atlas: Atlas, findings: [List<Finding>]) -> List<Sighting> {
  claim are_real(atlas, findings, result) and cover(result, findings, findings.size)
  claim every later in 0..result.size {
    every earlier in 0..later { result[earlier].span.ended <= result[later].span.ended }
  }

  var sightings = List<Sighting>()
  for parent, found in findings {
    invariant are_real(atlas, findings, sightings) and cover(sightings, findings, parent)

    for at, finding in found {
      invariant every done in 0..at {
        found[done].folder is none or is_among(sightings, parent, done)
      }

      folder = finding.folder else continue
      span = atlas.folders[parent].looks[finding.source].visit.span
      sightings.push(Sighting { folder, id: FindingId { parent, at }, span })
    }
  }

  sightings.sort_by(sighting => sighting.span.ended)
  sightings
}

// Gives each folder its home: the finding in which it was last seen. Sightings from different times
// can put two folders inside each other, and then the older one has to be out of date.
fn homes_of(atlas: Atlas, findings: [List<Finding>]) -> List<FindingId?> {
  proved require are_findings_of(atlas, findings)
  claim are_latest(atlas, findings, result)

  sightings = sightings_in(atlas, findings)
  var homes = List<FindingId?>.filled(findings.size, none)
  for at, Sighting { folder, id, .. } in reverse sightings {
    invariant every other in 0..homes.size {
      if homes[other] is some(home) {
        any done in at..sightings.size {
          sightings[done].folder == other and sightings[done].id == home
        }
      }
    }

    invariant every done in sightings[at..] {
      is_settled(atlas, findings, homes, done.folder, done.id.parent, done.span.began)
    }

    if homes[folder] is none and not is_within(proof_only(atlas), homes, id.parent, folder) {
      homes[folder] = id
    }
  }

  // If overlapping looks found it in two places, and it has gone from one, then it's in the other.
  rivals = unsurpassed(sightings)
  while rivals.first_where(rival => is_better_home(findings, homes, rival)) is some(rival) {
    invariant every done in sightings {
      is_settled(atlas, findings, homes, done.folder, done.id.parent, done.span.began)
    }

    homes[rival.folder] = rival.id
  }

  homes
}

// The sightings that no other of the same folder came after.
fn unsurpassed(sightings: [Sighting]) -> List<Sighting> {
  claim every kept in result {
    sightings.has(kept) and every other in sightings {
      if other.folder == kept.folder { other.span.began <= kept.span.ended }
    }
  }

  var last_began = Map<Size, Moment>()
  for at, Sighting { folder, span, .. } in sightings {
    invariant every done in sightings[..at] {
      last_began.get(done.folder) is some(last) and done.span.began <= last
    }

    last_began[folder] = max(last_began.get(folder) else span.began, span.began)
  }

  sightings.filter(sighting => sighting.span.ended >= last_began[sighting.folder])
}

fn is_better_home(findings: [List<Finding>], homes: [FindingId?], rival: Sighting) -> Bool {
  home = homes[rival.folder] else return false
  home != rival.id and is_gone(findings, homes, home) and not is_gone(findings, homes, rival.id)
}

// Whether this finding is gone, or a folder above it is.
fn is_gone(findings: [List<Finding>], homes: [FindingId?], inner: FindingId) -> Bool {
  var id = inner
  while findings[id.parent][id.at].gone_by is none { id = homes[id.parent] else return false }

  true
}

fn is_within(atlas: ProofOnly<Atlas>, homes: [FindingId?], inner: Size, outer: Size) -> Bool {
  proved require every folder in 0..homes.size {
    if homes[folder] is some(home) { was_found_in(atlas, home.parent, folder) }
  }

  claim if result { has_enclosed(atlas, outer, inner) }

  var folder = inner
  spec var depth = Depth { levels: 0 }
  while folder != outer {
    invariant depth.levels >= 0 and was_found_below(atlas, folder, inner, depth.levels)

    folder = (homes[folder] else return false).parent
    spec depth = Depth { levels: depth.levels + 1 }
  }

  true
}

// Someone who was at a folder after it went missing, or as it did, has found it, even if we can't
// tell where.
fn outlived(folder: Folder, gone: Source) -> Bool {
  claim result == was_visited_since(folder, gone)

  folder.looks.any(look => is_since(look, gone))
}

fn is_since(look: Look, gone: Source) -> Bool {
  look.visit.found_folder() and not look.visit.span.is_before(gone.span)
}

// A folder that begins a piece.
data Top { folder: Size, kept: Guess? = none }

// `tops` grows as the rows are laid out. `guesses` has the missing folders to keep.
type Layout {
  atlas: read Atlas,
  findings: [List<Finding>],
  homes: [FindingId?],
  guesses: read Map<Size, Guess>,
  tops: List<Top>,
  labels: Map<Text, Int> = Map(),  // with the last number that has been added to each
  rows: List<Row> = [],
}
  claim are_findings_of(@atlas, @findings) and are_latest(@atlas, @findings, @homes)
  claim every folder, guess in @guesses { is_plausible(@atlas, folder, guess) }
  claim every top in @tops { is_kept_fairly(@atlas, top.folder, top.kept) }
  claim every at in 0..@rows.size { is_justified(@atlas, @rows, at, @rows[at]) }

// Skips the folders that everybody only passed through, on one way down.
fn Layout.trimmed(self, top: Size) -> Size {
  var folder = top
  while @atlas.folders[folder].looks.all(look => look.visit.outcome is :passed) {
    [only] = @findings[folder] else break
    inner = only.folder else break
    if @homes[inner] != (FindingId { parent: folder, at: 0 }) { break }
    folder = inner
  }

  folder
}

// A piece is called by the name of its top folder, with a number if that's taken.
fn Layout.new_label(edit self, path: Str) -> Text {
  last = path.cut_last('/').1 else path
  name = if last.is_empty() { "/" } else { last }
  var label = Text(name), copies = @labels.get(name) else 1
  while @labels.has(label) {
    copies += 1
    label = "{name} ({copies})"
  }

  @labels[label] = 1
  @labels[name] = copies
  label
}

fn Layout.add_piece(edit self, top: Top) {
  proved require are_opened(@findings, @rows, @rows.size, [])
  proved require is_kept_fairly(@atlas, top.folder, top.kept)
  claim are_opened(@findings, @rows, @rows.size, [])
  claim identical(@atlas, old @atlas)

  folder = if top.kept is none { @trimmed(top.folder) } else { top.folder }
  look = @atlas.folders[folder].latest()
  path = @new_label(@atlas.path_of(look))
  (details, seen) = (look.visit.details, source_of(look))
  var waiting = List<Row>()
  waiting.push(Row { path, parent: none, kind: :folder, details, seen, folder, kept: top.kept })
  while waiting.pop() is some(row) {
    invariant identical(@atlas, old @atlas) and are_opened(@findings, @rows, @rows.size, waiting)
    invariant every next in waiting { is_justified(@atlas, @rows, @rows.size, next) }

    parent = @rows.size
    @rows.push(row)
    number = @rows[parent].folder else continue
    for at in reverse 0..@findings[number].size {
      invariant @rows.size == parent + 1 and are_opened(@findings, @rows, parent, waiting)
      invariant every done in @findings[number][at..] { shows(waiting, parent, done) }
      invariant every next in waiting { is_justified(@atlas, @rows, @rows.size, next) }

      id = FindingId { parent: number, at }
      inner = @row_for(id, parent)
      if @top_for(id, inner.fate) is some(next) { @tops.push(next) }
      waiting.push(inner)
    }
  }
}

// Whether a survey started in this folder, or in one that's in it, as or after it went missing.
fn Layout.was_started_in(self, top: Size, gone: Source) -> Bool {
  claim result or not was_started_since(@atlas, top, gone)

  var waiting: List<Size> = [top]
  while waiting.pop() is some(folder) {
    invariant waiting == [top] or not was_started_since(@atlas, top, gone)

    looks = @atlas.folders[folder].looks
    if looks.any(look => @atlas.is_start(look) and is_since(look, gone)) { return true }
    for at, finding in @findings[folder] {
      inner = finding.folder else continue
      is_inside = finding.gone_by is none and @homes[inner] == FindingId { parent: folder, at }
      if is_inside { waiting.push(inner) }
    }
  }

  false
}

// A walk goes on in a folder that has been thrown away, so what it came upon stays only until a
// later listing finds that folder missing again. Returns that listing. Someone who started there
// did have a way to it, so then there's none.
fn Layout.missed_again(
  self,
  folder: Size,
  its_name: Str,
  its_parent: Size,
  first: Source,
) -> Source? {
  claim if result is some(again) { is_missed_again(@atlas, folder, first, again) }

  last = try @atlas.folders[folder].looks.last_where(look => look.visit.found_folder())
  if not is_since(last, first) or @was_started_in(folder, first) { return none }
  var inner = folder, name = Text(its_name), parent: Size? = its_parent
  spec var depth = Depth { levels: 0 }
  loop {
    invariant depth.levels >= 0 and was_found_below(@atlas, inner, folder, depth.levels)

    above = @rows[parent else panic("a piece's top is never gone")]
    outer = above.folder_number()
    holder = @atlas.folders[outer]
    if @atlas.listing_without(holder, name, inner, last.visit.span.ended) is some(at) {
      return source_of(holder.looks[at])
    }

    if above.is_present() { return none }
    (inner, name, parent) = (outer, Text(above.name()), above.parent)
    spec depth = Depth { levels: depth.levels + 1 }
  }
}

// The fate of an entry that's laid out where it was seen.
fn fate_in_place(missed: Source?) -> Fate { :gone(missed else return :present) }

// The fate of a folder in its home, where it was last seen under this name in the row `parent`.
fn Layout.fate_at_home(self, folder: Size, name: Str, parent: Size, first_missed: Source?) -> Fate {
  last_missed = first_missed.map(first => @missed_again(folder, name, parent, first) else first)

  // What's in a kept piece has been missing for as long as that has.
  missing_since = (last_missed else @rows[parent].kept?.missed) else return :present
  if outlived(@atlas.folders[folder], missing_since) { return :moved(folder, last_missed) }
  if @guesses.get(folder) is some(guess) and last_missed == guess.missed {
    return :may_be_renamed(folder, guess)
  }

  fate_in_place(last_missed)
}

fn Layout.fate_of(self, id: FindingId, parent: Size) -> Fate {
  finding = @findings[id.parent][id.at]
  looks = @atlas.folders[id.parent].looks
  missed = finding.gone_by.map(at => source_of(looks[at])) else @rows[parent].missed()
  folder = finding.folder else return fate_in_place(missed)
  if @homes[folder] != id { return :moved(folder, missed) }
  @fate_at_home(folder, finding.name, parent, missed)
}

fn Layout.row_for(self, id: FindingId, parent: Size) -> Row {
  proved require parent < @rows.size and @rows[parent].folder == id.parent
  claim result.parent == parent and result.finding == @findings[id.parent][id.at]
  claim is_entry(@atlas, @rows[parent], result)

  above = @rows[parent]
  finding = @findings[id.parent][id.at]
  look = @atlas.folders[id.parent].looks[finding.source]
  entry = look.visit.entries[finding.name]
  fate = @fate_of(id, parent)
  Row {
    path: survey.join_path(above.path, finding.name),
    parent,
    kind: entry.kind,
    details: entry.details,
    seen: source_of(look),
    fate,
    folder: if fate is :present | :gone(_) { finding.folder } else { none },
    kept: above.kept,
    finding: proof_only(finding),
  }
}

// A folder that isn't laid out in its home begins a piece.
fn Layout.top_for(self, id: FindingId, fate: Fate) -> Top? {
  match fate {
    :present | :gone(_) => none
    :moved(folder, _) => if @homes[folder] == id { Top { folder } } else { none }
    :may_be_renamed(folder, guess) => Top { folder, kept: guess }
  }
}

fn rows_for(
  atlas: Atlas,
  findings: [List<Finding>],
  homes: [FindingId?],
  guesses: Map<Size, Guess>,
) -> List<Row> {
  proved require are_findings_of(atlas, findings) and are_latest(atlas, findings, homes)
  proved require every folder, guess in guesses { is_plausible(atlas, folder, guess) }
  claim every at in 0..result.size { is_justified(atlas, result, at, result[at]) }
  claim every at in 0..result.size { is_complete(atlas, result, at) }

  var tops = List<Top>()
  for folder, home in homes {
    if home is none { tops.push(Top { folder }) }
  }

  var layout = Layout { atlas, findings, homes, guesses, tops }, done = 0
  while done < layout.tops.size {
    layout.add_piece(layout.tops[done])
    done += 1
  }

  layout.rows
}

fn lay_out(atlas: Atlas) -> List<Row> {
  claim every at in 0..result.size { is_justified(atlas, result, at, result[at]) }
  claim every at in 0..result.size { is_complete(atlas, result, at) }

  findings = List.filled_by(atlas.folders.size, number => atlas.findings(number))
  homes = homes_of(atlas, findings)

  // Keeping one folder can bring back what another may now be. It never takes a folder away, so the
  // guesses settle.
  var guesses = Map<Size, Guess>()
  loop {
    rows = rows_for(atlas, findings, homes, guesses)
    needed = renames.guess(atlas, findings, rows)
    if needed.all((folder, guess) => guesses.get(folder) == guess) { return rows }
    guesses = needed
  }
}

pub fn Picture.of(take surveys: List<Survey>) -> Picture {
  claim is_drawn_from(result.atlas, old surveys)

  atlas = Atlas.of(surveys)
  rows = lay_out(atlas)
  var row_of = Map<Size, Size>()
  for at, row in rows {
    if row.folder is some(folder) { row_of[folder] = at }
  }

  Picture { atlas, rows, row_of }
}

// The path of a folder, unless it's above the top of its piece.
pub fn Picture.path_of(self, folder: Size) -> Str? { @rows[try @row_of.get(folder)].path }

// The looks at the folder that a row is in.
pub fn Picture.looks_around(self, row: Row) -> [Look] {
  parent = row.parent else return []
  @atlas.folders[@rows[parent].folder_number()].looks
}

pub fn Picture.name_of(self, source: Source) -> Str { @atlas.origins[source.survey].by.name }
