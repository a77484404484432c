// A set of surveys, which is what a survey file holds: gzipped text, with a heading and then a line
// of JSON for each survey.
//
// Combining is only the union of those lines. Everything else is worked out afresh from the union,
// so it can't depend on the order in which the surveys arrived.
import gzip
import json
import ./survey { Survey }

const heading = "onepicture surveys 1"

pub type Collection { lines: List<Text> = [] }
  claim @lines.strictly_sorted((a, b) => a < b)

pub type Unreadable = not_surveys | cut_or_damaged | bad_survey(Text)

pub Unreadable is Shown {
  fn text(self) -> LogLine {
    match self {
      :not_surveys => "this isn't a survey file"
      :cut_or_damaged => "this file is damaged or cut short"
      :bad_survey(why) => "a survey in this file can't be read: {why}"
    }
  }
}

pub fn Collection.empty() -> Collection { Collection {} }

pub fn Collection.of(survey: Survey) -> Collection {
  require survey.is_well_formed()

  Collection { lines: [json.encode(survey)] }
}

fn from_lines(take lines: List<Text>) -> Collection {
  claim every line: Text { result.lines.has(line) == (old lines).has(line) }

  lines.sort()
  lines.dedup()
  Collection { lines }
}

pub fn union(take first: Collection, take second: Collection) -> Collection {
  // No survey is lost or made up.
  claim every line: Text {
    result.lines.has(line) == ((old first).lines.has(line) or (old second).lines.has(line))
  }

  from_lines(first.lines + second.lines)
}

// With the claim on `union`, this covers every order and grouping of any number of files.
pub proof fn only_members_matter(a: Collection, b: Collection) {
  require every line: Text { a.lines.has(line) == b.lines.has(line) }
  claim identical(a, b)
}

pub proof fn order_never_matters(a: Collection, b: Collection) {
  claim identical(union(a, b), union(b, a)) by { only_members_matter(union(a, b), union(b, a)) }
  claim identical(union(a, a), a) by { only_members_matter(union(a, a), a) }
}

pub proof fn grouping_never_matters(a: Collection, b: Collection, c: Collection) {
  require union(union(a, b), c) returns _, union(a, union(b, c)) returns _
  claim identical(union(union(a, b), c), union(a, union(b, c)))

  only_members_matter(union(union(a, b), c), union(a, union(b, c)))
}

pub fn Collection.size(self) -> Size { @lines.size }

// Returns the surveys, oldest first.
pub fn Collection.surveys(self) -> List<Survey> {
  var surveys = @lines.map(line => {
    parse_line(line) catch _ { panic("each line is checked before it joins a collection") }
  })

  surveys.sort_by(survey => survey.started)
  surveys
}

pub fn Collection.encode(self) -> List<u8> {
  var text = "{heading}\n"
  for line in @lines { text.add("{line}\n") }
  gzip.compress(text)
}

pub fn decode(contents: [u8]) -> Collection {
  if not contents.starts_with([0x1f, 0x8b]) { fail Unreadable.not_surveys }
  unpacked = gzip.decompress(contents) catch _ { fail Unreadable.cut_or_damaged }
  text = unpacked.utf8() else fail Unreadable.not_surveys
  body = text.strip_prefix("{heading}\n") else fail Unreadable.not_surveys
  var lines = List<Text>()
  for line in body.lines() {
    _ = parse_line(line)
    lines.push(line)
  }

  from_lines(lines)
}

fn parse_line(line: Str) -> Survey {
  survey = json.decode_saved<Survey>(line) catch e { fail Unreadable.bad_survey("{e}") }
  if not survey.is_well_formed() { fail Unreadable.bad_survey("its visits don't form a tree") }
  survey
}
