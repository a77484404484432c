// Writes what the `changes` command prints.
import ./comparison { Comparison }
import ./survey
import ./totals
import ./unchecked
import ./words { section }

pub fn render(comparison: Comparison) -> Text {
  sections = [
    section("Not checked again", unchecked_lines(comparison)),
    section("Totals", total_lines(comparison)),
  ]
  sections.join("\n")
}

fn unchecked_lines(comparison: Comparison) -> List<Text> {
  unchecked.find(comparison).map((at, count) => {
    "{survey.join_path(comparison.now.rows[at].path, "")}  [{count.with_noun("folder")}]"
  })
}

fn total_lines(comparison: Comparison) -> List<Text> {
  [
    "Then: {words.counts(totals.add_up(comparison.then.rows))}",
    "Now: {words.counts(totals.add_up(comparison.now.rows))}",
  ]
}
