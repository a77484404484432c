// Writes what the `changes` command prints.
import ./comparison { Comparison }
import ./totals
import ./words

pub fn render(comparison: Comparison) -> Text {
  words.section("Totals", [
    "Then: {words.counts(totals.add_up(comparison.then.rows))}",
    "Now: {words.counts(totals.add_up(comparison.now.rows))}",
  ])
}
