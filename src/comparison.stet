// The inventory as it was at some time, beside the present one.
import ./atlas { Atlas, is_drawn_from }
import ./evidence { Look, is_sighting, is_skip }
import ./picture { Picture, Row }
import ./survey { Survey, are_different_kinds }

// The earlier surveys come first among all of them, so each has the same number in both pictures.
pub type Comparison { pub readonly then: Picture, pub readonly now: Picture }

// The surveys come oldest first.
pub fn Comparison.of(take surveys: List<Survey>, since: Moment) -> Comparison {
  require surveys.map(taken => taken.started).is_sorted()
  claim is_drawn_from(result.now.atlas, old surveys)
  claim result.then.atlas.origins.size <= (old surveys).size
    and is_drawn_from(result.then.atlas, (old surveys)[..result.then.atlas.origins.size])
  claim every at, taken in old surveys {
    (at < result.then.atlas.origins.size) == (taken.started < since)
  }

  earlier = surveys.partition_point(taken => taken.started < since)
  Comparison { then: Picture.of(copy surveys[..earlier]), now: Picture.of(surveys) }
}

pub fn Comparison.is_earlier(self, look: Look) -> Bool { look.survey < @then.atlas.origins.size }

// Whether this look shows that the name wasn't this row's entry.
fn lacks(atlas: Atlas, look: Look, row: Row) -> Bool {
  if row.folder is some(folder) { return atlas.rules_out(look, row.name(), folder) }
  entry = look.visit.entries.get(row.name()) else return look.missed(row.name())
  are_different_kinds(entry.kind, row.kind)
}

// Whether an earlier complete listing shows that the entry wasn't there yet. If it was seen with no
// newer change time, it may only have been hidden. A sighting from before a removal doesn't show
// that.
pub fn Comparison.was_absent(self, row: Row) -> Bool {
  // Being refused, starting further down or skipping an entry never makes it count as added.
  claim if result {
    any look in @now.looks_around(row) {
      look.survey < @then.atlas.origins.size
        and look.visit.outcome is :listed | :names_only
        and (is_sighting(look, row.name()) or not is_skip(look, row.name()))
    }
  }

  (atlas, looks) = (@now.atlas, @now.looks_around(row))
  looks.any(listing => {
    if not @is_earlier(listing) or not listing.visit.outcome.is_complete { return false }
    lacks(atlas, listing, row) and not looks.any(look => {
      look.is_no_newer_than(listing)
        and (not look.is_before(listing) or listing.is_no_newer_than(look))
        and look.saw(row.name())
        and not lacks(atlas, look, row)
    })
  })
}
