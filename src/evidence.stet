// Weighs all the looks at one folder, to say whether a name is in it.
import system { FileTime }
import ./survey { Visit }

// A visit, the number of its survey, and its own number in that survey. `last_change` is the latest
// change time that it found for the folder and those above it.
pub data Look { survey: Size, number: Size, visit: Visit, last_change: FileTime }

pub fn Look.saw(self, name: Str) -> Bool { @visit.entries.has(name) }

// Whether this look shows that the name wasn't there.
pub fn Look.missed(self, name: Str) -> Bool {
  @visit.outcome.is_complete and not @saw(name) and not @visit.has_skipped(name)
}

pub fn Look.is_before(self, other: Look) -> Bool { @visit.span.is_before(other.visit.span) }

pub fn Look.held_still(self) -> Bool { @visit.outcome is not :unsettled | :failed }

// Whether the folder's own change time shows that it hadn't changed since the other look. Then a
// name that's missing here was hidden by the server, or wasn't there yet and a clock is wrong.
pub fn Look.is_no_newer_than(self, other: Look) -> Bool {
  claim result == is_no_newer(self, other)

  (now, then) = (@visit.details.changed, other.visit.details.changed)
  order = survey.compare_times(now, then)
  is_same = order == 0 and survey.is_exact(now) and survey.is_exact(then)
  other.held_still() and (is_same or order < 0 and not @is_of_replacement(other))
}

// Moving a tree into another's place leaves the change times inside it as they were, and without
// birth times its folders are taken for their namesakes. An earlier time there isn't the folder's
// own, and the change above it shows that this look is the newer one after all.
fn Look.is_of_replacement(self, other: Look) -> Bool {
  @visit.details.inode != other.visit.details.inode
    and (@visit.created is none or other.visit.created is none)
    and survey.compare_times(@last_change, other.last_change) > 0
}

// Whether this look is no newer than a sighting that seems to have come before it.
pub inline fn Look.is_stale(self, looks: [Look], saw: fn(Look) -> Bool) -> Bool {
  looks.any(other => other.is_before(self) and @is_no_newer_than(other) and saw(other))
}

fn Look.shows_removal(self, looks: [Look], name: Str) -> Bool {
  @missed(name) and not @is_stale(looks, other => other.saw(name))
}

// These are positions among the looks. `source` is the sighting to show, and `gone_by` the first
// listing that shows that the entry has gone.
pub data Verdict { source: Size, gone_by: Size? }

// These restate rule 2 of NOTES.md, without the helpers above.
pub spec fn is_sighting(look: Look, name: Str) -> Bool { look.visit.entries.has(name) }

pub spec fn is_skip(look: Look, name: Str) -> Bool {
  look.visit.skipped is some(names) and any skipped in names { skipped == name }
}

// Above 0 if `a` is later. It's none if the two agree only to the whole second.
spec fn lead_of(a: FileTime, b: FileTime) -> Int? {
  if a.seconds != b.seconds { return a.seconds - b.seconds }
  is_coarse = a.subsecond_nanos == 0 or b.subsecond_nanos == 0
  if is_coarse { none } else { a.subsecond_nanos / 1000 - b.subsecond_nanos / 1000 }
}

// The folder held still for the sighting, and its change time in the listing is the same or
// earlier. An earlier one may be another folder's, if neither inode numbers nor birth times say
// that it's the same one, and a folder above it has changed since.
spec fn is_no_newer(listing: Look, sighting: Look) -> Bool {
  (now, then) = (listing.visit, sighting.visit)
  lead = lead_of(now.details.changed, then.details.changed) else return false
  is_own_time = now.details.inode == then.details.inode
    or now.created is not none and then.created is not none
    or (lead_of(listing.last_change, sighting.last_change) else 0) <= 0
  then.outcome is not :unsettled | :failed and (lead == 0 or lead < 0 and is_own_time)
}

// It came after the sighting by the volunteers' clocks, and the drive's doesn't say otherwise.
pub spec fn is_later(listing: Look, sighting: Look) -> Bool {
  sighting.visit.span.ended < listing.visit.span.began and not is_no_newer(listing, sighting)
}

pub spec fn proves_gone(listing: Look, looks: [Look], name: Str) -> Bool {
  listing.visit.outcome is :listed | :names_only
    and not is_sighting(listing, name)
    and not is_skip(listing, name)
    and every look in looks {
      if is_sighting(look, name) { is_later(listing, look) }
    }
}

// Returns none if nobody saw the name.
pub fn judge(looks: [Look], name: Str) -> Verdict? {
  claim (result is not none) == any look in looks { is_sighting(look, name) }
  claim if result is some(verdict) {
    verdict.source < looks.size and is_sighting(looks[verdict.source], name)
  }

  // An entry is gone exactly if a complete listing that neither saw nor skipped it is later than
  // every sighting.
  claim if result is some(verdict) {
    if verdict.gone_by is some(at) {
      at < looks.size and proves_gone(looks[at], looks, name)
    } else {
      every look in looks { not proves_gone(look, looks, name) }
    }
  }

  latest = try latest_where(looks, look => look.saw(name))
  gone_by =
    looks.find_where(look => looks[latest].is_before(look) and look.shows_removal(looks, name))
  Verdict { source: best_sighting(looks, name, latest), gone_by }
}

// Returns the position of the look that ended last, among those that pass the test.
pub inline fn latest_where(looks: [Look], test: fn(Look) -> Bool) -> Size? {
  var latest: Size? = none
  for at, look in looks {
    invariant if latest is some(best) {
      best < at and test(looks[best]) and every earlier in looks[..at] {
        if test(earlier) { earlier.visit.span.ended <= looks[best].visit.span.ended }
      }
    } else {
      every earlier in looks[..at] { not test(earlier) }
    }

    if not test(look) { continue }
    if latest is some(best) and look.visit.span.ended < looks[best].visit.span.ended { continue }
    latest = at
  }

  latest
}

// Someone who was refused an entry's details leaves the earlier ones standing, unless those may be
// of something else that had the name.
fn best_sighting(looks: [Look], name: Str, latest: Size) -> Size {
  require latest < looks.size and looks[latest].saw(name)
  claim result < looks.size and is_sighting(looks[result], name)

  detailed = latest_where(looks, look => look.visit.entries.get(name)?.details is not none)
    else return latest
  kind = looks[latest].visit.entries[name].kind
  is_same_kind = kind is :unknown or kind == looks[detailed].visit.entries[name].kind
  was_removed = looks.any(look => {
    looks[detailed].is_before(look)
      and look.is_before(looks[latest])
      and look.shows_removal(looks, name)
  })

  if is_same_kind and not was_removed { detailed } else { latest }
}

spec fn is_present(verdict: Verdict?) -> Bool { verdict is some(found) and found.gone_by is none }

// Whenever it happened, a look that was refused, failed or cut short takes nothing away. Nor does
// one that skipped the name.
pub proof fn refusal_erases_nothing(before: [Look], after: [Look], added: Look, name: Str) {
  require added.visit.outcome is :refused | :failed | :unsettled | :passed or is_skip(added, name)
  require every look in before { after.has(look) }
  require every look in after { look == added or before.has(look) }
  claim if is_present(judge(before, name)) { is_present(judge(after, name)) }
}
