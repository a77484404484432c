// The inventory as it was at some time, beside the present one.
import ./evidence { Look }
import ./picture { Picture }
import ./survey { Survey }

// The earlier surveys come first among all of them, so each has the same number in both pictures.
pub type Comparison { pub readonly then: Picture, pub readonly now: Picture }

// The surveys come oldest first.
pub fn Comparison.of(take surveys: List<Survey>, since: Moment) -> Comparison {
  earlier = surveys.partition_point(taken => taken.started < since)
  Comparison { then: Picture.of(copy surveys[..earlier]), now: Picture.of(surveys) }
}

pub fn Comparison.is_earlier(self, look: Look) -> Bool { look.survey < @then.atlas.origins.size }
