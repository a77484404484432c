// Picks a few people who between them can reach the most blind spots. Finding the very fewest is
// NP-hard, so this takes whoever adds the most, again and again.

// The spots that this person is asked to look at.
pub data Pick { person: Size, spots: List<Size> }

spec fn is_assigned(picks: [Pick], spot: Size) -> Bool {
  any pick in picks { pick.spots.has(spot) }
}

// Everyone is asked for something, and only for what they can reach.
spec fn are_useful(picks: [Pick], reach: [List<Size>]) -> Bool {
  every pick in picks {
    pick.person < reach.size
      and pick.spots.size > 0
      and every spot in pick.spots { reach[pick.person].has(spot) }
  }
}

// Nobody is asked for a spot that someone before them could have taken.
spec fn never_overlap(picks: [Pick], reach: [List<Size>]) -> Bool {
  every later in 0..picks.size {
    every earlier in 0..later {
      every spot in picks[later].spots {
        picks[earlier].person < reach.size and not reach[picks[earlier].person].has(spot)
      }
    }
  }
}

// `reach` has each person's spots. A tie goes to the earlier person.
pub fn choose(reach: [List<Size>], limit: Int) -> List<Pick> {
  require limit >= 0
  claim result.size <= limit and are_useful(result, reach) and never_overlap(result, reach)

  // Only the limit leaves out a spot that somebody can reach.
  claim if result.size < limit {
    every spots in reach {
      every spot in spots { is_assigned(result, spot) }
    }
  }

  var picks = List<Pick>(), taken = Set<Size>()
  while picks.size < limit {
    invariant every spot: Size {
      if taken.has(spot) { is_assigned(picks, spot) }
    }

    invariant every pick in picks {
      every spot in reach[pick.person] { taken.has(spot) }
    }

    pick = best_pick(reach, taken) else break
    taken.extend(pick.spots)
    picks.push(pick)
  }

  picks
}

fn best_pick(reach: [List<Size>], taken: Set<Size>) -> Pick? {
  claim if result is some(pick) {
    pick.person < reach.size and pick.spots.size > 0 and every spot: Size {
      pick.spots.has(spot) == (reach[pick.person].has(spot) and not taken.has(spot))
    }
  } else {
    every spots in reach {
      every spot in spots { taken.has(spot) }
    }
  }

  person = try reach.find_min_by(spots => -spots.count(spot => not taken.has(spot)))
  spots = reach[person].filter(spot => not taken.has(spot))
  if spots.is_empty() { none } else { Pick { person, spots } }
}
