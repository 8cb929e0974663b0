// Dominant resource fairness: which team gets the next offer.
import ./resources { Resource, Resources }

// A team's position in the scenario's list of teams.
pub type TeamId = Size

// Why a team isn't eligible for an offer.
pub type Exclusion = no_work | too_small | sitting_out | saved_for(TeamId)

// All that the choice takes into account about one team.
pub data Standing {
  held: Resources,                // What counts in its share: launches and open offers.
  last_offer: Int = 0,            // The number of its latest offer, or 0 if it has had none.
  is_before_start: Bool = false,  // Whether this epoch starts further down the list.
  exclusion: Exclusion? = none,
}

// Each of the fractions that `a` has of the total is at most some fraction that `b` has.
pub spec fn has_no_larger_share(a: Resources, b: Resources, total: Resources) -> Bool {
  every mine: Resource {
    is_within(a.amount(mine), total.amount(mine), b.cpus, total.cpus)
      or is_within(a.amount(mine), total.amount(mine), b.memory, total.memory)
  }
}

// part / whole <= other_part / other_whole
pub spec fn is_within(part: Int, whole: Int, other_part: Int, other_whole: Int) -> Bool {
  part * other_whole <= other_part * whole
}

spec fn is_reached_first(standings: [Standing], team: Int, rival: Int) -> Bool {
  if standings[team].is_before_start == standings[rival].is_before_start {
    team <= rival
  } else {
    standings[rival].is_before_start
  }
}

// Whether the team is ahead of its rival in line: by a lower share, or else as ties go.
pub spec fn is_ahead(standings: [Standing], team: Int, rival: Int, total: Resources) -> Bool {
  (mine, theirs) = (standings[team], standings[rival])
  not has_no_larger_share(theirs.held, mine.held, total)
    or (has_no_larger_share(mine.held, theirs.held, total)
      and (mine.last_offer < theirs.last_offer
        or (mine.last_offer == theirs.last_offer and not is_reached_first(standings, rival, team))))
}

// Where a team stands in line for an offer, whether or not it's eligible. The least is at the
// front.
pub data Place { share: i128, last_offer: Int, is_before_start: Bool, team: TeamId }

pub Place is Ordered

pub fn place(standings: [Standing], team: TeamId, total: Resources) -> Place {
  require team < standings.size
  claim never panics

  standing = standings[team]
  Place {
    share: standing.held.scaled_share(total),
    last_offer: standing.last_offer,
    is_before_start: standing.is_before_start,
    team,
  }
}

pub proof fn places_are_in_line(standings: [Standing], total: Resources) {
  require total.cpus > 0 and total.memory > 0

  claim every team in 0..standings.size {
    every rival in 0..standings.size {
      (place(standings, team, total) < place(standings, rival, total))
        == is_ahead(standings, team, rival, total)
    }
  }
}

// Returns the eligible team with the lowest dominant share. Of teams with equal shares, it's the
// one that has waited longest for an offer, so that they take turns, and then the first on the way
// round the list from this epoch's start.
pub fn choose(standings: [Standing], total: Resources) -> TeamId? {
  require total.cpus > 0 and total.memory > 0

  claim (result is none) == every standing in standings { standing.exclusion is not none }
  claim if result is some(chosen) {
    chosen < standings.size and standings[chosen].exclusion is none
  }

  claim if result is some(chosen) {
    every rival in standings {
      if rival.exclusion is none {
        has_no_larger_share(standings[chosen].held, rival.held, total)
      }
    }
  }

  claim if result is some(chosen) {
    every at, rival in standings {
      if rival.exclusion is none
          and has_no_larger_share(rival.held, standings[chosen].held, total) {
        standings[chosen].last_offer < rival.last_offer
          or (standings[chosen].last_offer == rival.last_offer
            and is_reached_first(standings, chosen, at))
      }
    }
  }

  var front: Place? = none
  for team, standing in standings {
    invariant is_front(front, standings, team, total)

    if standing.exclusion is not none { continue }
    candidate = place(standings, team, total)
    if front is some(ahead) and ahead < candidate { continue }
    front = candidate
  }

  front?.team
}

// Whether that's the least place of the eligible teams among the first `count`.
spec fn is_front(front: Place?, standings: [Standing], count: Int, total: Resources) -> Bool {
  (if front is some(first) {
    first.team < count
      and standings[first.team].exclusion is none
      and first == place(standings, first.team, total)
  } else {
    true
  })
    and every team in 0..count {
      if standings[team].exclusion is none {
        front is some(first) and first <= place(standings, team, total)
      }
    }
}
