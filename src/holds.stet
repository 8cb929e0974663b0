// Which teams a machine's savings hold back from an offer of it.
import ./fairness { Place, Standing, is_ahead, place, places_are_in_line }
import ./protocol { LongTick, Need }
import ./resources { Resources }
import ./round { Round }
import ./savings { Saving }

data Hold { place: Place, due: LongTick }

// Whether a task that came of an offer made now is sure to be due to end by that tick.
pub spec fn ends_by(due: LongTick, need: Need, round: Round) -> Bool {
  need is :at_least(_, duration) and round.now + round.timing.offer_timeout + duration <= due
}

fn could_end_after(due: LongTick, need: Need, round: Round) -> Bool {
  claim result == not ends_by(due, need, round)
  claim never panics

  :at_least(_, duration) = need else return true
  i128(round.now) + round.timing.offer_timeout + duration > due
}

// Whether the team has been excluded for the first saver in line that holds it back, if one does
// and there's no older reason.
spec fn is_judged(
  standing: Standing,
  team: Int,
  before: [Standing],
  savings: [Saving],
  need: Need,
  total: Resources,
  round: Round,
) -> Bool {
  if before[team].exclusion is none and any saving in savings {
    is_ahead(before, saving.team, team, total) and not ends_by(saving.due, need, round)
  } {
    any first in savings {
      standing == Standing { ..before[team], exclusion: :saved_for(first.team) }
        and is_ahead(before, first.team, team, total)
        and not ends_by(first.due, need, round)
        and every other in savings {
          if is_ahead(before, other.team, first.team, total) { ends_by(other.due, need, round) }
        }
    }
  } else {
    standing == before[team]
  }
}

// Takes the savings of one machine. Each team that's still eligible is excluded for the first saver
// in line that's ahead of it, and whose room it could delay.
pub fn hold_back(edit standings: [Standing], savings: [Saving], total: Resources, round: Round) {
  require round.needs.size == standings.size and total.cpus > 0 and total.memory > 0
  require every saving in savings { saving.team < standings.size }

  claim every team, standing in standings {
    is_judged(standing, team, old standings, savings, round.needs[team], total, round)
  }

  if savings.is_empty() { return }
  proof places_are_in_line(standings, total)
  holds = deciding_holds(savings.map(saving => Hold {
    place: place(standings, saving.team, total),
    due: saving.due,
  }))

  for team in 0..standings.size {
    invariant every at, standing in standings {
      if at < team {
        is_judged(standing, at, old standings, savings, round.needs[at], total, round)
      } else {
        standing == (old standings)[at]
      }
    }

    if standings[team].exclusion is not none { continue }
    first =
      holds.first_where(hold => could_end_after(hold.due, round.needs[team], round)) else continue
    if first.place < place(standings, team, total) {
      standings[team].exclusion = :saved_for(first.place.team)
    }
  }
}

// A saver is never the first to hold a team back if one ahead of it has room due as soon. Those are
// left out, or each team could have to search a list of all the others.
fn deciding_holds(take all: List<Hold>) -> List<Hold> {
  claim is_in_line(result) and every hold in result { (old all).has(hold) }
  claim every hold in old all { is_covered(hold, result) }

  all.sort_by(hold => hold.place)
  var holds = List<Hold>()
  for at, hold in all {
    invariant is_in_line(holds) and every kept in holds { all[..at].has(kept) }
    invariant every done in all[..at] { is_covered(done, holds) }

    if holds.last() is some(ahead) and ahead.due <= hold.due { continue }
    holds.push(hold)
  }

  holds
}

spec fn is_in_line(holds: [Hold]) -> Bool {
  every later in 0..holds.size {
    every at in 0..later { holds[at].place <= holds[later].place }
  }
}

spec fn is_covered(hold: Hold, holds: [Hold]) -> Bool {
  any kept in holds { kept.place <= hold.place and kept.due <= hold.due }
}
