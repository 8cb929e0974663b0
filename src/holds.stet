// Which teams a machine's savings hold back from an offer of it.
import ./fairness { Place, Standing, place }
import ./protocol { LongTick, Need, Tick, Timing }
import ./resources { Resources }
import ./savings { Saving }

data Hold { place: Place, due: LongTick }

// Whether a task that came of an offer made now could be due to end after that tick.
fn could_end_after(due: LongTick, need: Need, now: Tick, timing: Timing) -> Bool {
  :at_least(_, duration) = need else return true
  i128(now) + timing.offer_timeout + duration > due
}

// Takes the savings of one machine. Each team that's still eligible is excluded for the first saver
// in line that's ahead of it, and whose room it could delay.
pub fn hold_back(
  edit standings: [Standing],
  savings: [Saving],
  needs: [Need],
  total: Resources,
  now: Tick,
  timing: Timing,
) {
  if savings.is_empty() { return }
  holds = holds_in_line(savings, standings, total)
  for team in 0..standings.size {
    if standings[team].exclusion is not none { continue }
    first =
      holds.first_where(hold => could_end_after(hold.due, needs[team], now, timing)) else continue
    if first.place < place(standings, team, total) {
      standings[team].exclusion = :saved_for(first.place.team)
    }
  }
}

// A saver is never the first to hold a team back if one ahead of it has room due as soon. Those are
// left out, or each team could have to search a list of all the others.
fn holds_in_line(savings: [Saving], standings: [Standing], total: Resources) -> List<Hold> {
  var all =
    savings.map(saving => Hold { place: place(standings, saving.team, total), due: saving.due })
  all.sort_by(hold => hold.place)

  var holds = List<Hold>()
  for hold in all {
    if holds.last() is some(ahead) and ahead.due <= hold.due { continue }
    holds.push(hold)
  }

  holds
}
