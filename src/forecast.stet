// When a machine will have room for a team's task, if its launches end when they're due.
import ./fairness { TeamId }
import ./ledger { Ledger }
import ./protocol { LongTick, Tick }
import ./resources { Resource, Resources }

// Whether the task would fit at that tick, if other teams' launches ended when due and its own
// never did. An open offer doesn't count.
pub spec fn has_room_at(ledger: Ledger, team: Int, task: Resources, tick: Int) -> Bool {
  every kind: Resource {
    taken = ledger.launches.sum(launch => {
      due = max(launch.accepted, ledger.rebuilt) + launch.batch.duration
      if launch.team == team or tick < due { launch.batch.size.amount(kind) } else { 0 }
    })

    taken + task.amount(kind) <= ledger.capacity.amount(kind)
  }
}

data Ending { due: LongTick, team: TeamId, size: Resources }

// The launches are sorted once, and then any number of teams can be asked about.
pub type Forecast { unused: Resources, endings: List<Ending> }

pub fn Forecast.new(ledger: Ledger) -> Forecast {
  var endings = ledger.launches.map(launch => Ending {
    due: ledger.due_to_end(launch),
    team: launch.team,
    size: launch.batch.size,
  })

  endings.sort_by(ending => ending.due)
  Forecast { unused: ledger.free.plus(ledger.offer?.size else Resources {}), endings }
}

// The first tick, from now on, when the task would fit. It's none if the task never would.
pub fn Forecast.room_due(self, team: TeamId, task: Resources, now: Tick) -> LongTick? {
  if task.fits_in(@unused) { return now }

  var room = @unused
  for ending in @endings {
    if ending.team == team { continue }
    room = room.plus(ending.size)
    if task.fits_in(room) { return max(ending.due, now) }
  }

  none
}
