// When a machine will have room for a team's task, if its launches end when they're due.
import ./fairness { TeamId }
import ./ledger { Ledger }
import ./protocol { LongTick, Tick }
import ./resources { Resource, Resources }

// Whether the task would fit at that tick, if other teams' launches ended when due and its own
// never did. An open offer doesn't count.
pub spec fn has_room_at(ledger: Ledger, team: Int, task: Resources, tick: Int) -> Bool {
  every kind: Resource { task.amount(kind) <= room_at(ledger, team, tick, kind) }
}

spec fn room_at(ledger: Ledger, team: Int, tick: Int, resource: Resource) -> Int {
  ledger.capacity.amount(resource) - ledger.launches.sum(launch => {
    due = launch.accepted + launch.batch.duration
    if launch.team == team or tick < due { launch.batch.size.amount(resource) } else { 0 }
  })
}

// Whether that's the first tick, from now on, when the task would fit. None stands for never.
pub spec fn is_room_due(
  ledger: Ledger,
  team: Int,
  task: Resources,
  now: Tick,
  due: LongTick?,
) -> Bool {
  (if due is some(first) { now <= first } else { true }) and every tick: LongTick {
    if now <= tick {
      has_room_at(ledger, team, task, tick) == (due is some(first) and first <= tick)
    }
  }
}

data Ending { due: LongTick, team: TeamId, size: Resources }

// What other teams' launches have given back by that tick.
spec fn freed_by(endings: [Ending], team: Int, tick: Int, resource: Resource) -> Int {
  endings.sum(ending => if ending.team != team and ending.due <= tick {
    ending.size.amount(resource)
  } else {
    0
  })
}

spec fn freed_in_all(endings: [Ending], team: Int, resource: Resource) -> Int {
  endings.sum(ending => if ending.team != team { ending.size.amount(resource) } else { 0 })
}

spec fn is_in_order(endings: [Ending]) -> Bool {
  every later in 0..endings.size {
    every at in 0..later { endings[at].due <= endings[later].due }
  }
}

// Until a launch is due, at most those before it have ended. From then on, at least it and they
// have.
proof fn freed_around(endings: [Ending], at: Int, team: Int) {
  require is_in_order(endings) and 0 <= at < endings.size
  claim every tick: LongTick {
    every kind: Resource {
      if tick < endings[at].due {
        freed_by(endings, team, tick, kind) <= freed_in_all(endings[..at], team, kind)
      } else {
        freed_by(endings, team, tick, kind) >= freed_in_all(endings[..at + 1], team, kind)
      }
    }
  }
}

// The launches are sorted once, and then any number of teams can be asked about.
pub type Forecast { pub readonly ledger: read Ledger, unused: Resources, endings: List<Ending> }
  claim is_in_order(@endings)
  claim every team: TeamId {
    every tick: LongTick {
      every kind: Resource {
        @unused.amount(kind) + freed_by(@endings, team, tick, kind)
          == room_at(@ledger, team, tick, kind)
      }
    }
  }

pub fn Forecast.new(ledger: Ledger) -> Forecast {
  claim identical(result.ledger, ledger)

  var endings = ledger.launches.map(launch => Ending {
    due: launch.due_to_end(),
    team: launch.team,
    size: launch.batch.size,
  })

  endings.sort_by(ending => ending.due)
  Forecast { ledger, unused: ledger.free.plus(ledger.offer?.size else Resources {}), endings }
}

// The first tick, from now on, when the task would fit. It's none if the task never would.
pub fn Forecast.room_due(self, team: TeamId, task: Resources, now: Tick) -> LongTick? {
  claim is_room_due(@ledger, team, task, now, result)

  if task.fits_in(@unused) { return now }

  var room = @unused
  for at, ending in @endings {
    invariant not task.fits_in(room)
    invariant every kind: Resource {
      room.amount(kind) == @unused.amount(kind) + freed_in_all(@endings[..at], team, kind)
    }

    if ending.team == team { continue }
    room = room.plus(ending.size)
    if task.fits_in(room) {
      proof freed_around(@endings, at, team)
      return max(ending.due, now)
    }
  }

  none
}
