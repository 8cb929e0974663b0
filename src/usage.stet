// What each team is using, as the log and the table of shares show it.
import ./fairness { TeamId }
import ./protocol { Launch }
import ./resources { Resources }

// Some or all of what one team is using.
pub data Holding { team: TeamId, size: Resources }

pub fn Holding.of(launch: Launch) -> Holding {
  Holding { team: launch.team, size: launch.batch.size }
}

pub type Usage { pub readonly by_team: List<Resources> }

pub fn Usage.new(team_count: Size) -> Usage {
  Usage { by_team: List.filled(team_count, Resources {}) }
}

pub fn Usage.add(edit self, holding: Holding) {
  @by_team[holding.team] = @by_team[holding.team].plus(holding.size)
}
