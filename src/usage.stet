// What some launches come to for each team, as the log and the table of shares show it.
import ./protocol { Launch }
import ./resources { Resources }

pub type Usage { pub readonly by_team: List<Resources> }

pub fn Usage.new(team_count: Size) -> Usage {
  Usage { by_team: List.filled(team_count, Resources {}) }
}

pub fn Usage.add(edit self, launch: Launch) {
  @by_team[launch.team] = @by_team[launch.team].plus(launch.batch.size)
}
