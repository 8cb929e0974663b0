// The part of an audit that guards rule 5: each task runs once, at its full size and length.
import ./protocol { Launch, MachineId, OfferId }
import ./scenario { TeamPlan }

pub type TaskAudit {
  teams: List<TeamPlan>,
  started: List<Int>,  // How many tasks, for each team.
  pub readonly finished: List<Int>,
  ends: Map<OfferId, Int> = Map(),  // When each running launch has to finish.
}

pub fn TaskAudit.new(teams: [TeamPlan]) -> TaskAudit {
  zeros = List.filled(teams.size, 0)
  TaskAudit { teams, started: zeros, finished: zeros }
}

pub fn TaskAudit.check_start(edit self, launch: Launch, machine: MachineId, now: Int) {
  team = @teams[launch.team]
  (tasks, size) = (launch.batch.tasks, launch.batch.size)

  // A launch takes up just what its tasks need, so nothing that they use can be counted as free.
  expect size.cpus == tasks * team.workload.task.cpus
  expect size.memory == tasks * team.workload.task.memory
  expect tasks <= team.habits.per_offer and not team.habits.avoids.has(machine)

  @ends[launch.id] = now + team.workload.duration
  @started[launch.team] += tasks
  expect @started[launch.team] <= team.workload.tasks
}

pub fn TaskAudit.check_finish(edit self, launch: Launch, now: Int) {
  expect @ends.swap_remove(launch.id) == now
  @finished[launch.team] += launch.batch.tasks
}
