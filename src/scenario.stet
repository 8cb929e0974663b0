// All that a run depends on: the cluster, the teams and what goes wrong.
import ./network { Conditions, Cut, Span }
import ./protocol { Positive, Timing }
import ./resources { Resources }
import ./team { Habits, Workload }

pub data MachinePlan { name: Text, capacity: Resources }
pub data TeamPlan { name: Text, workload: Workload, habits: Habits = Habits {} }

pub data Scenario {
  machines: List<MachinePlan>,
  teams: List<TeamPlan>,
  ticks: Positive = 100,
  seed: Int = 1,
  timing: Timing = Timing {},
  conditions: Conditions = Conditions {},
  cuts: List<Cut> = [],
  // The allocator is down for each of these. With no ticks, it just restarts.
  crashes: List<Span> = [],
}
