// How many of one team's tasks each machine has ever been given.
import ./protocol { MachineId }

// The counts are shared and not copied, since each heartbeat repeats them.
pub type Placements {
  pub readonly by_machine: Frozen<Map<MachineId, Int>> = Frozen.of(Map()),
  pub readonly total: Int = 0,
}
  claim @total == @by_machine.values().sum()

pub Placements is Equal

pub fn Placements.new(counts: [(MachineId, Int)] = []) -> Placements {
  var placements = Placements {}
  for (machine, tasks) in counts { placements.add(machine, tasks) }
  placements
}

pub fn Placements.add(edit self, machine: MachineId, tasks: Int) {
  @by_machine.edit_value(counts => { counts.get_or_insert(machine, 0) += tasks })
  @total += tasks
}
