// The reports that the allocator gathers after a start, until it rebuilds its books from them.
import ./protocol { MachineId, Report }

pub type RollCall {
  pub readonly reports: List<Report?>,  // The latest from each machine, if it has sent any.
  awaited: Int,
}
  claim @awaited == @reports.count(heard => heard is none)

pub fn RollCall.new(machine_count: Size) -> RollCall {
  RollCall { reports: List<Report?>.filled(machine_count, none), awaited: machine_count }
}

pub fn RollCall.add(edit self, machine: MachineId, report: Report) {
  claim identical(@reports, (old @reports).with_item_at(machine, report))

  if @reports[machine] is none { @awaited -= 1 }
  @reports[machine] = report
}

pub fn RollCall.is_complete(self) -> Bool {
  claim result == every heard in @reports { heard is not none }

  @awaited == 0
}

pub fn RollCall.has_any_report(self) -> Bool {
  claim result == any heard in @reports { heard is not none }

  @awaited < @reports.size
}
