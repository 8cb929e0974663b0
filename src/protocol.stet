// What the nodes say to each other. Any message may be lost, late, repeated or out of order.
import json { Json }
import ./fairness { TeamId }
import ./placements { Placements }
import ./resources { Resource, Resources }

pub type Tick = Int where 0 <= it
pub type LongTick = i128  // A tick plus a duration, which may be too large for an Int.
pub type Positive = Int where 1 <= it

// In ticks, except for `patience`.
pub data Timing {
  offer_timeout: Positive = 8,  // How long a team has to answer an offer.
  cooldown: Positive = 20,  // How long it sits out on a machine after passing up an offer of it.
  heartbeat: Positive = 5,  // How often each node repeats itself, in case a message was lost.
  patience: Positive? = none,  // How many times a team is passed over before room is saved for it.
  report_timeout: Positive? = none,  // How long after its start the allocator waits for reports.
}

pub Timing is Json

// A machine's position in the scenario's list of machines.
pub type MachineId = Size

// Every message is between the allocator and the node that it names.
pub type Message =
  | orders(MachineId, Orders)     // to a machine
  | report(MachineId, Report)     // from a machine
  | offer(TeamId, Offer)          // to a team
  | statement(TeamId, Statement)  // to a team
  | request(TeamId, Request)      // from a team
  | answer(MachineId, Answer)     // from the team that's in the answer

pub type Node = machine(MachineId) | team(TeamId)

// The sender or the receiver, whichever isn't the allocator.
pub fn Message.node(self) -> Node {
  match self {
    :orders(machine, _) | :report(machine, _) => :machine(machine)
    :offer(team, _) | :statement(team, _) | :request(team, _) => :team(team)
    :answer(_, answer) => :team(answer.team)
  }
}

// The epoch counts the allocator's starts, and the number counts its offers since the latest. So no
// id is used twice, and a later offer has a greater id. The default is less than any offer's.
pub data OfferId { epoch: Int = 0, number: Int = 0 }

pub OfferId is Ordered

// Some of a team's tasks, which start and finish together. `size` is what they need between them.
pub data Batch { tasks: Positive, size: Resources, duration: Positive }

// A batch that has been accepted onto a machine. It has the id of the offer that it came from.
pub data Launch { id: OfferId, team: TeamId, batch: Batch, accepted: Tick }

// A machine's reports repeat when each launch was accepted, so a restart doesn't change this.
pub fn Launch.due_to_end(self) -> LongTick { i128(@accepted) + @batch.duration }

pub spec fn used_by(launches: [Launch], resource: Resource) -> Int {
  launches.sum(launch => launch.batch.size.amount(resource))
}

pub fn total_size(launches: [Launch]) -> Resources {
  claim result.cpus == used_by(launches, :cpus) and result.memory == used_by(launches, :memory)

  Resources {
    cpus: launches.sum(launch => launch.batch.size.cpus),
    memory: launches.sum(launch => launch.batch.size.memory),
  }
}

// The least that a team can use, which is one task. A team that hasn't been heard from may be able
// to use anything.
pub type Need = unknown | nothing_waiting | at_least(task: Resources, duration: Positive)

// The task's duration, and the machines that the team avoids, only matter for saving room.
pub data Request { sent: Tick = 0, need: Need = :unknown, avoids: List<MachineId> = [] }

// All that a machine has spare.
pub data Offer { id: OfferId, machine: MachineId, size: Resources }

// Where a team stands in the allocator's books. This is how it learns what came of its acceptances,
// whatever was lost on the way and even if the allocator has restarted.
pub data Statement {
  sent: Tick = 0,
  launched: Placements = Placements(),
  last_offer: OfferId = OfferId {},  // The latest offer to any team.
  open: Set<OfferId> = Set(),        // Its offers that are still open.
  // The machines that aren't in the books, of which it can say nothing. All teams share one set.
  missing: Frozen<Set<MachineId>> = Frozen.of(Set()),
}

// Whether all that this offer of this machine will ever launch is counted in `launched`.
pub fn Statement.covers(self, id: OfferId, machine: MachineId) -> Bool {
  id <= @last_offer and not @open.has(id) and not @missing.has(machine)
}

// A team's answer to an offer. With no batch, it declines.
pub data Answer { offer: OfferId, team: TeamId, batch: Batch? }

// All the launches that a machine hasn't confirmed, oldest first, so that it can't miss one by
// losing a message. With none, it just asks for a report.
pub data Orders { epoch: Int, launches: List<Launch> = [] }

// A machine's whole state, so that the next report makes up for any that was lost.
pub data Report {
  epoch: Int,  // The latest that the machine has heard of. It takes no orders from an earlier one.
  capacity: Resources,
  running: List<Launch> = [],
  last_launch: OfferId = OfferId {},  // A launch up to this one that isn't running has finished.
  started: Map<TeamId, Int> = Map(),  // How many tasks it has ever started for each team.
}

// Whether the report shows that this launch has been started, and is over.
pub spec fn Report.has_finished(self, id: OfferId) -> Bool {
  id <= @last_launch and not @running.any(launch => launch.id == id)
}
