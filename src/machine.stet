// The rules that a machine follows. Machines hold the truth about what's running, and the allocator
// rebuilds its books from their reports.
import ./fairness { TeamId }
import ./outbox { Outbox }
import ./protocol { Launch, MachineId, OfferId, Orders, Positive, Report, Tick, total_size }
import ./resources { Resource, Resources }

pub data Running { launch: Launch, since: Tick }

fn Running.is_over(self, now: Tick) -> Bool { now - @since >= @launch.batch.duration }

pub type Machine {
  id: MachineId,
  heartbeat: Positive,
  pub readonly capacity: Resources,
  pub readonly free: Resources,
  pub readonly running: List<Running> = [],
  epoch: Int = 0,
  last_launch: OfferId = OfferId {},
  started: Map<TeamId, Int> = Map(),
  has_news: Bool = false,
}
  // What's free and what's running add up to the capacity.
  claim @free.cpus + load(@running, :cpus) == @capacity.cpus
  claim @free.memory + load(@running, :memory) == @capacity.memory
  // A launch that `start` would refuse now, it will always refuse.
  claim every method { @epoch >= old @epoch and @last_launch >= old @last_launch }

spec fn load(running: [Running], resource: Resource) -> Int {
  running.sum(job => job.launch.batch.size.amount(resource))
}

pub fn Machine.new(id: MachineId, capacity: Resources, heartbeat: Positive) -> Machine {
  Machine { id, heartbeat, capacity, free: capacity }
}

pub fn Machine.receive_orders(edit self, orders: Orders, now: Tick, edit out: Outbox) {
  claim @epoch >= orders.epoch

  @epoch = max(@epoch, orders.epoch)
  @has_news = true
  for launch in orders.launches {
    if @start(launch, now) { out.record(:started(@id, launch)) }
  }
}

// Refuses a repeat, and a launch from before a restart that the machine has heard of. The new
// allocator may already have offered those resources again.
fn Machine.start(edit self, launch: Launch, now: Tick) -> Bool {
  claim result == (launch.id > old @last_launch and launch.id.epoch >= old @epoch)
  claim if result {
    @last_launch == launch.id and @running == old @running + [Running { launch, since: now }]
  } else {
    identical(self, old self)
  }

  if launch.id <= @last_launch or launch.id.epoch < @epoch { return false }
  if not launch.batch.size.fits_in(@free) { panic("the allocator only launches what fits") }
  @free = @free.minus(launch.batch.size)
  @running.push(Running { launch, since: now })
  @last_launch = launch.id
  @started.get_or_insert(launch.team, 0) += launch.batch.tasks
  true
}

pub fn Machine.tick(edit self, now: Tick, edit out: Outbox) {
  claim if (old out).has_no_offers() { out.has_no_offers() }

  // All that it sends is its own report, as things stand, and it does so at every heartbeat.
  claim identical(out.messages, old out.messages + [:report(@id, @report())])
    or (now % @heartbeat != 0 and identical(out.messages, old out.messages))

  // A launch leaves the machine when its time is up, and not before.
  claim @running == (old @running).filter(job => now < job.since + job.launch.batch.duration)

  for job in @remove_finished(now) {
    out.record(:finished(@id, job.launch))
    @has_news = true
  }

  if @has_news or now % @heartbeat == 0 { out.send(:report(@id, @report())) }
  @has_news = false
}

fn Machine.remove_finished(edit self, now: Tick) -> List<Running> {
  finished = @running.filter(job => job.is_over(now))
  @running.retain(job => not job.is_over(now))
  @free = @free.plus(total_size(finished.map(job => job.launch)))
  finished
}

pub fn Machine.report(self) -> Report {
  // It never passes off a running launch as finished.
  claim every job in @running { not result.has_finished(job.launch.id) }
  claim every job in @running { result.running.has(job.launch) }
  claim result.last_launch == @last_launch and result.epoch == @epoch
  claim result.capacity == @capacity and identical(result.started, @started)

  Report {
    epoch: @epoch,
    capacity: @capacity,
    running: @running.map(job => job.launch),
    last_launch: @last_launch,
    started: @started,
  }
}
