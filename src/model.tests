// A plain version of the allocator, written from SPEC.md and NOTES.md. It hears the same messages,
// and says which offers have to be made and why. It calls none of the allocator's code, and works
// each share out afresh.
import ./fairness { Exclusion }
import ./protocol { Launch, Message, OfferId, Report, Request }
import ./resources { Resources }
import ./scenario { Scenario }

pub type Reason =
  | chosen
  | higher_share
  | offered_lately
  | listed_later
  | before_start
  | excluded(Exclusion)

// A team just before an offer, and why it did or didn't get it.
pub data Candidate { held: Resources, open_offers: Int, reason: Reason }

pub data Expected {
  id: OfferId,
  machine: Size,
  team: Size,
  size: Resources,
  made: Int,
  teams: List<Candidate>,
  total: Resources,  // of the machines in the books
}

data Use { machine: Size, launch: Launch }

fn Use.due(self) -> Int { @launch.accepted + @launch.batch.duration }

// It lasts from one start of the allocator until the next crash.
pub type Model {
  scenario: Scenario,
  epoch: Int,
  started: Int,
  pub readonly has_books: Bool = false,
  reports: Map<Size, Report> = Map(),
  silent_from: Map<Size, Int> = Map(),  // by machine, unless it reports again
  requests: Map<Size, Request> = Map(),
  asked: Map<Size, Int> = Map(),  // when any request last arrived, by team
  uses: List<Use> = [],
  open: List<Expected> = [],
  offers: List<Expected> = [],  // All that it has made.
  accepted: Set<OfferId> = Set(),  // in time
  sits_out_until: Map<(Size, Size), Int> = Map(),  // by machine and team
  passed_over: Map<Size, Int> = Map(),  // by team
  saved: Map<Size, Size> = Map(),  // each saver's machine
  just_launched: Set<(Size, Size)> = Set(),  // by machine and team, since the last tick
  pub readonly news: List<Text> = [],  // what the log has to say of savings in the last tick
  pub readonly entries: List<(Int, Text)> = [],  // each line of a rebuilding or a join, by tick
}

pub fn Model.new(scenario: Scenario, epoch: Int, started: Int) -> Model {
  Model { scenario, epoch, started }
}

pub fn Model.unheard(self) -> List<Size> {
  machines = List<Size>.filled_by(@scenario.machines.size, machine => machine)
  machines.filter(machine => not @reports.has(machine))
}

pub fn Model.hear(edit self, message: Message, now: Int) {
  match message {
    :request(team, request) => {
      @asked[team] = now
      is_overtaken = @requests.get(team) is some(latest) and latest.sent > request.sent
      if not is_overtaken { @requests[team] = request }
    }
    :report(machine, report) => if report.epoch == @epoch {
      @silent_from[machine] = now + 3 * @scenario.timing.heartbeat + 1
      @hear_report(machine, report, now)
    }
    :answer(_, answer) => {
      offer = copy @open.first_where(each => each.id == answer.offer) else return
      if @is_overdue(offer, now) { return }
      batch = answer.batch else return @start_cooldown(offer, now)
      @open.retain(each => each.id != offer.id)
      @accepted.add(offer.id)
      launch = Launch { id: offer.id, team: offer.team, batch, accepted: now }
      @uses.push(Use { machine: offer.machine, launch })
      @just_launched.add((offer.machine, offer.team))
    }
    :orders(_, _) | :offer(_, _) | :statement(_, _) => {}
  }
}

fn Model.hear_report(edit self, machine: Size, report: Report, now: Int) {
  if @has_books and @reports.has(machine) {
    @uses.retain(use => {
      use.machine != machine or use.launch.id > report.last_launch or report.running.has(use.launch)
    })
  } else {
    @reports[machine] = report
    @uses.retain(use => use.machine != machine)
    for launch in report.running { @uses.push(Use { machine, launch }) }
    if @has_books {
      there = @uses.filter(use => use.machine == machine)
      @entries.push((now, "m{machine} joins the books: {@running(there)}"))
    } else if @unheard().is_empty() {
      @rebuild(now)
    }
  }
}

fn Model.rebuild(edit self, now: Int) {
  @has_books = true
  var text = "the books are rebuilt"
  for at, machine in @unheard() {
    text.add(if at == 0 { " without m{machine}" } else { ", m{machine}" })
  }

  @entries.push((now, "{text}: {@running(@uses)}"))
}

fn Model.running(self, uses: [Use]) -> Text {
  if uses.is_empty() { return "nothing is running" }
  Set.of(uses.map(use => use.launch.team))
    .keys()
    .sorted()
    .map(team => {
      size = sum_of(uses.filter(use => use.launch.team == team).map(use => use.launch.batch.size))
      "t{team} uses {size.cpus.with_noun("cpu", "cpus")} and {size.memory} GB"
    })
    .join("; ")
}

fn Model.is_overdue(self, offer: Expected, now: Int) -> Bool {
  now >= offer.made + @scenario.timing.offer_timeout
}

// Whether the team accepted its previous offer of that machine in time, or had none.
pub fn Model.lets_off(self, offer: Expected) -> Bool {
  earlier = @offers.last_where(each => {
    each.id < offer.id and each.team == offer.team and each.machine == offer.machine
  })

  if earlier is some(previous) { @accepted.has(previous.id) } else { true }
}

fn Model.expire(edit self, offer: Expected, now: Int) {
  if @lets_off(offer) {
    @open.retain(each => each.id != offer.id)
  } else {
    @start_cooldown(offer, now)
  }
}

fn Model.start_cooldown(edit self, offer: Expected, now: Int) {
  @open.retain(each => each.id != offer.id)
  for team in 0..@scenario.teams.size {
    if @sits_out(team, offer.machine, offer.made) {
      @sits_out_until[(offer.machine, team)] += now - offer.made
    }
  }

  @sits_out_until[(offer.machine, offer.team)] = now + @scenario.timing.cooldown
}

// Returns the offers that have to be made in this tick, in order.
pub fn Model.tick(edit self, now: Int) -> List<Expected> {
  is_time_up = @scenario.timing.report_timeout is some(timeout) and now >= @started + timeout
  if not @has_books and is_time_up and not @reports.is_empty() { @rebuild(now) }
  if not @has_books { return [] }
  for offer in copy @open {
    if @is_overdue(offer, now) { @expire(offer, now) }
  }

  @news.clear()
  for team in 0..@scenario.teams.size {
    @end_saving(team, now)
    @save(team, now)
  }

  @just_launched.clear()

  var offers = List<Expected>()
  for machine in 0..@scenario.machines.size {
    offer = @next_offer(machine, now) else continue
    for team, candidate in offer.teams {
      if candidate.reason == :excluded(:too_small) and @beats(team, offer.team, now) is not none {
        @passed_over.increment(team)
      }
    }

    @open.push(offer)
    @offers.push(offer)
    offers.push(offer)
  }

  offers
}

fn Model.end_saving(edit self, team: Size, now: Int) {
  asks_for_room = @requests.get(team)?.need is some(:at_least(_, _))
  is_heard = @asked.get(team) is some(tick) and now - tick <= 3 * @scenario.timing.heartbeat
  is_done_there = @saved.get(team) is some(machine)
    and (@is_silent(machine, now)
      or @sits_out(team, machine, now)
      or @just_launched.has((machine, team)))
  if asks_for_room and is_heard and not is_done_there { return }
  _ = @passed_over.swap_remove(team)
  machine = @saved.swap_remove(team) else return
  @news.push("m{machine} is no longer saved for t{team}")
}

fn Model.save(edit self, team: Size, now: Int) {
  patience = @scenario.timing.patience else return
  if (@passed_over.get(team) else 0) < patience { return }
  choices = List<Size>
    .filled_by(@scenario.machines.size, machine => machine)
    .filter_map(machine => {
      is_left_out = not @reports.has(machine)
        or @is_silent(machine, now)
        or @open.any(offer => offer.machine == machine)
        or @scenario.teams[team].habits.avoids.has(machine)
        or @sits_out(team, machine, now)
      if is_left_out { none } else { (try @room_due(team, machine, now), machine) }
    })

  (due, machine) = choices.min() else return
  var text = "m{machine} is saved for t{team}"
  if @saved.get(team) is some(earlier) {
    if due >= @saved_room_due(team, now) { return }
    text.add(" instead of m{earlier}")
  }

  @saved[team] = machine
  @news.push("{text}, with room due at tick {due}")
}

// Tries this tick, and each later one at which a launch is due to end.
fn Model.room_due(self, team: Size, machine: Size, now: Int) -> Int? {
  uses = @uses.filter(use => use.machine == machine)
  capacity = @scenario.machines[machine].capacity
  ticks = [now] + uses.map(use => use.due())
  ticks.sorted().first_where(tick => {
    left = uses.filter(use => use.launch.team == team or use.due() > tick)
    needed = sum_of(left.map(use => use.launch.batch.size) + [@scenario.teams[team].workload.task])
    tick >= now and needed.cpus <= capacity.cpus and needed.memory <= capacity.memory
  })
}

fn Model.saved_room_due(self, team: Size, now: Int) -> Int {
  @room_due(team, @saved[team], now) else panic("a saved machine would never have room")
}

// The lines that follow the table of books, if the run ends with this tick.
pub fn Model.savings(self, now: Int) -> List<Text> {
  @saved.keys().sorted().map(team => {
    "m{@saved[team]} is saved for t{team}, with room due at tick {@saved_room_due(team, now)}."
  })
}

fn Model.sits_out(self, team: Size, machine: Size, now: Int) -> Bool {
  @sits_out_until.get((machine, team)) is some(until) and now < until
}

pub fn Model.is_silent(self, machine: Size, now: Int) -> Bool {
  @silent_from.get(machine) is some(tick) and now >= tick
}

fn Model.next_offer(self, machine: Size, now: Int) -> Expected? {
  if not @reports.has(machine) or @is_silent(machine, now) { return none }
  size = @spare(machine)
  if size == Resources {} or @open.any(offer => offer.machine == machine) { return none }

  teams = List<Size>.filled_by(@scenario.teams.size, team => team)
  eligible = teams.filter(team => @exclusion(team, machine, now) is none)
  chosen = try eligible.first_where(team => eligible.all(rival => @beats(rival, team, now) is none))
  candidates = teams.map(team => {
    reason: Reason = if @exclusion(team, machine, now) is some(exclusion) {
      :excluded(exclusion)
    } else {
      @beats(chosen, team, now) else :chosen
    }

    Candidate {
      held: @held(team, now),
      open_offers: @open.count(offer => offer.team == team),
      reason,
    }
  })

  id = OfferId { epoch: @epoch, number: @offers.size + 1 }
  Expected { id, machine, team: chosen, size, made: now, teams: candidates, total: @total() }
}

fn Model.exclusion(self, team: Size, machine: Size, now: Int) -> Exclusion? {
  need = @requests.get(team)?.need else :unknown
  if need is :nothing_waiting { return :no_work }
  spare = @spare(machine)
  if need is :at_least(task, _) and (task.cpus > spare.cpus or task.memory > spare.memory) {
    return :too_small
  }

  if @sits_out(team, machine, now) { return :sitting_out }
  holders = @saved.keys().filter(saver => {
    ends_in_time = need is :at_least(_, _)
      and now + @scenario.timing.offer_timeout + @scenario.teams[team].workload.duration
        <= @saved_room_due(saver, now)
    @saved[saver] == machine and @beats(saver, team, now) is not none and not ends_in_time
  })

  :saved_for(
    try holders.first_where(saver => holders.all(other => @beats(other, saver, now) is none))
  )
}

// Why the loser comes after the winner, if it does.
fn Model.beats(self, winner: Size, loser: Size, now: Int) -> Reason? {
  (a, b) = (share(@held(winner, now), @total()), share(@held(loser, now), @total()))
  if a.0 * b.1 != b.0 * a.1 {
    return if a.0 * b.1 < b.0 * a.1 { :higher_share } else { none }
  }

  for offer in reverse @offers {
    if winner != loser and offer.team == loser { return :offered_lately }
    if offer.team == winner { return none }
  }

  // Each restart moves the team at the front of the line to the back.
  var line = List<Size>.filled_by(@scenario.teams.size, team => team)
  for _ in 1..@epoch {
    front = line.remove(0)
    line.push(front)
  }

  if line.first_where(team => team == winner or team == loser) == loser { return none }
  if winner < loser { :listed_later } else { :before_start }
}

pub fn Model.used(self, machine: Size) -> Resources {
  sum_of(@uses.filter(use => use.machine == machine).map(use => use.launch.batch.size))
}

pub fn Model.offered(self, machine: Size) -> Resources {
  sum_of(@open.filter(offer => offer.machine == machine).map(offer => offer.size))
}

pub fn Model.spare(self, machine: Size) -> Resources {
  taken = sum_of([@used(machine), @offered(machine)])
  capacity = @scenario.machines[machine].capacity
  Resources { cpus: capacity.cpus - taken.cpus, memory: capacity.memory - taken.memory }
}

fn Model.held(self, team: Size, now: Int) -> Resources {
  counted = @uses.filter(use => not (@is_silent(use.machine, now) and now >= use.due()))
  sum_of(
    counted.filter(use => use.launch.team == team).map(use => use.launch.batch.size)
      + @open.filter(offer => offer.team == team).map(offer => offer.size)
  )
}

fn Model.total(self) -> Resources {
  sum_of(@reports.keys().map(machine => @scenario.machines[machine].capacity))
}

pub fn sum_of(sizes: [Resources]) -> Resources {
  Resources { cpus: sizes.sum(size => size.cpus), memory: sizes.sum(size => size.memory) }
}

// The dominant share, as a numerator, a denominator and their unit.
pub fn share(held: Resources, total: Resources) -> (Int, Int, Text) {
  if held.cpus * total.memory < held.memory * total.cpus {
    (held.memory, total.memory, "GB")
  } else {
    (held.cpus, total.cpus, "cpus")
  }
}
