// Turns events into the lines of the log, and explains each offer.
import unicode
import ./books { Decision }
import ./fairness { Exclusion, TeamId }
import ./ledger { Expiry, Outcome }
import ./outbox { Event, PassUpReason }
import ./protocol { Answer, Launch, MachineId, Message, OfferId, Tick }
import ./resources { Resources }
import ./scenario { Scenario }
import ./usage { Holding, Usage }
import ./wording { amounts, fraction, percent, saved_room, tasks }

pub type Narrator {
  machines: List<Text>,
  teams: List<Text>,
  tick_width: Size,
  epoch: Int = 0,
  open_offers: Map<TeamId, Int> = Map(),
}

pub fn Narrator.new(scenario: Scenario) -> Narrator {
  Narrator {
    machines: scenario.machines.map(plan => plan.name),
    teams: scenario.teams.map(plan => plan.name),
    tick_width: "{scenario.ticks - 1}".size,
  }
}

// Returns whole lines, or nothing if the event is routine.
pub fn Narrator.tell(edit self, event: Event, now: Tick) -> Text {
  headline = @headline(event) else return ""
  var text = "{"{now}".pad_start(@tick_width)}  {headline}\n"
  if event is :offered(decision) {
    for line in @explanation(decision).lines() { text.add("{" ".repeat(@tick_width + 4)}{line}\n") }
  }

  @remember(event)
  text
}

fn Narrator.remember(edit self, event: Event) {
  match event {
    :booted(epoch) => {
      @epoch = epoch
      @open_offers.clear()
    }
    :offered(decision) => @open_offers.increment(decision.offer.team)
    :expired(_, expiry) => @open_offers[expiry.offer.team] -= 1
    :answered(_, answer, :launched(_) | :declined) => @open_offers[answer.team] -= 1
    else => {}
  }
}

fn Narrator.headline(self, event: Event) -> Text? {
  match event {
    :booted(epoch) => "the allocator starts epoch {epoch} with empty books, and asks the machines"
    :crashed => "the allocator crashes, which withdraws all open offers"
    :rebuilt(running, missing) => @rebuilt(running, missing)
    :joined(machine, running) => "{@machines[machine]} joins the books: {@holdings(running)}"
    :offered(Decision { machine, offer, .. }) =>
      "{name(offer.id)} goes to {@teams[offer.team]}: {amounts(offer.size)} on {@machines[machine]}"
    :answered(_, answer, outcome) => @answered(answer, outcome)
    :expired(_, expiry) => @expired(expiry)
    :freed(machine, launch) =>
      "the books free {amounts(launch.batch.size)} on {@machines[machine]}, from {name(launch.id)}"
    :went_silent(machine) => "{@machines[machine]} has gone silent, so it isn't offered"
    :heard_again(machine) => "{@machines[machine]} is heard from again"
    :saved(saving, instead_of) => saved_room(
      @machines[saving.machine],
      @teams[saving.team],
      saving.due,
      instead_of.map(machine => @machines[machine][..]),
    )
    :no_longer_saved(saving) =>
      "{@machines[saving.machine]} is no longer saved for {@teams[saving.team]}"
    :started(machine, launch) => "{@machines[machine]} starts {@launched(launch)}"
    :finished(machine, launch) => "{@machines[machine]} finishes {@launched(launch)}"
    :passed_up(team, offer, reason) => "{@teams[team]} {passing_up(reason, name(offer.id))}"
    :lost(message) => "lost: {try @important(message)}"
  }
}

fn name(id: OfferId) -> Text { "offer {id.epoch}.{id.number}" }

fn Narrator.launched(self, launch: Launch) -> Text {
  "{tasks(launch.batch.tasks)} for {@teams[launch.team]}, from {name(launch.id)}"
}

fn Narrator.rebuilt(self, running: [Holding], missing: [MachineId]) -> Text {
  names = missing.map(machine => @machines[machine])
  without = if names.is_empty() { "" } else { " without {names.join(", ")}" }
  "the books are rebuilt{without}: {@holdings(running)}"
}

fn Narrator.holdings(self, running: [Holding]) -> Text {
  var used = Usage(@teams.size)
  for holding in running { used.add(holding) }

  var parts = List<Text>()
  for team, size in used.by_team {
    if not size.is_empty() { parts.push("{@teams[team]} uses {amounts(size)}") }
  }

  if parts.is_empty() { "nothing is running" } else { parts.join("; ") }
}

fn Narrator.answered(self, answer: Answer, outcome: Outcome) -> Text {
  team = @teams[answer.team]
  offer = name(answer.offer)
  state = if answer.offer.epoch < @epoch {
    "is from before the restart"
  } else {
    "is no longer open"
  }

  match outcome {
    :launched(batch) => "{team} accepts {amounts(batch.size)} of {offer}, for {tasks(batch.tasks)}"
    :declined => "{offer} is recovered, as {team} declined it"
    :withdrawn if answer.batch is none => "{team} declines {offer}, which {state}"
    :withdrawn => "{team} accepts {offer}, which {state}, so this launches nothing"
    :too_large => "{team} accepts more than {offer} has, so this launches nothing"
  }
}

fn Narrator.expired(self, expiry: Expiry) -> Text {
  team = @teams[expiry.offer.team]
  ending = if expiry.is_let_off { ", but {team} is let off" } else { "" }
  "{name(expiry.offer.id)} is withdrawn, with no answer from {team} in time{ending}"
}

table passing_up(reason: PassUpReason, offer: Str) -> Text {
  :ignoring        | _ => "ignores {offer}"
  :no_work         | _ => "turns down {offer}, as it has no waiting tasks"
  :avoided_machine | _ => "turns down {offer}, as it avoids that machine"
  :too_small       | _ => "turns down {offer}, as its task doesn't fit"
}

// Reports, requests and statements are sent at every heartbeat, so losing one isn't news.
fn Narrator.important(self, message: Message) -> Text? {
  match message {
    :offer(team, offer) => "{name(offer.id)}, on its way to {@teams[team]}"
    :answer(_, answer) => "{@teams[answer.team]}'s answer to {name(answer.offer)}"
    :orders(machine, orders) if orders.launches.is_empty() =>
      "a call for {@machines[machine]}'s report"
    :orders(machine, orders) => "orders for {@machines[machine]} to launch {orders.launches.map(launch => name(launch.id)).join(", ")}"
    :report(_, _) | :request(_, _) | :statement(_, _) => none
  }
}

// A row for each team, with the share that it had just before the offer.
fn Narrator.explanation(self, decision: Decision) -> Text {
  var rows = List<List<Text>>()
  for team, standing in decision.standings {
    open = @open_offers.get(team) else 0
    counting = if open > 0 { ", with {open.with_noun("open offer", "open offers")}" } else { "" }
    rows.push([
      @teams[team],
      percent(standing.held, decision.total),
      fraction(standing.held, decision.total) + counting,
      @verdict(decision, team),
    ])
  }

  unicode.format_table(rows, [:left, :right])
}

fn Narrator.verdict(self, decision: Decision, team: TeamId) -> Text {
  standing = decision.standings[team]
  chosen = decision.standings[decision.offer.team]
  if standing.exclusion is some(exclusion) { return "not eligible: {@excuse(exclusion)}" }
  if team == decision.offer.team { return "chosen: lowest eligible share" }
  if standing.held.scaled_share(decision.total) > chosen.held.scaled_share(decision.total) {
    return "higher share"
  }

  if standing.last_offer > chosen.last_offer {
    "tied, but had an offer more recently"
  } else if team > decision.offer.team {
    "tied, but listed later"
  } else {
    "tied, but this epoch starts further down the list"
  }
}

fn Narrator.excuse(self, exclusion: Exclusion) -> Text {
  match exclusion {
    :no_work => "says it has no waiting tasks"
    :too_small => "its task doesn't fit"
    :sitting_out => "passed up this machine lately"
    :saved_for(saver) => "room is saved for {@teams[saver]}"
  }
}
