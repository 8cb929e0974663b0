// Works out what a run has to print, from an audited run of the same scenario. Lines are compared
// by their words, and the files in test/golden have the layout.
import ./auditor { Auditor }
import ./helpers { tasks_started }
import ./model { Expected, Model, Reason, share, sum_of }
import ./outbox { Event }
import ./protocol { Launch }
import ./resources { Resources }
import ./scenario { Scenario }
import ./simulation { Simulation }

pub fn check(output: Str, scenario: Scenario, interval: Int) {
  var simulation = Simulation(scenario), auditor = Auditor(scenario)
  var events = List<Event>(), running = List<Launch>(), shares = List<Text>()
  var news = List<Text>(), entries = List<Text>()
  for now in 0..scenario.ticks {
    for event in auditor.step(edit simulation) {
      if event is :started(_, launch) { running.push(launch) }
      if event is :finished(_, launch) { running.retain(each => each != launch) }
      events.push(event)
    }

    if auditor.comparison.model is some(allocator) {
      news.append(allocator.news.map(text => "{now} {text}"))
      for (tick, text) in allocator.entries {
        if tick == now { entries.push("{now} {text}") }
      }
    }

    if now % interval == 0 or now == scenario.ticks - 1 {
      shares.push("{now} {shares_row(running, scenario)}{state(auditor.comparison.model)}")
    }
  }

  [log, shares_table, teams_table, books_table] = sections(output) else panic("not four sections")
  expect log.filter(line => line.contains(" goes to ") or not line[0].is_digit())
    == auditor.comparison.offers.values().flat_map(offer => explanation(offer))
  expect log.filter(line => line[0].is_digit() and line.contains(" saved for ")) == news
  expect log.filter(line => line.contains(" are rebuilt") or line.contains(" joins ")) == entries
  expect shares_table[2..].map(line => without_bars(line)) == shares
  expect teams_table[2..]
    == List.filled_by(scenario.teams.size, id => team_row(id, events, scenario))
  if auditor.comparison.model is some(allocator) and allocator.has_books {
    expect books_table[2..]
      == books_rows(allocator, scenario) + allocator.savings(scenario.ticks - 1)
  } else if auditor.comparison.model is some(allocator) {
    names = allocator.unheard().map(id => "m{id}").join(", ")
    expect books_table
      == ["The allocator is still rebuilding its books, and is waiting for {names}."]
  } else {
    expect books_table.size == 1
  }
}

// The runs of lines between blank ones, with one space between words.
fn sections(output: Str) -> List<List<Text>> {
  var found: List<List<Text>> = [[]]
  for line in output.lines() {
    if line.is_empty() {
      found.push([])
    } else {
      found[found.size - 1].push(line.words().list().join(" "))
    }
  }

  found
}

fn without_bars(line: Str) -> Text { line.words().filter(word => word.is_ascii()).join(" ") }

fn percent(held: Resources, total: Resources) -> Text {
  (part, whole, _) = share(held, total)
  tenths = (2000 * part + whole) / (2 * whole)
  "{tenths / 10}.{tenths % 10}%"
}

fn shares_row(running: [Launch], scenario: Scenario) -> Text {
  List
    .filled_by(scenario.teams.size, team => {
      sizes = running.filter(launch => launch.team == team).map(launch => launch.batch.size)
      percent(sum_of(sizes), sum_of(scenario.machines.map(plan => plan.capacity)))
    })
    .join(" ")
}

fn state(allocator: Model?) -> Text {
  some(up) = allocator else return " allocator down"
  if up.has_books { "" } else { " rebuilding" }
}

fn explanation(offer: Expected) -> List<Text> {
  size = "{offer.size.cpus.with_noun("cpu", "cpus")} and {offer.size.memory} GB"
  name = "offer {offer.id.epoch}.{offer.id.number}"
  var lines: List<Text> = ["{offer.made} {name} goes to t{offer.team}: {size} on m{offer.machine}"]
  for team, candidate in offer.teams {
    (part, whole, unit) = share(candidate.held, offer.total)
    var line = "t{team} {percent(candidate.held, offer.total)} {part}/{whole} {unit}"
    if candidate.open_offers > 0 {
      line.add(", with {candidate.open_offers.with_noun("open offer", "open offers")}")
    }

    lines.push("{line} {words_for(candidate.reason)}")
  }

  lines
}

table words_for(reason: Reason) -> Text {
  :chosen                      => "chosen: lowest eligible share"
  :higher_share                => "higher share"
  :offered_lately              => "tied, but had an offer more recently"
  :listed_later                => "tied, but listed later"
  :before_start                => "tied, but this epoch starts further down the list"
  :excluded(:no_work)          => "not eligible: says it has no waiting tasks"
  :excluded(:too_small)        => "not eligible: its task doesn't fit"
  :excluded(:sitting_out)      => "not eligible: passed up this machine lately"
  :excluded(:saved_for(saver)) => "not eligible: room is saved for t{saver}"
}

fn team_row(team: Int, events: [Event], scenario: Scenario) -> Text {
  started = tasks_started(events, team)
  finished = events.sum(event => {
    if event is :finished(_, launch) and launch.team == team { Int(launch.batch.tasks) } else { 0 }
  })

  offers = events.count(event => event is :offered(decision) and decision.offer.team == team)
  expired = events.count(event => event is :expired(_, expiry) and expiry.offer.team == team)

  // Whether each answer was an acceptance, and whether it was in time.
  answers = events.filter_map(event => {
    :answered(_, answer, outcome) = event else return none
    if answer.team == team { (answer.batch is not none, outcome is not :withdrawn) } else { none }
  })

  accepted = answers.count(answer => answer == (true, true))
  declined = answers.count(answer => answer == (false, true))
  refused = answers.count(answer => answer == (true, false))
  tasks = scenario.teams[team].workload.tasks
  "t{team} {tasks} {started} {finished} {offers} {accepted} {declined} {expired} {refused}"
}

fn books_rows(allocator: Model, scenario: Scenario) -> List<Text> {
  missing = allocator.unheard()
  var rows = List<Text>()
  for id in 0..scenario.machines.size {
    if not missing.has(id) { rows.push(machine_row(id, allocator, scenario)) }
  }

  if not missing.is_empty() {
    rows.push("The books are still missing {missing.map(id => "m{id}").join(", ")}.")
  }

  rows
}

fn machine_row(machine: Size, allocator: Model, scenario: Scenario) -> Text {
  sizes = [
    allocator.spare(machine),
    allocator.offered(machine),
    allocator.used(machine),
    scenario.machines[machine].capacity,
  ]
  "m{machine} {sizes.map(size => "{size.cpus}/{size.memory}").join(" ")}"
}
