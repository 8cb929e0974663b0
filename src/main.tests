// These tests run the real main on a simulated machine.
import server/scenarios { CommandResult, run_command, start_command }
import ./worlds { World }
import ./expected_output

const classic: [u8] = embed "../examples/classic.json"
const too_late: [u8] = embed "../examples/too-late.json"
const stormy: [u8] = embed "../examples/stormy.json"
const readme: [u8] = embed "../README.md"
const golden_files = embed "../test/golden/"

fn golden(name: Str) -> Text {
  file = golden_files.first_where(each => each.0 == name) else panic("no such golden file")
  file.1.utf8_lossy()
}

fn with_examples(scene: fn()) {
  files = [("classic", classic), ("too-late", too_late), ("stormy", stormy)]
  scenarios.run(main, autostart: false, files: files, scene)
}

test "the small examples print what was checked by hand" with scenarios {
  with_examples(() => {
    expect run_command("classic") == CommandResult { stdout: golden("classic.txt") }
    expect run_command("too-late") == CommandResult { stdout: golden("too-late.txt") }
    expect run_command("-", input: classic.utf8_lossy()) == run_command("classic")
  })
}

fn indented(text: Str) -> Text {
  text.lines().map(line => if line.is_empty() { "\n" } else { "    {line}\n" }).join("")
}

test "README.md shows a whole scenario, and all that its command prints" with scenarios {
  with_examples(() => {
    result = run_command("classic --every 7")
    expect readme.contains(indented(classic.utf8_lossy()))
    expect readme.contains("tmp/main examples/classic.json --every 7\n")
    expect result.exit_code == 0 and readme.contains(indented(result.stdout))
  })
}

// Runs test/golden/NAME.json, which has to print just what NAME.txt has.
fn check_golden(name: Str, options: Str) {
  with_examples(() => {
    expect run_command("- {options}", input: golden("{name}.json"))
      == CommandResult { stdout: golden("{name}.txt") }
  })
}

test "a run that ends with no books names the machines that haven't reported" with scenarios {
  check_golden("still-rebuilding", "--quiet --every 10")
}

test "two equal teams end with half each, though the first offer is lost" with scenarios {
  check_golden("lost-offer", "--quiet --every 10")
}

test "a team is let off an expiry, unless it passed up its previous offer too" with scenarios {
  check_golden(each("let-off", "expiry-after-decline"), "--every 20")
}

test "a restart every 10 ticks doesn't give every offer to a team that ignores them"
    with scenarios {
  check_golden("frequent-restarts", "--quiet --every 20")
}

test "in epoch 2, ties go round from the second team, and the log says so" with scenarios {
  check_golden("second-epoch", "--every 20")
}

test "tasks go to an idle machine, and not to one that went silent long ago" with scenarios {
  check_golden("silent-machine", "--every 20")
}

test "a silent machine is offered in the tick when it's heard from again" with scenarios {
  check_golden("heard-again", "--every 20")
}

test "with patience, a team of 12-cpu tasks gets its share beside 1-cpu tasks" with scenarios {
  check_golden("large-tasks", "--quiet --every 500")
}

test "a saved machine is only offered for tasks that end before its room is due" with scenarios {
  check_golden("saved-room", "--every 20")
}

test "a team saves the machine with the soonest room, unless it avoids it" with scenarios {
  check_golden("soonest-room", "--every 20")
}

test "a saving ends when its team sits out, and not when it's let off" with scenarios {
  check_golden("saver-sits-out", "--every 20")
}

test "a silence ends a saving, and a restart forgets it" with scenarios {
  check_golden("saving-interrupted", "--every 20")
}

test "two teams may save one machine, and neither holds back a team ahead of it" with scenarios {
  check_golden("two-savers", "--every 20")
}

test "a saving moves to sooner room, from a tick too large for an Int" with scenarios {
  check_golden("saving-moves", "--every 20")
}

test "after report_timeout, offers and their shares go by the machines that have reported"
    with scenarios {
  check_golden("missing-machines", "--every 20")
}

test "a missing machine is offered in the tick when it joins the books" with scenarios {
  check_golden("late-joiner", "--every 20")
}

test "a report that arrives in the timeout's own tick is in time" with scenarios {
  check_golden("last-report-in-time", "--every 20")
}

test "with no reports by the timeout, the books are rebuilt once there's one" with scenarios {
  check_golden("no-reports-yet", "--every 20")
}

test "each start of the allocator has its own timeout" with scenarios {
  check_golden("restart-without-machine", "--every 20")
}

test "a missing machine isn't saved, and is named before the savings" with scenarios {
  check_golden("missing-not-saved", "--every 20")
}

test "a run that ends before the timeout is still rebuilding" with scenarios {
  check_golden("ends-before-timeout", "--every 20")
}

test "after a restart, a lost launch is made again, and one on a missing machine isn't"
    with scenarios {
  check_golden("missing-but-busy", "--every 20")
}

test "a lost acceptance's tasks start, though the allocator restarts once a heartbeat"
    with scenarios {
  check_golden("lost-acceptance", "--quiet --every 500")
}

test "a restart doesn't let long tasks in ahead of a saver" with scenarios {
  check_golden("due-after-restart", "--quiet --every 1010")
}

test "a machine isn't emptied again and again for a dead team" with scenarios {
  check_golden("dead-saver", "--quiet --every 2500")
}

test "a saving ends when its team goes silent, and can start again later" with scenarios {
  check_golden("silent-saver", "--every 20")
}

test "other teams' declines don't make a cooldown last for good" with scenarios {
  check_golden("stream-of-decliners", "--quiet --every 50")
}

test "a cooldown is lengthened by the ticks that a declined offer was open" with scenarios {
  check_golden("lengthened-cooldown", "--every 20")
}

test "finished tasks on a dead machine don't count against their team" with scenarios {
  check_golden("dead-machine-share", "--quiet --every 500")
}

test "a launch on a silent machine counts until the tick when it's due to end" with scenarios {
  check_golden("overdue-launch", "--every 20")
}

test "a lossy run is read from a file, with its seed and its length from the options"
    with scenarios {
  with_examples(() => {
    scenarios.write_file("cluster.json", golden("lossy-network.json"))
    expect run_command("cluster.json --seed 8 --ticks 40 --every 20")
      == CommandResult { stdout: golden("lossy-network.txt") }
  })
}

test "an acceptance that arrives at its deadline is too late, and one a tick sooner isn't"
    with scenarios {
  check_golden("at-the-deadline", "--every 20")
}

test "answers from before a restart launch nothing, and make nobody sit out" with scenarios {
  check_golden("answers-after-restart", "--every 20")
}

test "a team that hasn't been heard from is offered a machine that's too small for it"
    with scenarios {
  check_golden("unheard-team", "--every 20")
}

test "a run that ends with the allocator down has shares, but no books" with scenarios {
  check_golden("ends-while-down", "-q")
}

type RunLength = Int where 20 <= it <= 120
type Interval = Int where 1 <= it <= 7

test "the explanations and the tables are the model's" (
  world: World,
  seed: Int,
  ticks: RunLength,
  interval: Interval,
  is_crowded: Bool,
) {
  set_time_limit(120s)
  base = if is_crowded { world.crowded_scenario(seed) } else { world.scenario(seed) }
  scenario = Scenario { ..base, ticks }
  var output = ""
  run(scenario, interval, false, bytes => output.add(bytes.utf8_lossy()))
  expected_output.check(output, scenario, interval)
}

test "a seed repeats a run exactly, and another seed changes it" with scenarios {
  with_examples(() => {
    output = run_command("stormy").stdout
    expect run_command("stormy --seed 1").stdout == output
    expect run_command("stormy --seed 2").stdout != output
    reseeded = stormy.replace(`"seed": 1`, `"seed": 2`)
    expect run_command("-", input: reseeded) == run_command("stormy --seed 2")
  })
}

test "the log tells of each kind of trouble" with scenarios {
  with_examples(() => {
    output = run_command("stormy").stdout
    for phrase in [
      "lost: offer",
      "lost: orders for",
      "lost: a call for deep's report",
      "render ignores offer",
      "as it avoids that machine",
      "is recovered, as cache declined it",
      "with 1 open offer",
    ] {
      expect output.contains(phrase)
    }
  })
}

test "--every chooses the rows of shares, and the last tick always has one" with scenarios {
  with_examples(() => {
    expect run_command("too-late -q --every 19 --ticks 22").stdout.starts_with("""
      Dominant shares of running tasks
      tick  sleepy             web
         0    0.0% ··········    0.0% ··········  rebuilding
        19    0.0% ··········   50.0% █████·····  allocator down
        21    0.0% ··········   50.0% █████·····  rebuilding
      """)
  })
}

test "the last table shows an open offer, or says why there are no books" with scenarios {
  with_examples(() => {
    expect run_command("too-late --ticks 16").stdout
      .ends_with("m1        0/0      2/7   2/1       4/8\n")
    expect run_command("too-late --ticks 19").stdout.ends_with("down, so there are no books.\n")
    expect run_command("too-late --ticks 21").stdout
      .ends_with("still rebuilding its books, and is waiting for m1.\n")
  })
}

test "numbers as large as can be read don't overflow" with scenarios {
  scenario = [
    `{"seed": MAX, "machines": [{"name": "m", "cpus": MAX, "memory": MAX}], "teams": [`,
    `{"name": "a", "cpus": 1, "memory": 1, "tasks": MAX, "duration": MAX, "per_offer": MAX},`,
    `{"name": "b", "cpus": MAX, "memory": 0, "tasks": 1, "duration": 1, "arrives": MAX,`,
    `"answer_delay": MAX, "ignores_every": MAX}],`,
    `"timing": {"offer_timeout": MAX, "cooldown": MAX, "heartbeat": MAX, "report_timeout": MAX},`,
    `"crashes": [{"at": 50, "ticks": MAX}], "cuts": [{"node": "m", "at": MAX, "ticks": MAX}]}`,
  ].join("").replace("MAX", "{Int.max_value()}")
  with_examples(() => {
    result = run_command("- --every {Int.max_value()}", input: scenario)
    expect result.exit_code == 0 and result.stdout.contains("99  100.0% ██████████")
  })
}

fn small_scenario(team: Str = "web", timing: Str = "") -> Text {
  """
    \{"timing": \{{timing}}, "machines": [\{"name": "m1", "cpus": 2, "memory": 2}],
     "teams": [\{"name": "{team}", "cpus": 1, "memory": 1, "tasks": 1, "duration": 5}]}
    """
}

fn check_refused(scenario: Str, message: Str) {
  with_examples(() => {
    expect run_command("-", input: scenario)
      == CommandResult { exit_code: 1, stderr: "fair-offers: {message}\n" }
  })
}

test "a scenario with no machine is refused" with scenarios {
  check_refused(`{"machines": [], "teams": []}`, "there has to be a machine")
}

test "a team with a machine's name is refused" with scenarios {
  check_refused(small_scenario(team: "m1"), "the name m1 is used twice")
}

test "a patience or a report_timeout of 0 is refused" with scenarios {
  field = each("patience", "report_timeout")
  check_refused(small_scenario(timing: "\"{field}\": 0"), "\"timing.{field}\": must be at least 1")
}

test "--every 0 is refused" with scenarios {
  with_examples(() => {
    result = run_command("- --every 0", input: small_scenario())
    expect result.exit_code == 2 and result.stdout == "" and result.stderr.contains("--every")
  })
}

test "a bad command line or a missing file exits with 2" with scenarios {
  with_examples(() => {
    expect run_command("nowhere.json") == CommandResult {
      exit_code: 2,
      stderr: "fair-offers: \"nowhere.json\": no such file or folder\n",
    }

    expect run_command("classic --ticks 0").exit_code == 2
    expect run_command("").exit_code == 2
    expect run_command("--help").stdout.contains("usage")
  })
}

test "a reader that goes away ends the tool with 141" with scenarios {
  with_examples(() => {
    process = start_command("classic")
    process.close_output()
    expect process.wait_for_exit(1m) == 141
  })
}
