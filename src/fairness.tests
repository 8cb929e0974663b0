const cluster = Resources { cpus: 9, memory: 18 }

fn holding(cpus: Size, memory: Size) -> Standing { Standing { held: Resources { cpus, memory } } }

test "a team is measured by its largest fraction, and not by the sum of them" {
  expect choose([holding(0, 10), holding(4, 8)], cluster) == 1
  expect choose([holding(5, 0), holding(4, 8)], cluster) == 1
}

test "shares that a float couldn't tell apart are compared exactly" {
  most = Int.max_value()
  total = Resources { cpus: most, memory: most - 1 }
  by_cpus = Standing { held: Resources { cpus: most - 1 } }
  by_memory = Standing { held: Resources { memory: most - 2 } }
  expect choose([by_cpus, by_memory], total) == 1
  expect choose([by_memory, by_cpus], total) == 0
}

test "a team that isn't eligible is never chosen, however little it has" {
  excluded = Standing {
    ..holding(0, 0),
    exclusion: each(Exclusion.no_work, :too_small, :sitting_out, :saved_for(1)),
  }

  expect choose([excluded, holding(9, 18)], cluster) == 1
  expect choose([excluded], cluster) is none
  expect choose([], cluster) is none
}

test "a tie goes to the team that has waited longest, and then to the first" {
  recent = Standing { ..holding(3, 1), last_offer: 7 }
  earlier = Standing { ..holding(1, 6), last_offer: 4 }
  expect choose([recent, earlier], cluster) == 1
  expect choose([recent, earlier, earlier], cluster) == 1
}

test "the epoch's start only settles a tie in both share and wait" {
  plain = holding(1, 1)
  early = Standing { ..plain, is_before_start: true }
  expect choose([early, plain, plain], cluster) == 1
  expect choose([early, early, holding(2, 1)], cluster) == 0
  expect choose([early, Standing { ..plain, last_offer: 1 }], cluster) == 0
}
