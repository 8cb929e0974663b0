import ./protocol { Batch }

const whole = Resources { cpus: 4, memory: 16 }

fn launch(epoch: Int, number: Int) -> Launch {
  batch = Batch { tasks: 2, size: Resources { cpus: 2, memory: 6 }, duration: 3 }
  Launch { id: OfferId { epoch, number }, team: 0, batch, accepted: 0 }
}

test "a launch runs for its duration, and its start and end are reported at once" {
  var machine = Machine(0, whole, 100), out = Outbox {}
  machine.receive_orders(Orders { epoch: 1, launches: [launch(1, 1)] }, 1, edit out)
  for now in 1..4 { machine.tick(now, edit out) }
  expect machine.free == Resources { cpus: 2, memory: 10 }
  expect out.messages == [:report(0, machine.report())]

  machine.tick(4, edit out)
  expect machine.free == whole and out.messages.size == 2
  expect out.events == [:started(0, launch(1, 1)), :finished(0, launch(1, 1))]
  expect machine.report().running.is_empty() and machine.report().last_launch == launch(1, 1).id
}

test "repeated orders start nothing twice, even after it has finished" {
  var machine = Machine(0, whole, 5), out = Outbox {}
  for now in 1..10 {
    machine.receive_orders(
      Orders { epoch: 1, launches: [launch(1, 1), launch(1, 4)] },
      now,
      edit out,
    )
    machine.tick(now, edit out)
  }

  expect machine.report().started == Map.of_pairs([(0, 4)])
}

test "orders from before a restart start nothing once the new allocator has been heard" {
  var machine = Machine(0, whole, 5), out = Outbox {}
  machine.receive_orders(Orders { epoch: 2 }, 1, edit out)
  machine.receive_orders(Orders { epoch: 1, launches: [launch(1, 9)] }, 2, edit out)
  expect machine.running.is_empty() and machine.report().epoch == 2
}

test "an idle machine reports at each heartbeat" {
  var machine = Machine(0, whole, 5), out = Outbox {}
  for now in 0..11 { machine.tick(now, edit out) }
  expect out.messages.size == 3
}
