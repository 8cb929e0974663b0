// How amounts, shares and savings are written in the output.
import ./protocol { LongTick }
import ./resources { Resources }

pub fn amounts(size: Resources) -> Text {
  "{size.cpus.with_noun("cpu", "cpus")} and {size.memory} GB"
}

pub fn tasks(count: Int) -> Text { count.with_noun("task", "tasks") }

// The dominant share in steps of 1/scale, rounded to the nearest. This is only for display.
pub fn rounded_share(held: Resources, total: Resources, scale: u16) -> Int {
  resource = held.dominant_resource(total)
  whole = i128(total.amount(resource))
  Int((i128(held.amount(resource)) * scale + whole / 2) / whole)
}

pub fn percent(held: Resources, total: Resources) -> Text {
  tenths = rounded_share(held, total, 1000)
  "{tenths / 10}.{tenths % 10}%"
}

// The dominant share exactly, as in "12/18 GB".
pub fn fraction(held: Resources, total: Resources) -> Text {
  match held.dominant_resource(total) {
    :cpus => "{held.cpus}/{total.cpus} cpus"
    :memory => "{held.memory}/{total.memory} GB"
  }
}

pub fn saved_room(machine: Str, team: Str, due: LongTick, instead_of: Str? = none) -> Text {
  moved = if instead_of is some(earlier) { " instead of {earlier}" } else { "" }
  "{machine} is saved for {team}{moved}, with room due at tick {due}"
}

test "a share is shown by its dominant resource" {
  total = Resources { cpus: 9, memory: 18 }
  expect percent(Resources { cpus: 3, memory: 12 }, total) == "66.7%"
  expect fraction(Resources { cpus: 3, memory: 12 }, total) == "12/18 GB"
  expect fraction(Resources { cpus: 6, memory: 2 }, total) == "6/9 cpus"
  most = Resources { cpus: Int.max_value(), memory: Int.max_value() }
  expect percent(most, most) == "100.0%"
}
