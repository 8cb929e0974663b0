// Amounts of processors and memory, and the dominant share of a cluster that they come to.

pub type Amount = Int where 0 <= it
pub type Resource = cpus | memory

// Memory is in GB.
pub data Resources { cpus: Amount = 0, memory: Amount = 0 }

pub fn Resources.amount(self, resource: Resource) -> Amount {
  match resource {
    :cpus => @cpus
    :memory => @memory
  }
}

pub fn Resources.is_empty(self) -> Bool {
  claim result == every kind: Resource { @amount(kind) == 0 }

  @cpus == 0 and @memory == 0
}

pub fn Resources.fits_in(self, room: Resources) -> Bool {
  claim result == every kind: Resource { @amount(kind) <= room.amount(kind) }

  @cpus <= room.cpus and @memory <= room.memory
}

pub fn Resources.plus(self, other: Resources) -> Resources {
  Resources { cpus: @cpus + other.cpus, memory: @memory + other.memory }
}

pub fn Resources.minus(self, other: Resources) -> Resources {
  require other.fits_in(self)

  Resources { cpus: @cpus - other.cpus, memory: @memory - other.memory }
}

pub fn Resources.times(self, count: Amount) -> Resources {
  Resources { cpus: @cpus * count, memory: @memory * count }
}

// How many of these fit in the room, up to a limit.
pub fn Resources.count_in(self, room: Resources, limit: Amount) -> Amount {
  claim result <= limit and @cpus * result <= room.cpus and @memory * result <= room.memory
  claim result == limit or @cpus * (result + 1) > room.cpus or @memory * (result + 1) > room.memory

  var count = limit
  if @cpus > 0 { count = min(count, room.cpus / @cpus) }
  if @memory > 0 { count = min(count, room.memory / @memory) }
  count
}

// The resource of which this is the larger fraction of the total. A tie counts as processors.
pub fn Resources.dominant_resource(self, total: Resources) -> Resource {
  if i128(@cpus) * total.memory >= i128(@memory) * total.cpus { :cpus } else { :memory }
}

// The dominant share's numerator, over the denominator `total.cpus * total.memory`. Every share of
// one cluster has that denominator, so comparing these compares the shares with no rounding.
pub fn Resources.scaled_share(self, total: Resources) -> i128 {
  claim never panics

  max(i128(@cpus) * total.memory, i128(@memory) * total.cpus)
}
