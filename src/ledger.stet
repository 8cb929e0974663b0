// The allocator's account of one machine: what's free, what's on offer and what's in use.
import ./fairness { TeamId }
import ./protocol {
  Answer, Batch, Launch, LongTick, OfferId, Report, Tick, Timing, total_size, used_by,
}
import ./resources { Resource, Resources }

pub data OpenOffer { id: OfferId, team: TeamId, size: Resources, made: Tick, timeout: Int }

pub fn OpenOffer.has_expired(self, now: Tick) -> Bool { now - @made >= @timeout }

// An offer whose time ran out. A team that's let off doesn't sit out for it.
pub data Expiry { offer: OpenOffer, is_let_off: Bool }

// What came of an answer. Only :launched and :declined change the ledger.
pub type Outcome = launched(Batch) | declined | withdrawn | too_large

// A machine has one offer out at a time, so that its spare capacity isn't split into scraps.
pub type Ledger {
  pub readonly capacity: Resources,
  pub readonly is_missing: Bool = false,  // Whether the machine has yet to enter the books.
  pub readonly free: Resources,
  pub readonly offer: OpenOffer? = none,
  // A launch is in use from when it's accepted until the machine reports that it has finished.
  pub readonly launches: List<Launch> = [],
  last_due: LongTick = 0,  // They're all due to have ended by then.
  // The latest tick, if that found the machine silent and it hasn't been heard from since.
  pub readonly silent_as_of: Tick? = none,
  // The latest launch that the machine is known to have started.
  pub readonly confirmed: OfferId = OfferId {},
  // The teams that have lately been made to sit out, each with the tick that its cooldown counts
  // from. While there's an offer, they're just those that were sitting out when it was made.
  pub readonly cooldown_starts: Map<TeamId, Tick> = Map(),
  // The teams whose previous offer was declined or expired. They aren't let off the next expiry.
  pub readonly on_notice: Set<TeamId> = Set(),
}
  // Free, offered and used add up to the capacity.
  claim @accounts_for(:cpus) and @accounts_for(:memory)
  claim every method {
    @capacity == old @capacity and @is_missing == old @is_missing
  }
  claim every launch in @launches { launch.due_to_end() <= @last_due }
  // A missing machine adds nothing to any share or total, and has nothing to offer.
  claim if @is_missing {
    @capacity.is_empty() and @launches.is_empty() and @offer is none
  }
  // A team is never made to sit out for what another team did, or for an offer that it took up.
  claim every method {
    every team, _ in @cooldown_starts {
      (old @cooldown_starts).has(team)
        or (old @offer is some(open)
          and open.team == team
          and @offer is none
          and @launches == old @launches)
    }
  }
  // A team is put on notice when its offer closes with no launch, and taken off when it closes with
  // one. Nothing else changes that.
  claim every method {
    every team: TeamId {
      @on_notice.has(team)
        == if old @offer is some(open) and open.team == team and @offer is none {
          @launches == old @launches
        } else {
          (old @on_notice).has(team)
        }
    }
  }

pub spec fn Ledger.accounts_for(self, resource: Resource) -> Bool {
  offered = if @offer is some(open) { open.size.amount(resource) } else { 0 }
  @free.amount(resource) + offered + used_by(@launches, resource) == @capacity.amount(resource)
}

// What counts in a team's share on this machine, of its launches and what it has been offered.
pub spec fn Ledger.held_by(self, team: Int, resource: Resource) -> Int {
  offered = if @offer is some(open) and open.team == team { open.size.amount(resource) } else { 0 }
  offered + counted_for(@launches, @silent_as_of, team, resource)
}

pub spec fn counted_for(
  launches: [Launch],
  silent_as_of: Tick?,
  team: Int,
  resource: Resource,
) -> Int {
  launches.sum(launch => {
    is_left_out = silent_as_of is some(now) and now >= launch.accepted + launch.batch.duration
    if launch.team == team and not is_left_out { launch.batch.size.amount(resource) } else { 0 }
  })
}

// A silent machine may never report that a launch has finished. The launch still has its room, but
// isn't held against its team once it's due to have ended.
pub fn counts_in_share(launch: Launch, silent_as_of: Tick?) -> Bool {
  now = silent_as_of else return true
  now < launch.due_to_end()
}

// Whether this team can still take up this offer.
pub spec fn Ledger.is_open(self, id: OfferId, team: TeamId, now: Tick) -> Bool {
  @offer is some(open) and open.id == id and open.team == team and now < open.made + open.timeout
}

pub spec fn Ledger.is_overdue(self, now: Tick) -> Bool {
  @offer is some(open) and now >= open.made + open.timeout
}

pub spec fn Ledger.sits_out(self, team: TeamId, now: Tick, timing: Timing) -> Bool {
  @cooldown_starts.get(team) is some(start) and now < start + timing.cooldown
}

// Whether the team that had the offer starts its cooldown now, and each of the others' is
// lengthened by the ticks for which the offer was open.
pub spec fn Ledger.starts_cooldown(self, before: Ledger, now: Tick) -> Bool {
  before.offer is some(open) and every team: TeamId {
    if team == open.team {
      @cooldown_starts.get(team) == now
    } else if before.cooldown_starts.get(team) is some(earlier) {
      @cooldown_starts.get(team) is some(start) and start == earlier + (now - open.made)
    } else {
      not @cooldown_starts.has(team)
    }
  }
}

pub spec fn Ledger.has_same_cooldowns(self, before: Ledger) -> Bool {
  @cooldown_starts == before.cooldown_starts
}

// Whether nothing has changed, except which launches count in the shares.
pub spec fn Ledger.has_same_entries(self, before: Ledger) -> Bool {
  self == Ledger { ..before, silent_as_of: @silent_as_of }
}

// Whether the offer has been withdrawn as expired. Its team sits out only if it was on notice.
pub spec fn Ledger.records_expiry(self, before: Ledger, now: Tick) -> Bool {
  before.offer is some(open)
    and @offer is none
    and @launches == before.launches
    and if before.on_notice.has(open.team) {
      @starts_cooldown(before, now)
    } else {
      @has_same_cooldowns(before)
    }
}

// Whether the ledger has just what the machine reported, or is missing if it hasn't.
pub spec fn Ledger.matches(self, heard: Report?) -> Bool {
  match heard {
    none => @is_missing
    some(report) => not @is_missing and @capacity == report.capacity and @launches == report.running
  }
}

// The same, and nothing has happened to it since.
pub spec fn Ledger.is_rebuilt_from(self, heard: Report?) -> Bool {
  @matches(heard)
    and @silent_as_of is none
    and @offer is none
    and @cooldown_starts.is_empty()
    and @on_notice.is_empty()
}

// Keeps a machine's place in the list until it reports.
pub fn Ledger.missing() -> Ledger {
  Ledger { capacity: Resources {}, is_missing: true, free: Resources {} }
}

pub fn Ledger.from_report(report: Report) -> Ledger {
  claim result.capacity == report.capacity and result.launches == report.running
  claim not result.is_missing and result.silent_as_of is none
  claim result.offer is none and result.cooldown_starts.is_empty() and result.on_notice.is_empty()

  free = report.capacity.minus(total_size(report.running))
  Ledger {
    capacity: report.capacity,
    free,
    launches: report.running,
    last_due: report.running.map(launch => launch.due_to_end()).max() else 0,
    confirmed: report.last_launch,
  }
}

pub fn Ledger.is_sitting_out(self, team: TeamId, now: Tick, timing: Timing) -> Bool {
  if @cooldown_starts.is_empty() { return false }  // The usual case, which this keeps from hashing.
  @cooldown_starts.get(team) is some(start) and now - start < timing.cooldown
}

// This saves looking through a dead machine's launches in every tick for the rest of the run.
pub fn Ledger.may_count_differently(self, silent_as_of: Tick?) -> Bool {
  claim result or every launch in @launches {
    counts_in_share(launch, silent_as_of) == counts_in_share(launch, @silent_as_of)
  }

  if @silent_as_of is some(earlier) and silent_as_of is some(now) {
    return min(earlier, now) < @last_due
  }

  silent_as_of != @silent_as_of
}

pub fn Ledger.set_silent_as_of(edit self, silent_as_of: Tick?) {
  claim @silent_as_of == silent_as_of and @has_same_entries(old self)

  @silent_as_of = silent_as_of
}

// Offers all that's free.
pub fn Ledger.open_offer(
  edit self,
  id: OfferId,
  team: TeamId,
  now: Tick,
  timing: Timing,
) -> OpenOffer {
  require @offer is none and not @is_missing

  claim result == OpenOffer { id, team, size: old @free, made: now, timeout: timing.offer_timeout }
  claim @offer == result and @launches == old @launches

  // A team whose cooldown is over is forgotten, so it won't sit out again if this offer is passed
  // up.
  claim every other: TeamId {
    @cooldown_starts.get(other)
      == if (old self).sits_out(other, now, timing) {
        (old @cooldown_starts).get(other)
      } else {
        none
      }
  }

  @cooldown_starts.retain((_, start) => now - start < timing.cooldown)
  open = OpenOffer { id, team, size: @free, made: now, timeout: timing.offer_timeout }
  @offer = open
  @free = Resources {}
  open
}

// Withdraws the offer, if its time is up. One expiry may only mean that a message was lost, so the
// team is let off unless it passed up its previous offer too.
pub fn Ledger.expire(edit self, now: Tick) -> Expiry? {
  claim if old @offer is some(open) and now >= open.made + open.timeout {
    result == Expiry { offer: open, is_let_off: not (old @on_notice).has(open.team) }
      and @records_expiry(old self, now)
  } else {
    result is none and self == old self
  }

  open = try @offer
  if not open.has_expired(now) { return none }
  is_let_off = not @on_notice.has(open.team)
  @recover(open, now, is_let_off)
  Expiry { offer: open, is_let_off }
}

// Takes back an offer that its team has passed up.
fn Ledger.recover(edit self, open: OpenOffer, now: Tick, is_let_off: Bool) {
  require @offer == open

  @free = @free.plus(open.size)
  @offer = none
  @on_notice.add(open.team)
  if is_let_off { return }

  // If cooldowns ran on during such offers, two teams that ignore them could take turns holding the
  // machine, and nobody else would be offered it.
  for _, edit start in @cooldown_starts { start += now - open.made }
  @cooldown_starts[open.team] = now
}

pub fn Ledger.answer(edit self, answer: Answer, now: Tick) -> Outcome {
  claim (result is :withdrawn) == not (old self).is_open(answer.offer, answer.team, now)
  claim match result {
    :launched(batch) => answer.batch == batch
      and @offer is none
      and @launches
        == old @launches + [Launch { id: answer.offer, team: answer.team, batch, accepted: now }]
    :declined => answer.batch is none and @offer is none and @launches == old @launches
    :withdrawn => self == old self
    :too_large => self == old self
      and answer.batch is some(batch)
      and @offer is some(open)
      and not batch.size.fits_in(open.size)
  }

  claim if result is :declined {
    @starts_cooldown(old self, now)
  } else {
    @has_same_cooldowns(old self)
  }

  open = @offer else return :withdrawn
  if open.id != answer.offer or open.team != answer.team or open.has_expired(now) {
    return :withdrawn
  }

  batch = answer.batch else {
    @recover(open, now, is_let_off: false)
    return :declined
  }

  if not batch.size.fits_in(open.size) { return :too_large }
  launch = Launch { id: open.id, team: open.team, batch, accepted: now }
  @launches.push(launch)
  @last_due = max(@last_due, launch.due_to_end())
  @free = @free.plus(open.size.minus(batch.size))
  @offer = none
  _ = @on_notice.swap_remove(open.team)
  :launched(batch)
}

// Frees the launches that have finished, and returns them. What a report shows as finished stays
// finished, so an old or repeated one does no harm.
pub fn Ledger.settle(edit self, report: Report) -> List<Launch> {
  claim result == (old @launches).filter(launch => report.has_finished(launch.id))
  claim @launches == (old @launches).filter(launch => not report.has_finished(launch.id))
  claim @offer == old @offer and @has_same_cooldowns(old self)
  claim every team: TeamId {
    every kind: Resource {
      @held_by(team, kind)
        == (old self).held_by(team, kind) - counted_for(result, @silent_as_of, team, kind)
    }
  }

  running = Set.of(report.running.map(launch => launch.id))
  finished = @launches.filter(launch => is_over(launch.id, report.last_launch, running))
  @launches.retain(launch => not is_over(launch.id, report.last_launch, running))
  prove every team: TeamId {
    every kind: Resource {
      counted_for(@launches, @silent_as_of, team, kind)
          + counted_for(finished, @silent_as_of, team, kind)
        == counted_for(old @launches, @silent_as_of, team, kind)
    }
  }

  @free = @free.plus(total_size(finished))
  @confirmed = max(@confirmed, report.last_launch)
  finished
}

fn is_over(id: OfferId, last_launch: OfferId, running: Set<OfferId>) -> Bool {
  id <= last_launch and not running.has(id)
}

// The launches that the machine may not have heard of, oldest first.
pub fn Ledger.unconfirmed(self) -> List<Launch> {
  @launches.filter(launch => launch.id > @confirmed)
}
