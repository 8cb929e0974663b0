// When the allocator last heard from a node, and whether that's too long ago to count on it.
import ./protocol { Tick, Timing }

const heartbeats_until_silent = 3

pub data Contact { last_heard: Tick? = none }

pub fn Contact.is_silent(self, now: Tick, timing: Timing) -> Bool {
  claim result == (@last_heard is some(tick) and now > tick + 3 * timing.heartbeat)
  claim never panics

  @last_heard is some(tick) and now - tick > i128(timing.heartbeat) * heartbeats_until_silent
}
