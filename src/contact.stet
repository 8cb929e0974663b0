// When the allocator last heard from a machine, and whether that's too long ago to offer it.
import ./protocol { Tick, Timing }

const heartbeats_until_silent = 3

pub data Contact {
  last_report: Tick? = none,  // When a report of this epoch last arrived, if any has.
  is_silence_logged: Bool = false,
}

pub fn Contact.is_silent(self, now: Tick, timing: Timing) -> Bool {
  claim result == (@last_report is some(tick) and now > tick + 3 * timing.heartbeat)
  claim never panics

  @last_report is some(tick) and now - tick > i128(timing.heartbeat) * heartbeats_until_silent
}
