// When the allocator last heard from a machine, and whether that's too long ago to offer it.
import ./protocol { Tick, Timing }

const heartbeats_until_silent = 3

pub data Contact {
  last_report: Tick = 0,  // When a report of this epoch last arrived.
  is_silence_logged: Bool = false,
}

pub fn Contact.is_silent(self, now: Tick, timing: Timing) -> Bool {
  claim result == (now > @last_report + 3 * timing.heartbeat)
  claim never panics

  now - @last_report > i128(timing.heartbeat) * heartbeats_until_silent
}
