// A node's rules use no clock and no network. They're given the time, and put what they send and
// what they did in an outbox.
import ./books { Decision }
import ./fairness { TeamId }
import ./ledger { Expiry, Outcome }
import ./protocol { Answer, Launch, MachineId, Message, Offer }
import ./savings { Saving }
import ./usage { Holding }

// Why a team doesn't take up an offer.
pub type PassUpReason = ignoring | no_work | avoided_machine | too_small

pub type Event =
  // At the allocator:
  | rebuilt(running: List<Holding>, missing: List<MachineId>)
  | joined(MachineId, running: List<Holding>)
  | offered(Decision)
  | answered(MachineId, Answer, Outcome)
  | expired(MachineId, Expiry)
  | freed(MachineId, Launch)
  | went_silent(MachineId)
  | heard_again(MachineId)
  | saved(Saving, instead_of: MachineId?)
  | no_longer_saved(Saving)
  // At a machine:
  | started(MachineId, Launch)
  | finished(MachineId, Launch)
  // At a team:
  | passed_up(TeamId, Offer, PassUpReason)
  // Done to the nodes by the simulation:
  | booted(epoch: Int)
  | crashed
  | lost(Message)

pub data Outbox { messages: List<Message> = [], events: List<Event> = [] }

pub spec fn Outbox.has_no_offers(self) -> Bool {
  every message in @messages { message is not :offer(_, _) }
}

pub fn Outbox.send(edit self, take message: Message) { @messages.push(message) }
pub fn Outbox.record(edit self, take event: Event) { @events.push(event) }
