// A node's rules use no clock and no network. They're given the time, and put what they send and
// what they did in an outbox.
import ./protocol { Launch, MachineId, Message }

pub type Event = started(MachineId, Launch) | finished(MachineId, Launch)

pub data Outbox { messages: List<Message> = [], events: List<Event> = [] }

pub fn Outbox.send(edit self, take message: Message) { @messages.push(message) }
pub fn Outbox.record(edit self, take event: Event) { @events.push(event) }
