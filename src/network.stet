// A simulated network, which loses, repeats, delays and reorders messages as its seed decides.
import json { Json }
import random
import ./protocol { Message, Node, Positive, Tick }

pub type Percent = Int where 0 <= it <= 100

// Delays are in ticks.
pub data Conditions {
  loss_percent: Percent = 0,
  duplicate_percent: Percent = 0,
  min_delay: Positive = 1,
  max_delay: Positive = 1,
} where min_delay <= max_delay, "min_delay is above max_delay"

pub Conditions is Json

// Some ticks in a row, of which `at` is the first.
pub data Span { at: Tick, ticks: Tick }

pub Span is Json

pub fn Span.covers(self, now: Tick) -> Bool { @at <= now and now - @at < @ticks }

// Every message that's sent to or from the node during the span is lost.
pub data Cut { node: Node, span: Span }

pub type Fate = on_its_way | lost

pub type Network {
  conditions: Conditions,
  cuts: Map<Node, List<Span>>,
  rng: random.Rng,
  arrivals: Map<Tick, List<Message>> = Map(),
}

pub fn Network.new(conditions: Conditions, cuts: [Cut], seed: Int) -> Network {
  var spans = Map<Node, List<Span>>()
  for cut in cuts { spans.get_or_insert(cut.node, []).push(cut.span) }
  Network { conditions, cuts: spans, rng: random.new(seed) }
}

pub fn Network.send(edit self, take message: Message, now: Tick) -> Fate {
  if @cuts.get(message.node()) is some(spans) and spans.any(span => span.covers(now)) {
    return :lost
  }

  if @rng.below(100) < @conditions.loss_percent { return :lost }
  if @rng.below(100) < @conditions.duplicate_percent { @schedule(message, now) }
  @schedule(message, now)
  :on_its_way
}

fn Network.schedule(edit self, take message: Message, now: Tick) {
  delay = @rng.between(@conditions.min_delay, @conditions.max_delay)
  arrival = now.checked_add(delay) else return  // No run lasts that long.
  @arrivals.get_or_insert(arrival, []).push(message)
}

// Removes and returns the messages that arrive in this tick, in the order that they were sent.
pub fn Network.deliver(edit self, now: Tick) -> List<Message> { @arrivals.swap_remove(now) else [] }
