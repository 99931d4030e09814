// The simulated network, which loses, repeats, delays and reorders messages.
import random
import ./faults { Faults }
import ./messages { Envelope, Tick }
import ./trail { Trail }

pub type Network {
  faults: Faults,
  rng: random.Rng,
  in_flight: Map<Tick, List<Envelope>> = Map(),  // By the tick when they arrive.
  pub readonly trail: Trail = Trail.new(),
}
  claim every _, envelopes in @in_flight {
    every envelope in envelopes { @trail.covers(envelope) }
  }

pub fn Network.new(faults: Faults) -> Network { Network { faults, rng: random.new(faults.seed) } }

pub fn Network.send(edit self, take envelope: Envelope, now: Tick) {
  // Every chunk goes on the trail, even if it's then lost.
  claim if (old envelope).message is :chunk(_, chunk) {
    @trail.shows((old envelope).from, (old envelope).to, chunk.contents.shape)
  }

  // What was on the trail stays there.
  claim every earlier in (old self).trail.transfers {
    @trail.shows(earlier.from, earlier.to, earlier.shape)
  }

  @trail.record(envelope, now)
  if @faults.is_cut(envelope.from, envelope.to, now) { return }
  if @rng.below(100) < @faults.loss_percent { return }
  if @rng.below(100) < @faults.repeat_percent { @schedule(copy envelope, now) }
  @schedule(envelope, now)
}

fn Network.schedule(edit self, take envelope: Envelope, now: Tick) {
  proved require @trail.covers(envelope)

  arrival = now + 1 + @rng.below(@faults.max_delay)
  @in_flight.get_or_insert(arrival, []).push(envelope)
}

pub fn Network.take_arrivals(edit self, now: Tick) -> List<Envelope> {
  // Nothing arrives that isn't on the trail.
  claim every envelope in result { @trail.covers(envelope) }

  @in_flight.swap_remove(now) else []
}
